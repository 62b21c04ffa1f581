// How far apart areas lie. A gap is the bare wood between two cells, in a straight line from edge
// to edge, since that's the room that a brush has. Gaps are kept squared, so nothing is rounded.
import ./grid { Area, Cell, cell_count, column_of, columns, row_of }

pub const max_distance = 12

// The least gap between two inks on one block, in cells.
pub type Distance = Int where 1 <= it <= max_distance

// Two cells, and the square of the gap between them.
pub data Gap { from: Cell, to: Cell, squared: Int }

// The number of whole columns between two columns, or of rows between two rows.
fn lines_between(one: Int, other: Int) -> Int { max((one - other).abs() - 1, 0) }

// ruler.stet proves that this is the bare wood between the two cells on the board.
pub fn squared_gap(one: Cell, other: Cell) -> Int {
  across = lines_between(column_of(one), column_of(other))
  down = lines_between(row_of(one), row_of(other))
  across * across + down * down
}

// The rule for sharing a block: every cell of one area is at least this far from all of the
// other's.
pub spec fn are_apart(one: Area, other: Area, distance: Distance) -> Bool {
  every from in 0..cell_count {
    every to in 0..cell_count {
      if one[from] and other[to] { squared_gap(from, to) >= distance * distance }
    }
  }
}

// Where two areas come closest. It's none if either is empty.
pub fn narrowest_gap(one: Area, other: Area) -> Gap? {
  claim if result is some(gap) {
    one[gap.from] and other[gap.to] and gap.squared == squared_gap(gap.from, gap.to)
  }

  claim every from in 0..cell_count {
    every to in 0..cell_count {
      if one[from] and other[to] { is_no_wider(result, from, to) }
    }
  }

  claim every distance: Distance {
    leaves_room(result, distance) == are_apart(one, other, distance)
  }

  (starts, runs) = (grid.cells_in(one), runs_in(other))
  var narrowest: Gap? = none
  for i, from in starts {
    for j, run in runs {
      invariant every start in starts[..i] { beats_runs(narrowest, start, runs) }
      invariant beats_runs(narrowest, from, runs[..j])

      to = run.nearest_to(from)
      squared = squared_gap(from, to)
      if squared == 0 { return Gap { from, to, squared } }
      if narrowest is some(gap) and gap.squared <= squared { continue }
      narrowest = Gap { from, to, squared }
    }
  }

  narrowest
}

// Covered cells that are side by side in one row. Only the nearest of them has to be measured to.
data Run { first: Cell, last: Cell } where first <= last and row_of(first) == row_of(last)

fn runs_in(area: Area) -> List<Run> {
  claim every cell in 0..cell_count {
    area[cell] == any run in result { run.first <= cell <= run.last }
  }

  var runs = List<Run>()
  var first = 0
  for cell in 0..cell_count {
    // The run that's still open began at `first`, in this row.
    invariant first <= cell and first / columns == cell / columns
    invariant every open in first..cell { area[open] }
    invariant first == cell or area[cell]
    invariant every run in runs { run.last < first }
    invariant every done in 0..first {
      area[done] == any run in runs { run.first <= done <= run.last }
    }

    if area[cell] and column_of(cell) < columns - 1 and area[cell + 1] { continue }
    if area[cell] { runs.push(Run { first, last: cell }) }
    first = cell + 1
  }

  runs
}

fn Run.nearest_to(self, from: Cell) -> Cell {
  claim @first <= result <= @last
  claim every to in @first..=@last { squared_gap(from, result) <= squared_gap(from, to) }

  grid.cell_at(column_of(from), row_of(@first)).clamp(@first, @last)
}

spec fn beats_runs(found: Gap?, from: Cell, runs: [Run]) -> Bool {
  every run in runs {
    every to in run.first..=run.last { is_no_wider(found, from, to) }
  }
}

spec fn is_no_wider(found: Gap?, from: Cell, to: Cell) -> Bool {
  found is some(gap) and gap.squared <= squared_gap(from, to)
}

pub fn leaves_room(narrowest: Gap?, distance: Distance) -> Bool {
  gap = narrowest else return true
  gap.squared >= distance * distance
}

// The gap in cells, to a tenth. It's rounded down, so one that's too narrow never looks enough.
pub fn Gap.width(self) -> F64 { (F64(@squared).sqrt() * 10.0).floor() / 10.0 }

// Whatever the distance, inks that may share a block never overlap or touch, even at a corner.
// They'd be far enough apart if they were measured between their cells' centers, too.
pub proof fn apart_by_any_measure(
  one: Area,
  other: Area,
  distance: Distance,
  from: Cell,
  to: Cell,
) {
  require are_apart(one, other, distance) and one[from] and other[to]

  spec across = column_of(from) - column_of(to)
  spec down = row_of(from) - row_of(to)
  claim not (-1 <= across <= 1 and -1 <= down <= 1)
  claim across * across + down * down >= distance * distance
}
