// How far apart areas lie. A gap is the bare wood between two cells, in a straight line from edge
// to edge, since that's the room that a brush has. Gaps are kept squared, so nothing is rounded.
import ./grid { Area, Cell, cell_count, column_of, row_of }

pub const max_distance = 12

// The least gap between two inks on one block, in cells.
pub type Distance = Int where 1 <= it <= max_distance

// Two cells, and the square of the gap between them.
pub data Gap { from: Cell, to: Cell, squared: Int }

// The number of whole columns between two columns, or of rows between two rows.
fn lines_between(one: Int, other: Int) -> Int { max((one - other).abs() - 1, 0) }

pub fn squared_gap(one: Cell, other: Cell) -> Int {
  across = lines_between(column_of(one), column_of(other))
  down = lines_between(row_of(one), row_of(other))
  across * across + down * down
}

// The rule for sharing a block: every cell of one area is at least this far from all of the
// other's.
pub spec fn are_apart(one: Area, other: Area, distance: Distance) -> Bool {
  every from in 0..cell_count {
    every to in 0..cell_count {
      if one[from] and other[to] { squared_gap(from, to) >= distance * distance }
    }
  }
}

// Where two areas come closest. It's none if either is empty.
pub fn narrowest_gap(one: Area, other: Area) -> Gap? {
  claim if result is some(gap) {
    one[gap.from] and other[gap.to] and gap.squared == squared_gap(gap.from, gap.to)
  }

  claim every from in 0..cell_count {
    every to in 0..cell_count {
      if one[from] and other[to] { is_no_wider(result, from, to) }
    }
  }

  claim every distance: Distance {
    leaves_room(result, distance) == are_apart(one, other, distance)
  }

  (starts, ends) = (grid.cells_in(one), grid.cells_in(other))
  var narrowest: Gap? = none
  for i, from in starts {
    invariant every start in starts[..i] {
      every end in ends { is_no_wider(narrowest, start, end) }
    }

    for j, to in ends {
      invariant every start in starts[..i] {
        every end in ends { is_no_wider(narrowest, start, end) }
      }

      invariant every end in ends[..j] { is_no_wider(narrowest, from, end) }

      squared = squared_gap(from, to)
      if squared == 0 { return Gap { from, to, squared } }
      if narrowest is some(gap) and gap.squared <= squared { continue }
      narrowest = Gap { from, to, squared }
    }
  }

  narrowest
}

spec fn is_no_wider(found: Gap?, from: Cell, to: Cell) -> Bool {
  found is some(gap) and gap.squared <= squared_gap(from, to)
}

pub fn leaves_room(narrowest: Gap?, distance: Distance) -> Bool {
  gap = narrowest else return true
  gap.squared >= distance * distance
}

// The gap in cells, to a tenth. It's rounded down, so one that's too narrow never looks enough.
pub fn Gap.width(self) -> F64 { (F64(@squared).sqrt() * 10.0).floor() / 10.0 }

// Whatever the distance, inks that may share a block never overlap or touch, even at a corner.
// They'd be far enough apart if they were measured between their cells' centers, too.
pub proof fn apart_by_any_measure(
  one: Area,
  other: Area,
  distance: Distance,
  from: Cell,
  to: Cell,
) {
  require are_apart(one, other, distance) and one[from] and other[to]

  spec across = column_of(from) - column_of(to)
  spec down = row_of(from) - row_of(to)
  claim not (-1 <= across <= 1 and -1 <= down <= 1)
  claim across * across + down * down >= distance * distance
}
