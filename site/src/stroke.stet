// What the painting tools do to an ink's area. A stroke lasts from a press until its release.
import ./design { Ink, inks_at }
import ./grid { Area, Cell, area_where, column_of, covers, find_cell, row_of }

pub table Tool | label: Str | key: Str {
  brush        | "Brush"    | "b"
  eraser       | "Eraser"   | "e"
  box          | "Box"      | "r"
  oval         | "Oval"     | "o"
  fill         | "Fill"     | "f"
  move         | "Move"     | "m"
}

pub type Width = Int where 1 <= it <= 7

// A column and a row. A drag may leave the grid, so they can be outside it.
pub data Spot { column: Int, row: Int }

pub fn Spot.cell(self) -> Cell? { find_cell(@column, @row) }

// `trail` has the cells that a brush or an eraser has passed over, or that a fill has reached.
pub type Stroke { pub readonly tool: Tool, width: Width, start: Spot, end: Spot, trail: Area }

pub fn Stroke.new(tool: Tool, width: Width, start: Spot, inks: [Ink]) -> Stroke {
  var stroke = Stroke { tool, width, start, end: start, trail: grid.empty_area() }
  if tool == :fill and start.cell() is some(cell) { stroke.trail = region_around(inks, cell) }
  stroke.extend(start)
  stroke
}

pub fn Stroke.extend(edit self, to: Spot) {
  if @tool is :brush | :eraser {
    for spot in line(@end, to) { dab(edit @trail, spot, @width) }
  }

  @end = to
}

// The area as it would be if the stroke ended now.
pub fn Stroke.applied_to(self, area: Area) -> Area {
  claim if @tool == :eraser {
    every cell: Cell { area[cell] or not result[cell] }
  }

  claim if @tool is not :eraser | :move {
    every cell: Cell { result[cell] or not area[cell] }
  }

  (across, down) = (@end.column - @start.column, @end.row - @start.row)
  area_where(cell => match @tool {
    :brush | :fill => area[cell] or @trail[cell]
    :eraser => area[cell] and not @trail[cell]
    :box => area[cell] or is_in_box(cell, @start, @end)
    :oval => area[cell] or is_in_oval(cell, @start, @end)
    :move => covers(area, column_of(cell) - across, row_of(cell) - down)
  })
}

// Every spot on the way, since a quick pointer skips cells between its events.
fn line(from: Spot, to: Spot) -> List<Spot> {
  (across, down) = (to.column - from.column, to.row - from.row)
  steps = max(max(across.abs(), down.abs()), 1)
  List.filled_by(steps + 1, step => Spot {
    column: from.column + rounded(across * step, steps),
    row: from.row + rounded(down * step, steps),
  })
}

fn rounded(dividend: Int, divisor: Int) -> Int { (2 * dividend + divisor).floor_div(2 * divisor) }

fn dab(edit trail: Area, middle: Spot, width: Width) {
  first = Spot { column: middle.column - (width - 1) / 2, row: middle.row - (width - 1) / 2 }
  last = Spot { column: first.column + width - 1, row: first.row + width - 1 }
  for row in first.row..=last.row {
    for column in first.column..=last.column {
      if find_cell(column, row) is some(cell) and is_in_oval(cell, first, last) {
        trail[cell] = true
      }
    }
  }
}

fn is_in_box(cell: Cell, corner: Spot, opposite: Spot) -> Bool {
  min(corner.column, opposite.column) <= column_of(cell) <= max(corner.column, opposite.column)
    and min(corner.row, opposite.row) <= row_of(cell) <= max(corner.row, opposite.row)
}

fn is_in_oval(cell: Cell, corner: Spot, opposite: Spot) -> Bool {
  x = from_middle(column_of(cell), corner.column, opposite.column)
  y = from_middle(row_of(cell), corner.row, opposite.row)
  x * x + y * y <= 1.0
}

// This is 0 midway between the two ends, and 1 or -1 at their outer edges.
fn from_middle(place: Int, one_end: Int, other_end: Int) -> F64 {
  F64(2 * place - one_end - other_end) / F64((one_end - other_end).abs() + 1)
}

// The cells that have the same inks as this one, and are joined to it by their sides.
fn region_around(inks: [Ink], start: Cell) -> Area {
  wanted = inks_at(inks, start)
  var region: Area = grid.empty_area()
  var waiting: List<Cell> = [start]
  while waiting.pop() is some(cell) {
    if region[cell] or inks_at(inks, cell) != wanted { continue }
    region[cell] = true
    for (across, down) in [(1, 0), (-1, 0), (0, 1), (0, -1)] {
      if find_cell(column_of(cell) + across, row_of(cell) + down) is some(next) {
        waiting.push(next)
      }
    }
  }

  region
}
