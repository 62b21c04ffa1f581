// What a ruler finds on the board. The rules for sharing a block are stated by `squared_gap`, which
// also does the measuring, so this ties them to millimeters without using its formula.
import ./board { Rect, cell_rect }
import ./grid { Area, Cell, cell_count, cell_mm, columns }
import ./spacing { Distance, are_apart, squared_gap }

// In millimeters from the board's top left corner.
pub data Point { x: Int, y: Int }

fn square_of(cell: Cell) -> Rect { cell_rect(cell % columns, cell / columns) }

// A cell's edges count as part of it.
pub spec fn is_on(point: Point, cell: Cell) -> Bool {
  square = square_of(cell)
  square.left <= point.x <= square.left + square.width
    and square.top <= point.y <= square.top + square.height
}

pub spec fn squared_length(start: Point, end: Point) -> Int {
  (start.x - end.x) * (start.x - end.x) + (start.y - end.y) * (start.y - end.y)
}

// Every straight line from one cell to the other is at least this long.
pub spec fn has_bare_wood(one: Cell, other: Cell, mm: Int) -> Bool {
  opaque
  every start: Point {
    every end: Point {
      if is_on(start, one) and is_on(end, other) { squared_length(start, end) >= mm * mm }
    }
  }
}

// Two areas may share a block exactly when a ruler finds the distance between them everywhere.
pub proof fn apart_by_the_ruler(one: Area, other: Area, distance: Distance) {
  claim are_apart(one, other, distance) == every from in 0..cell_count {
    every to in 0..cell_count {
      if one[from] and other[to] { has_bare_wood(from, to, distance * cell_mm) }
    }
  }

  prove every from in 0..cell_count {
    every to in 0..cell_count {
      has_bare_wood(from, to, distance * cell_mm) == (squared_gap(from, to) >= distance * distance)
    }
  } by {
    gap_is_bare_wood(from, to, distance)
  }
}

// The brush works on the carved block, where all is reversed. It has just as much room there.
pub proof fn faces_leave_room(one: Area, other: Area, distance: Distance, from: Cell, to: Cell) {
  require are_apart(one, other, distance) and grid.mirrored(one)[from] and grid.mirrored(other)[to]
  claim has_bare_wood(from, to, distance * cell_mm)

  prove squared_gap(from, to) == squared_gap(grid.opposite(from), grid.opposite(to))

  gap_is_bare_wood(from, to, distance)
}

proof fn gap_is_bare_wood(one: Cell, other: Cell, distance: Distance) {
  claim has_bare_wood(one, other, distance * cell_mm)
    == (squared_gap(one, other) >= distance * distance)

  some_line_is_as_short(one, other)
  prove every start: Point {
    every end: Point {
      if is_on(start, one) and is_on(end, other) {
        squared_length(start, end) >= squared_gap(one, other) * cell_mm * cell_mm
      }
    }
  } by {
    no_line_is_shorter(one, other, start, end)
  }
}

// No line from one cell to another is shorter than their gap.
pub proof fn no_line_is_shorter(one: Cell, other: Cell, start: Point, end: Point) {
  require is_on(start, one) and is_on(end, other)
  claim squared_length(start, end) >= squared_gap(one, other) * cell_mm * cell_mm

  spec near = nearest_point(one, other)
  spec far = nearest_point(other, one)

  // Any line spans at least as much as the shortest one does, both across and down.
  some_line_is_as_short(one, other)
  square_grows((near.x - far.x).abs(), start.x - end.x)
  square_grows((near.y - far.y).abs(), start.y - end.y)
}

// The line between their nearest points is just as long as their gap.
pub proof fn some_line_is_as_short(one: Cell, other: Cell) {
  spec start = nearest_point(one, other)
  spec end = nearest_point(other, one)
  claim is_on(start, one) and is_on(end, other)
  claim squared_length(start, end) == squared_gap(one, other) * cell_mm * cell_mm

  // Taking each direction by itself keeps the search short.
  prove (start.x - end.x).abs() == cell_mm * max((one % columns - other % columns).abs() - 1, 0)
  prove (start.y - end.y).abs() == cell_mm * max((one / columns - other / columns).abs() - 1, 0)
}

fn nearest_point(cell: Cell, toward: Cell) -> Point {
  (square, goal) = (square_of(cell), square_of(toward))
  Point {
    x: goal.left.clamp(square.left, square.left + square.width),
    y: goal.top.clamp(square.top, square.top + square.height),
  }
}

proof fn square_grows(short: Int, long: Int) {
  require 0 <= short and (short <= long or short <= -long)
  claim short * short <= long * long
}
