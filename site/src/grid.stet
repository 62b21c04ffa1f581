// The cells that a study is painted on. At 8 mm each, they make a print of about the ōban size.

pub const columns = 48
pub const rows = 32
pub const cell_count = columns * rows
pub const cell_mm = 8

// Cells are numbered in reading order, from the top left.
pub type Cell = Int where 0 <= it < cell_count
pub type Column = Int where 0 <= it < columns
pub type Row = Int where 0 <= it < rows

// Says of each cell whether it's covered.
pub type Area = List<Bool> where it.size == cell_count

pub fn column_of(cell: Cell) -> Column { cell % columns }
pub fn row_of(cell: Cell) -> Row { cell / columns }
pub fn cell_at(column: Column, row: Row) -> Cell { row * columns + column }

// Returns none for a place that's off the grid.
pub fn find_cell(column: Int, row: Int) -> Cell? { cell_at(try Column.of(column), try Row.of(row)) }

pub fn empty_area() -> Area { List.filled(cell_count, false) }

pub fn area_where(is_covered: fn(Cell) -> Bool) -> Area {
  List.filled_by(cell_count, cell => is_covered(cell))
}

// Nothing is covered beyond the grid's edges.
pub fn covers(area: Area, column: Int, row: Int) -> Bool {
  claim result == (0 <= column < columns and 0 <= row < rows and area[row * columns + column])

  find_cell(column, row) is some(cell) and area[cell]
}

pub fn size_of(area: Area) -> Size { area.count(is_covered => is_covered) }

pub fn is_within(inner: Area, outer: Area) -> Bool {
  claim result == every cell: Cell { outer[cell] or not inner[cell] }

  for cell in 0..cell_count {
    if inner[cell] and not outer[cell] { return false }
  }

  true
}

pub fn cells_in(area: Area) -> List<Cell> {
  claim every cell in 0..cell_count { result.has(cell) == area[cell] }

  var cells = List<Cell>()
  for cell in 0..cell_count {
    if area[cell] { cells.push(cell) }
  }

  cells
}

// Where a cell is when the sheet is turned over.
pub fn opposite(cell: Cell) -> Cell { cell_at(columns - 1 - column_of(cell), row_of(cell)) }

// Swaps left and right.
pub fn mirrored(area: Area) -> Area {
  claim is_mirror_image(result, area)

  area_where(cell => area[opposite(cell)])
}

// Each row of one reads as the same row of the other does backward.
pub spec fn is_mirror_image(one: Area, other: Area) -> Bool {
  every here in 0..cell_count {
    every there in 0..cell_count {
      if here / columns == there / columns and here % columns + there % columns == columns - 1 {
        one[here] == other[there]
      }
    }
  }
}

pub proof fn turns_back(one: Area, other: Area, cell: Cell) {
  about is_mirror_image(one, other), other[cell]
  claim if is_mirror_image(one, other) { one[opposite(cell)] == other[cell] }
}
