// Where things lie on a block's board, in millimeters from its top left corner. These are their
// places as the finished print is seen. A carving guide has them reversed.
import ./grid { Cell, Column, Row, cell_mm, column_of, columns, row_of, rows }

pub data Rect { left: Int, top: Int, width: Size, height: Size }

// From the edge of the board to the picture.
pub const margin = 32
pub const width = columns * cell_mm + 2 * margin
pub const height = rows * cell_mm + 2 * margin

pub const sheet = Rect { left: 16, top: 16, width: width - 32, height: height - 32 }

// The kentō, which the sheet is pushed against. Two make the L that holds its corner, and the other
// is the straight stop for its long edge.
pub const corner_side = Rect { left: 8, top: 280, width: 8, height: 32 }
const corner_foot = Rect { left: 16, top: 304, width: 24, height: 8 }
pub const edge_stop = Rect { left: 296, top: 304, width: 32, height: 8 }
pub const marks: List<Rect> = [corner_side, corner_foot, edge_stop]

pub fn cell_rect(column: Column, row: Row) -> Rect {
  // Cells are 8 mm squares, with nothing between them.
  claim (result.width, result.height) == (8, 8)
  claim result.left - margin == 8 * column and result.top - margin == 8 * row

  Rect {
    left: margin + column * cell_mm,
    top: margin + row * cell_mm,
    width: cell_mm,
    height: cell_mm,
  }
}

pub fn rect_of(cell: Cell) -> Rect { cell_rect(column_of(cell), row_of(cell)) }

pub fn Rect.mirrored(self) -> Rect { Rect { ..self, left: width - @left - @width } }

// One is as far from the board's left edge as the other is from its right.
pub spec fn is_mirror_image(one: Rect, other: Rect) -> Bool {
  (one.top, one.width, one.height) == (other.top, other.width, other.height)
    and one.left == width - (other.left + other.width)
}

// Cells and marks turn about the same line. Otherwise every print would be off its marks.
pub proof fn cells_turn_with_the_board(column: Column, row: Row) {
  claim is_mirror_image(cell_rect(columns - 1 - column, row), cell_rect(column, row))
}

pub spec fn right(rect: Rect) -> Int { rect.left + rect.width }
pub spec fn bottom(rect: Rect) -> Int { rect.top + rect.height }

pub spec fn is_within(inner: Rect, outer: Rect) -> Bool {
  outer.left <= inner.left < right(inner) <= right(outer)
    and outer.top <= inner.top < bottom(inner) <= bottom(outer)
}

// A strip this wide runs between them. If that's 0, they may touch but don't overlap.
pub spec fn are_clear(one: Rect, other: Rect, mm: Int) -> Bool {
  right(one) + mm <= other.left
    or right(other) + mm <= one.left
    or bottom(one) + mm <= other.top
    or bottom(other) + mm <= one.top
}

// A sheet that's pushed against the marks can only be in its place. Otherwise each block would
// print somewhere else.
pub proof fn marks_hold_the_sheet() {
  spec side = marks[0]
  spec foot = marks[1]
  spec stop = marks[2]

  // The L runs along the sheet's left and bottom edges, right up to their corner.
  claim right(side) == sheet.left and sheet.top <= side.top < bottom(sheet) <= bottom(side)
  claim foot.top == bottom(sheet) and foot.left <= sheet.left < right(foot)

  // The stop is on the far half of the bottom edge, so the sheet can't swing about its corner.
  claim stop.top == bottom(sheet)
    and sheet.left + sheet.width / 2 <= stop.left < right(stop) <= right(sheet)
}

// On a guide too, the marks are all on the wood, and none is under the paper. They're 16 mm from
// any cell, so they neither cut into the picture nor pick up its ink.
pub proof fn marks_are_clear_of_the_picture(column: Column, row: Row) {
  spec wood = Rect { left: 0, top: 0, width, height }
  spec cell = cell_rect(column, row)
  claim is_within(cell, sheet) and is_within(sheet, wood)
  claim every mark in marks {
    every placed in [mark, mark.mirrored()] {
      is_within(placed, wood) and are_clear(placed, sheet, 0) and are_clear(placed, cell, 16)
    }
  }
}

// The sheet covers the same wood when it's face down, so the reversed marks hold it just as well.
claim is_mirror_image(sheet, sheet)
