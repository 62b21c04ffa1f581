// Where things lie on a block's board, in millimeters from its top left corner. These are their
// places as the finished print is seen. A carving guide has them reversed.
import ./grid { Column, Row, cell_mm, columns, rows }

pub data Rect { left: Int, top: Int, width: Int, height: Int }

// From the edge of the board to the picture.
pub const margin = 32
pub const width = columns * cell_mm + 2 * margin
pub const height = rows * cell_mm + 2 * margin

pub const sheet = Rect { left: 16, top: 16, width: width - 32, height: height - 32 }

// The kentō, which the sheet is pushed against. The first two make the L that holds its corner, and
// the last is the straight stop for its long edge.
pub const marks: List<Rect> = [
  Rect { left: 8, top: 280, width: 8, height: 32 },
  Rect { left: 16, top: 304, width: 24, height: 8 },
  Rect { left: 296, top: 304, width: 32, height: 8 },
]

pub fn cell_rect(column: Column, row: Row) -> Rect {
  // Cells are 8 mm squares, with nothing between them.
  claim (result.width, result.height) == (8, 8)
  claim result.left - margin == 8 * column and result.top - margin == 8 * row

  Rect {
    left: margin + column * cell_mm,
    top: margin + row * cell_mm,
    width: cell_mm,
    height: cell_mm,
  }
}

pub fn Rect.mirrored(self) -> Rect { Rect { ..self, left: width - @left - @width } }

// One is as far from the board's left edge as the other is from its right.
pub spec fn is_mirror_image(one: Rect, other: Rect) -> Bool {
  (one.top, one.width, one.height) == (other.top, other.width, other.height)
    and one.left == width - (other.left + other.width)
}

// Cells and marks turn about the same line. Otherwise every print would be off its marks.
pub proof fn cells_turn_with_the_board(column: Column, row: Row) {
  claim is_mirror_image(cell_rect(columns - 1 - column, row), cell_rect(column, row))
}
