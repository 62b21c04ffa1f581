// Cuts a guide into four parts that each fit on A4. Places are in millimeters from the top left
// corner of the reversed guide.
import ./board { Rect, are_clear, bottom, is_within, right }

// They're printed in this order.
pub table Quarter | label: Str    | is_right: Bool | is_lower: Bool {
  upper_left      | "Upper left"  | false          | false
  upper_right     | "Upper right" | true           | false
  lower_left      | "Lower left"  | false          | true
  lower_right     | "Lower right" | true           | true
}

const seam_x = board.width / 2
const seam_y = board.height / 2
const overlap = 8

// The part of the guide that a page shows.
pub fn Quarter.window(self) -> Rect {
  // It's all on the board, at its own corner, and goes 8 mm past each inner edge.
  claim (result.width, result.height) == (232, 168)
  claim if @is_right { right(result) == board.width } else { result.left == 0 }
  claim if @is_lower { bottom(result) == board.height } else { result.top == 0 }

  Rect {
    left: if @is_right { seam_x - overlap } else { 0 },
    top: if @is_lower { seam_y - overlap } else { 0 },
    width: seam_x + overlap,
    height: seam_y + overlap,
  }
}

// The square that each cross spans. Each is halfway along a cell's side, so it hides no corner of a
// cut. They're unevenly spaced, so that two pages only match in one way.
pub const crosses: List<Rect> = [20, 84, 140, 180, 236, 300].map(y => square_around(seam_x, y))
  + [20, 116, 204, 244, 332, 428].map(x => square_around(x, seam_y))

fn square_around(x: Int, y: Int) -> Rect { Rect { left: x - 3, top: y - 3, width: 6, height: 6 } }

// Nothing is lost at a seam: any 8 mm square of the board, such as a cell, is whole on some page.
pub proof fn nothing_falls_between_pages(left: Int, top: Int) {
  spec square = Rect { left, top, width: 8, height: 8 }

  require is_within(square, Rect { left: 0, top: 0, width: board.width, height: board.height })

  claim any quarter: Quarter { is_within(square, quarter.window()) }
}

// Pages that share an edge have two crosses far apart in common, so neither can slide or swing.
pub proof fn crosses_join_the_pages(one: Quarter, other: Quarter) {
  require (one.is_right == other.is_right) != (one.is_lower == other.is_lower)

  spec shared =
    crosses.filter(cross => is_within(cross, one.window()) and is_within(cross, other.window()))
  claim any first in shared {
    any last in shared { are_clear(first, last, 100) }
  }
}

// No page has just part of a cross, and no cross is on a mark.
claim every cross in crosses {
  every quarter: Quarter {
    is_within(cross, quarter.window()) or are_clear(cross, quarter.window(), 0)
  } and every mark in board.marks { are_clear(cross, mark.mirrored(), 4) }
}
