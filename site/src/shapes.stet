// Turns areas and pictures into SVG paths, in the board's millimeters.
import ./board { Rect, cell_rect, margin, rect_of }
import ./color { Color, paper }
import ./design { Picture }
import ./grid { Area, Cell, Column, Row, cell_mm, column_of, columns, covers, row_of }

// All that's drawn in one color.
pub data Patch { key color: Color, rects: List<Rect> }

// Whether it takes in the square millimeter whose top left corner is here.
spec fn holds(rect: Rect, x: Int, y: Int) -> Bool {
  rect.left <= x < rect.left + rect.width and rect.top <= y < rect.top + rect.height
}

spec fn is_in_cell(cell: Cell, x: Int, y: Int) -> Bool {
  holds(cell_rect(cell % columns, cell / columns), x, y)
}

spec fn fills(rects: [Rect], x: Int, y: Int) -> Bool {
  any rect in rects { holds(rect, x, y) }
}

spec fn shows(drawn: [Patch], color: Color, x: Int, y: Int) -> Bool {
  any patch in drawn { patch.color == color and fills(patch.rects, x, y) }
}

// A rectangle that carries on from the last one is joined to it, which keeps paths short.
pub fn add_rect(edit rects: List<Rect>, rect: Rect) {
  claim every x: Int {
    every y: Int {
      fills(rects, x, y) == (fills(old rects, x, y) or holds(rect, x, y))
    }
  }

  if edit rects.last() is some(last) {
    if (last.left + last.width, last.top, last.height) == (rect.left, rect.top, rect.height) {
      last.width += rect.width
      return
    }
  }

  rects.push(rect)
}

// Gathers rectangles by color. Bare paper is left out, since the sheet is drawn under them.
pub fn patches(tiles: [(Color, Rect)]) -> List<Patch> {
  claim every color: Color {
    every x: Int {
      every y: Int {
        shows(result, color, x, y)
          == (color != paper and any tile in tiles { tile.0 == color and holds(tile.1, x, y) })
      }
    }
  }

  var by_color = Map<Color, List<Rect>>()
  for (color, rect) in tiles {
    if color != paper { add_rect(edit by_color.get_or_insert(color, []), rect) }
  }

  by_color.map((color, rects) => Patch { color, rects })
}

pub fn picture_patches(picture: Picture) -> List<Patch> {
  // Each cell is drawn in its own color and no other, and nothing is drawn outside the cells.
  claim every color: Color {
    every x: Int {
      every y: Int {
        shows(result, color, x, y)
          == (color != paper
            and any cell: Cell { picture[cell] == color and is_in_cell(cell, x, y) })
      }
    }
  }

  patches(List.filled_by(grid.cell_count, cell => (picture[cell], rect_of(cell))))
}

pub fn path(rects: [Rect]) -> Text {
  rects.map(rect => "M{rect.left} {rect.top}h{rect.width}v{rect.height}h-{rect.width}z").join("")
}

pub fn area_path(area: Area) -> Text { path(area_rects(area)) }

fn area_rects(area: Area) -> List<Rect> {
  // What's filled is all of each covered cell, and nothing else.
  claim every x: Int {
    every y: Int {
      fills(result, x, y) == any cell: Cell { area[cell] and is_in_cell(cell, x, y) }
    }
  }

  var rects = List<Rect>()
  cells = grid.cells_in(area)
  for i, cell in cells {
    invariant every x: Int {
      every y: Int {
        fills(rects, x, y) == any done in cells[..i] { is_in_cell(done, x, y) }
      }
    }

    add_rect(edit rects, rect_of(cell))
  }

  rects
}

// Three slanting lines across each cell, which join up with its neighbors'.
pub fn hatch_path(area: Area) -> Text {
  half = cell_mm / 2
  var lines = ""
  for cell in grid.cells_in(area) {
    Rect { left, top, .. } = rect_of(cell)
    lines.add("M{left} {top + half}l{half} -{half}")
    lines.add("M{left} {top + cell_mm}l{cell_mm} -{cell_mm}")
    lines.add("M{left + half} {top + cell_mm}l{half} -{half}")
  }

  lines
}

// One side of a cell. It runs right or down from the top left corner of this column and row, which
// may be just past the last.
type Cut = right(column: Size, row: Size) | down(column: Size, row: Size)

// The lines that the knife follows.
pub fn outline_path(area: Area) -> Text {
  var lines = ""
  for cut in cuts_around(area) {
    match cut {
      :right(column, row) => lines.add("M{corner(column, row)}h{cell_mm}")
      :down(column, row) => lines.add("M{corner(column, row)}v{cell_mm}")
    }
  }

  lines
}

fn corner(column: Size, row: Size) -> Text {
  "{margin + column * cell_mm} {margin + row * cell_mm}"
}

fn cuts_around(area: Area) -> List<Cut> {
  // The knife goes all the way round the area, and never through it.
  claim every cut: Cut { result.has(cut) == is_on_edge(cut, area) }

  var cuts = List<Cut>()
  for cell in 0..grid.cell_count {
    invariant every cut: Cut {
      cuts.has(cut) == (is_on_edge(cut, area) and inner_cell(cut, area) < cell)
    }

    if area[cell] {
      cut_open_sides(edit cuts, area, column_of(cell), row_of(cell))
    }
  }

  cuts
}

fn cut_open_sides(edit cuts: List<Cut>, area: Area, column: Column, row: Row) {
  proved require covers(area, column, row)
  claim every cut: Cut {
    is_new = is_on_edge(cut, area) and inner_cell(cut, area) == grid.cell_at(column, row)
    cuts.has(cut) == ((old cuts).has(cut) or is_new)
  }

  if not covers(area, column, row - 1) { cuts.push(:right(column, row)) }
  if not covers(area, column, row + 1) { cuts.push(:right(column, row + 1)) }
  if not covers(area, column - 1, row) { cuts.push(:down(column, row)) }
  if not covers(area, column + 1, row) { cuts.push(:down(column + 1, row)) }
}

// The area is on one side of it, and not on the other.
spec fn is_on_edge(cut: Cut, area: Area) -> Bool {
  match cut {
    :right(column, row) => covers(area, column, row) != covers(area, column, row - 1)
    :down(column, row) => covers(area, column, row) != covers(area, column - 1, row)
  }
}

// The covered cell beside a cut that's on the edge.
spec fn inner_cell(cut: Cut, area: Area) -> Int {
  match cut {
    :right(column, row) | :down(column, row) if covers(area, column, row) => row * columns + column
    :right(column, row) => (row - 1) * columns + column
    :down(column, row) => row * columns + column - 1
  }
}
