// Turns areas and pictures into SVG paths, in the board's millimeters.
import ./board { Rect, cell_rect }
import ./color { Color, paper }
import ./design { Picture }
import ./grid { Area, cell_mm, column_of, covers, row_of }

// All that's drawn in one color.
pub data Patch { key color: Color, rects: List<Rect> }

// A rectangle that carries on from the last one is joined to it, which keeps paths short.
pub fn add_rect(edit rects: List<Rect>, rect: Rect) {
  if edit rects.last() is some(last) {
    if (last.left + last.width, last.top, last.height) == (rect.left, rect.top, rect.height) {
      last.width += rect.width
      return
    }
  }

  rects.push(rect)
}

// Gathers rectangles by color. Bare paper is left out, since the sheet is drawn under them.
pub fn patches(tiles: [(Color, Rect)]) -> List<Patch> {
  var by_color = Map<Color, List<Rect>>()
  for (color, rect) in tiles {
    if color != paper { add_rect(edit by_color.get_or_insert(color, []), rect) }
  }

  by_color.map((color, rects) => Patch { color, rects })
}

pub fn picture_patches(picture: Picture) -> List<Patch> {
  patches(
    List.filled_by(
      grid.cell_count,
      cell => (picture[cell], cell_rect(column_of(cell), row_of(cell))),
    )
  )
}

pub fn path(rects: [Rect]) -> Text {
  rects.map(rect => "M{rect.left} {rect.top}h{rect.width}v{rect.height}h-{rect.width}z").join("")
}

pub fn area_path(area: Area) -> Text {
  var rects = List<Rect>()
  for cell in grid.cells_in(area) {
    add_rect(edit rects, cell_rect(column_of(cell), row_of(cell)))
  }

  path(rects)
}

// The lines that the knife follows, which are the edges between covered cells and the rest.
pub fn outline_path(area: Area) -> Text {
  var lines = ""
  for cell in grid.cells_in(area) {
    (column, row) = (column_of(cell), row_of(cell))
    Rect { left, top, .. } = cell_rect(column, row)
    if not covers(area, column, row - 1) { lines.add("M{left} {top}h{cell_mm}") }
    if not covers(area, column, row + 1) { lines.add("M{left} {top + cell_mm}h{cell_mm}") }
    if not covers(area, column - 1, row) { lines.add("M{left} {top}v{cell_mm}") }
    if not covers(area, column + 1, row) { lines.add("M{left + cell_mm} {top}v{cell_mm}") }
  }

  lines
}
