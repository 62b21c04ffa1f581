// What the print looks like if the paper slips for one impression, which then lands out of place.
import ./board { Rect, margin }
import ./design { Ink }
import ./grid { cell_mm, columns, covers, rows }
import ./guide { Guide }

// A slight slip is less than a cell.
pub const max_mm = 6
pub type Offset = Int where -max_mm <= it <= max_mm

// Where the impression lands, in millimeters from its place, as the finished print is seen.
pub data Slip { right: Offset, down: Offset }

pub table Flaw | label: Str {
  bare         | "Bare paper"
  altered      | "Wrong color"
  stray        | "Stray ink"
}

// A part of the sheet that has the same inks all over. Its flaw is none if they're the right ones.
pub data Piece { rect: Rect, inks: List<Size>, flaw: Flaw? }

// A band of one column or row, which gets the slipped ink that was meant for the line `source`.
data Band { line: Int, source: Int, start: Int, length: Int }

// The finished print, if only this guide's impression slips.
pub fn misprint(inks: [Ink], slipped: Guide, slip: Slip) -> List<Piece> {
  moves = List.filled_by(inks.size, ink => slipped.carries(ink))
  upright_bands = bands(columns, slip.right)
  bands(rows, slip.down)
    .flat_map(row => upright_bands.map(column => piece_at(inks, moves, column, row)))
}

// In square millimeters.
pub fn flawed_area(pieces: [Piece], flaw: Flaw) -> Int {
  pieces.sum(piece => if piece.flaw == flaw { piece.rect.width * piece.rect.height } else { 0 })
}

// Cuts each column or row where the slipped cells' edges fall. Ink can slip into the margin, so
// there's one more line at each end.
fn bands(line_count: Size, offset: Offset) -> List<Band> {
  cut = offset.floor_mod(cell_mm)
  var found = List<Band>()
  for line in -1..=line_count {
    (start, source) = (margin + line * cell_mm, line - offset.floor_div(cell_mm))
    if cut > 0 {
      found.push(Band { line, source: source - 1, start, length: cut })
    }

    found.push(Band { line, source, start: start + cut, length: cell_mm - cut })
  }

  found
}

fn piece_at(inks: [Ink], moves: [Bool], column: Band, row: Band) -> Piece {
  var wanted = List<Size>(), landed = List<Size>()
  for position, ink in inks {
    is_wanted = covers(ink.area, column.line, row.line)
    lands = if moves[position] { covers(ink.area, column.source, row.source) } else { is_wanted }
    if is_wanted { wanted.push(position) }
    if lands { landed.push(position) }
  }

  rect = Rect { left: column.start, top: row.start, width: column.length, height: row.length }
  Piece { rect, flaw: flaw_of(wanted, landed), inks: landed }
}

fn flaw_of(wanted: [Size], landed: [Size]) -> Flaw? {
  if landed == wanted { return none }
  if landed.is_empty() { :bare } else if wanted.is_empty() { :stray } else { :altered }
}
