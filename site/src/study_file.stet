// A study as JSON, both for the browser's storage and for a file. Each ink's area is written as
// rows of "#" and ".", so that a person can read it.
import json { Json }
import ./color { Color, Strength }
import ./design { Design, Ink, Inks }
import ./grid { Area, column_of, columns, row_of }
import ./separation { Order }
import ./spacing { Distance }
import ./study { Study }

type SavedRow = Text where it.size == columns and it.bytes.all(cell => cell is '#' | '.')
type SavedRows = List<SavedRow> where it.size == grid.rows

data SavedInk is Json { name: Text, pigment: Text, strength: Strength, rows: SavedRows }
pub data SavedStudy is Json { title: Text, distance: Distance, order: Text, inks: List<SavedInk> }

pub fn to_saved(study: Study) -> SavedStudy {
  SavedStudy {
    title: study.design.title,
    distance: study.distance,
    order: study.order.name,
    inks: study.design.inks.map(save_ink),
  }
}

// It's none if anything is wrong, since a study with a part left out would print wrongly.
pub fn SavedStudy.study(self) -> Study? {
  var inks = List<Ink>()
  for ink in @inks { inks.push(try load_ink(ink)) }
  design = Design { title: @title, inks: try Inks.of(inks) }
  Study(design, distance: @distance, order: try Order.from_name(@order))
}

pub fn write(study: Study) -> Text { json.pretty(json.encode(to_saved(study))) }

pub fn parse(text: Str) -> Study? { (try json.try_decode<SavedStudy>(text)).study() }

fn save_ink(ink: Ink) -> SavedInk {
  rows = List.filled_by(grid.rows, row => save_row(ink.area[row * columns..(row + 1) * columns]))
  SavedInk { name: ink.name, pigment: ink.pigment.hex(), strength: ink.strength, rows }
}

fn save_row(cells: [Bool]) -> SavedRow {
  cells.map(is_covered => if is_covered { "#" } else { "." }).join("")
}

fn load_ink(saved: SavedInk) -> Ink? {
  area = grid.area_where(cell => saved.rows[row_of(cell)][column_of(cell)] == '#')
  Ink { name: saved.name, pigment: try Color.parse(saved.pigment), strength: saved.strength, area }
}
