// A study as JSON, both for the browser's storage and for a file. Each ink's area is written as
// rows of "#" and ".", so that a person can read it.
import json { Json }
import ./color { Color, Strength }
import ./design { Design, Ink, Inks, max_inks }
import ./grid { Area, column_of, columns, row_of }
import ./printing_order { Order }
import ./spacing { Distance }
import ./study { Study }
import ./wood { Wood, letter_name, letter_named }

type SavedRow = Text where it.size == columns and it.bytes.all(cell => cell is '#' | '.')
type SavedRows = List<SavedRow> where it.size == grid.rows

data SavedInk is Json { name: Text, pigment: Text, strength: Strength, rows: SavedRows }

// `ink` is a position in the list of inks, from 0. It's left out if that ink was removed.
data SavedWood is Json { block: Text, ink: Int?, rows: SavedRows }

pub data SavedStudy is Json {
  title: Text,
  distance: Distance,
  order: Text,
  inks: List<SavedInk>,
  carved: List<SavedWood> = [],
}

pub fn to_saved(study: Study) -> SavedStudy {
  SavedStudy {
    title: study.design.title,
    distance: study.distance,
    order: study.order.name,
    inks: study.design.inks.map(save_ink),
    carved: study.carved.map(save_wood),
  }
}

// It's none if anything is wrong, since a study with a part left out would print wrongly.
pub fn SavedStudy.study(self) -> Study? {
  var inks = List<Ink>()
  for ink in @inks { inks.push(try load_ink(ink)) }
  var carved = List<Wood>()
  for saved in @carved {
    // No ink joins a block once it's marked, so it can't have had more than a study can.
    if carved.count(other => letter_name(other.letter) == saved.block) == max_inks { return none }
    carved.push(try load_wood(saved))
  }

  design = Design { title: @title, inks: try Inks.of(inks) }
  Study(design, distance: @distance, order: try Order.from_name(@order)).with_records(carved)
}

pub fn write(study: Study) -> Text { json.pretty(json.encode(to_saved(study))) }

pub fn parse(text: Str) -> Study? { (try json.try_decode<SavedStudy>(text)).study() }

fn save_ink(ink: Ink) -> SavedInk {
  rows = save_area(ink.area)
  SavedInk { name: ink.name, pigment: ink.pigment.hex(), strength: ink.strength, rows }
}

fn save_wood(wood: Wood) -> SavedWood {
  SavedWood { block: letter_name(wood.letter), ink: wood.ink, rows: save_area(wood.area) }
}

fn save_area(area: Area) -> SavedRows {
  List.filled_by(grid.rows, row => save_row(area[row * columns..(row + 1) * columns]))
}

fn save_row(cells: [Bool]) -> SavedRow {
  cells.map(is_covered => if is_covered { "#" } else { "." }).join("")
}

fn load_ink(saved: SavedInk) -> Ink? {
  area = load_area(saved.rows)
  Ink { name: saved.name, pigment: try Color.parse(saved.pigment), strength: saved.strength, area }
}

fn load_wood(saved: SavedWood) -> Wood? {
  ink: Size? = if saved.ink is some(position) { try Size.of(position) } else { none }
  Wood { letter: try letter_named(saved.block), ink, area: load_area(saved.rows) }
}

fn load_area(rows: SavedRows) -> Area {
  grid.area_where(cell => rows[row_of(cell)][column_of(cell)] == '#')
}
