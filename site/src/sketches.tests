// Short ways for tests to write down areas and inks.
import ./color { Color, Strength }
import ./design { Ink, Inks }
import ./grid { Area, Column, Row }

// The cells at these columns and rows.
pub fn dots(places: [(Int, Int)]) -> Area {
  grid.area_where(cell => places.has((cell % 48, cell / 48)))
}

pub fn box(left: Int, top: Int, width: Int, height: Int) -> Area {
  grid.area_where(cell => left <= cell % 48 < left + width and top <= cell / 48 < top + height)
}

pub fn ink(name: Str, hex: Str, area: Area) -> Ink {
  Ink { name, pigment: Color.parse(hex) else panic("not a color"), strength: 100, area }
}

// A design for a test to generate. Where an ink's boxes cross they cancel, which makes holes,
// islands and cells that only meet at a corner.
pub type Doodle = List<Scribble> where 1 <= it.size <= 12
pub data Scribble { pigment: Color, strength: Strength, boxes: Boxes }
pub type Boxes = List<(Column, Row, Column, Row)> where it.size <= 4

pub fn inks_of(doodle: Doodle) -> Inks {
  List.filled_by(doodle.size, i => {
    boxes = doodle[i].boxes.map(((left, top, across, down)) => box(left, top, across + 1, down + 1))
    area = grid.area_where(cell => boxes.count(covered => covered[cell]) % 2 == 1)
    Ink { name: "Ink {i + 1}", pigment: doodle[i].pigment, strength: doodle[i].strength, area }
  })
}
