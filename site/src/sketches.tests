// Short ways for tests to write down areas and inks.
import ./color { Color }
import ./design { Ink }
import ./grid { Area }

// The cells at these columns and rows.
pub fn dots(places: [(Int, Int)]) -> Area {
  grid.area_where(cell => places.has((cell % 48, cell / 48)))
}

pub fn box(left: Int, top: Int, width: Int, height: Int) -> Area {
  grid.area_where(cell => left <= cell % 48 < left + width and top <= cell / 48 < top + height)
}

pub fn ink(name: Str, hex: Str, area: Area) -> Ink {
  Ink { name, pigment: Color.parse(hex) else panic("not a color"), strength: 100, area }
}
