// Short ways for tests to write down areas.
import ./grid { Area }

// The cells at these columns and rows.
pub fn dots(places: [(Int, Int)]) -> Area {
  grid.area_where(cell => places.has((cell % 48, cell / 48)))
}

pub fn box(left: Int, top: Int, width: Int, height: Int) -> Area {
  grid.area_where(cell => left <= cell % 48 < left + width and top <= cell / 48 < top + height)
}
