// The shelf that a new ink is taken from.
import ./color { Color }
import ./design { Ink }
import ./grid

pub table Pigment | label: Str        | hex: Str {
  gamboge         | "Gamboge"         | "#f5c542"
  ochre           | "Ochre"           | "#c98f35"
  persimmon       | "Persimmon"       | "#f59a4a"
  vermilion       | "Vermilion"       | "#e8482b"
  safflower       | "Safflower pink"  | "#f2608e"
  gromwell        | "Gromwell purple" | "#8459a8"
  indigo          | "Indigo"          | "#27508f"
  dayflower       | "Dayflower blue"  | "#4aa5e6"
  malachite       | "Malachite"       | "#2f9d78"
  sumi            | "Sumi black"      | "#221e20"
}

pub fn Pigment.color(self) -> Color { Color.parse(@hex) else panic("a pigment has a bad color") }

// An unpainted ink, which is numbered if one of the others has its name.
pub fn Pigment.ink(self, others: [Ink]) -> Ink {
  var name = "{@label}", number = 1
  while others.any(other => other.label() == name) {
    number += 1
    name = "{@label} {number}"
  }

  Ink { name, pigment: @color(), strength: 70, area: grid.empty_area() }
}
