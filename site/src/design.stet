// A design is a few inks, each with the area that's painted in it.
import ./color { Color, Strength, paper }
import ./grid { Area, Cell }

// The search for the fewest blocks is exhaustive, and is still instant with this many inks.
pub const max_inks = 12

pub data Ink { name: Text, pigment: Color, strength: Strength, area: Area }

// Everywhere else, an ink is known by its position in this list.
pub type Inks = List<Ink> where 1 <= it.size <= max_inks

pub data Design { title: Text, inks: Inks }

// The color of each cell, in reading order.
pub type Picture = List<Color> where it.size == grid.cell_count

pub fn Design.label(self) -> Text {
  if @title.is_blank() { "Untitled study" } else { @title.trim() }
}

// How the ink looks by itself on the paper.
pub fn Ink.tint(self) -> Color { paper.under(@pigment, @strength) }

pub fn Ink.label(self) -> Text {
  if @name.is_blank() { "Unnamed ink" } else { @name.trim() }
}

pub fn Ink.is_used(self) -> Bool { @area.has(true) }

pub fn Ink.wiped(self) -> Ink { Ink { ..self, area: grid.empty_area() } }

pub fn inks_at(inks: [Ink], cell: Cell) -> List<Size> {
  var found = List<Size>()
  for position, ink in inks {
    if ink.area[cell] { found.push(position) }
  }

  found
}

// The color that these inks make when they're laid over each other.
pub fn mix(inks: [Ink], chosen: [Size]) -> Color {
  var mixed = paper
  for position in chosen {
    mixed = mixed.under(inks[position].pigment, inks[position].strength)
  }

  mixed
}

pub fn picture_of(inks: [Ink]) -> Picture {
  List.filled_by(grid.cell_count, cell => mix(inks, inks_at(inks, cell)))
}

// The number of cells that have the same inks in both.
pub fn matching_cells(one: [Ink], other: [Ink]) -> Size {
  grid.size_of(grid.area_where(cell => inks_at(one, cell) == inks_at(other, cell)))
}
