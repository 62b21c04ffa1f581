// A design is a few inks, each with the area that's painted in it.
import ./color { Color, Strength, is_no_lighter, paper }
import ./grid { Area, Cell }

// The search for the fewest blocks is exhaustive, and is still instant with this many inks.
pub const max_inks = 12

pub data Ink { name: Text, pigment: Color, strength: Strength, area: Area }

// Everywhere else, an ink is known by its position in this list.
pub type Inks = List<Ink> where 1 <= it.size <= max_inks

pub data Design { title: Text, inks: Inks }

// The color of each cell, in reading order.
pub type Picture = List<Color> where it.size == grid.cell_count

pub fn Design.label(self) -> Text {
  if @title.is_blank() { "Untitled study" } else { @title.trim() }
}

// A title from a file may be longer than the 60 characters that can be typed.
pub fn Design.short_label(self) -> Text {
  whole = @label()
  if whole.char_count() <= 60 { whole } else { "{whole.first_chars(59)}…" }
}

// How the ink looks by itself on the paper.
pub fn Ink.tint(self) -> Color { paper.under(@pigment, @strength) }

pub fn Ink.label(self) -> Text {
  if @name.is_blank() { "Unnamed ink" } else { @name.trim() }
}

pub fn Ink.is_used(self) -> Bool { @area.has(true) }

pub fn Ink.wiped(self) -> Ink { Ink { ..self, area: grid.empty_area() } }

pub fn inks_at(inks: [Ink], cell: Cell) -> List<Size> {
  claim layered(inks, result) == color_at(inks, cell)

  var found = List<Size>()
  for position, ink in inks {
    if ink.area[cell] { found.push(position) }
  }

  found
}

// The color that these inks make when they're laid over each other.
pub fn mix(inks: [Ink], chosen: [Size]) -> Color {
  claim result == layered(inks, chosen)

  var mixed = paper
  for position in chosen {
    mixed = mixed.under(inks[position].pigment, inks[position].strength)
  }

  mixed
}

pub fn picture_of(inks: [Ink]) -> Picture {
  claim every cell: Cell { result[cell] == color_at(inks, cell) }

  List.filled_by(grid.cell_count, cell => mix(inks, inks_at(inks, cell)))
}

// The paper, under one coat of each ink that's painted on this cell.
pub spec fn color_at(inks: [Ink], cell: Cell) -> Color {
  // However many overlap, no ink is lost: the cell is at least as dark as each one is by itself.
  claim is_no_lighter(result, paper)
  claim every ink in inks {
    if ink.area[cell] { is_no_lighter(result, ink.tint()) }
  }

  top = inks.last() else return paper
  beneath = color_at(inks[..inks.size - 1], cell)
  if top.area[cell] { beneath.under(top.pigment, top.strength) } else { beneath }
}

spec fn layered(inks: [Ink], chosen: [Size]) -> Color {
  position = chosen.last() else return paper
  top = inks.get(position) else return paper
  layered(inks, chosen[..chosen.size - 1]).under(top.pigment, top.strength)
}

// The number of cells that have the same inks in both.
pub fn matching_cells(one: [Ink], other: [Ink]) -> Size {
  grid.size_of(grid.area_where(cell => inks_at(one, cell) == inks_at(other, cell)))
}
