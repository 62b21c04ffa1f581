// A study, and the changes that have to respect its carved blocks.
import ./design { Design, Ink, Inks }
import ./grid { Area, Cell }
import ./separation { Order, separate }
import ./spacing { Distance }
import ./survey { Survey }
import ./wood { Letter, Wood, blank_block, greatest_distance, is_sound, wood_of }

// A design, with the workshop's choices about how to print it, and what it has carved so far.
pub type Study {
  pub readonly design: Design,
  pub readonly distance: Distance,
  pub readonly order: Order,
  pub readonly carved: List<Wood>,
}
  claim is_sound(@carved, @design.inks, @distance)

// A change would have left this carved block with nothing to print.
pub data NothingToPrint { letter: Letter }

pub fn Study.new(design: Design, distance: Distance = 3, order: Order = :lightest_first) -> Study {
  Study { design, distance, order, carved: [] }
}

// It's none if these records break a rule.
pub fn Study.with_records(self, carved: List<Wood>) -> Study? {
  claim (result is not none) == is_sound(carved, @design.inks, @distance)

  if wood.can_be_kept(carved, @design.inks, @distance) { Study { ..self, carved } } else { none }
}

// Records the block that's in this place in the printing order, unless it's carved already.
pub fn Study.marked(self, block: Size) -> Study {
  inks = @design.inks
  guide = separate(Survey(inks), @distance, @order, carved: @carved)[block]
  if guide.letter is not none { return self }

  letter = wood.next_letter(@carved)
  added = guide.faces.map(face => Wood { letter, ink: face.ink, area: inks[face.ink].area })
  Study { ..self, carved: @carved + added }
}

pub fn Study.released(self, letter: Letter) -> Study {
  Study { ..self, carved: @carved.filter(wood => wood.letter != letter) }
}

// The block's spare wood has been cut away.
pub fn Study.with_cuts_done(self, letter: Letter) -> Study {
  inks = @design.inks
  Study {
    ..self,
    carved: @carved.filter_map(wood => if wood.letter == letter {
      wood.trimmed(inks)
    } else {
      wood
    }),
  }
}

pub fn Study.with_title(self, title: Str) -> Study {
  Study { ..self, design: Design { ..@design, title } }
}

pub fn Study.with_order(self, order: Order) -> Study { Study { ..self, order } }

// It stops at the greatest distance that the carved blocks allow.
pub fn Study.with_distance(self, distance: Distance) -> Study {
  Study { ..self, distance: min(distance, greatest_distance(@carved)) }
}

// The part of an area that this ink may be painted on.
pub fn Study.paintable(self, position: Size, area: Area) -> Area {
  own = wood_of(@carved, position) else return area
  grid.area_where(cell => area[cell] and own.area[cell])
}

// What's off a carved ink's wood is dropped.
pub fn Study.with_ink(self, position: Size, ink: Ink) -> Study {
  var inks = @design.inks
  inks[position] = Ink { ..ink, area: @paintable(position, ink.area) }
  if blank_block(@carved, inks) is some(letter) { fail NothingToPrint { letter } }
  Study { ..self, design: Design { ..@design, inks } }
}

pub fn Study.with_new_ink(self, ink: Ink) -> Study? {
  Study { ..self, design: Design { ..@design, inks: try Inks.of(@design.inks + [ink]) } }
}

// A carved ink leaves all its wood behind, as spare. It's none if that's the only ink.
pub fn Study.without_ink(self, position: Size) -> Study? {
  inks = try Inks.of(@design.inks[..position] + @design.inks[position + 1..])
  carved = @carved.map(wood => Wood { ..wood, ink: after_removal(wood.ink, position) })
  if blank_block(carved, inks) is some(letter) { fail NothingToPrint { letter } }
  Study { ..self, design: Design { ..@design, inks }, carved }
}

// Where an ink is in the list, once another has been taken out.
fn after_removal(ink: Size?, removed: Size) -> Size? {
  position = try ink
  if position == removed { none } else if position < removed { position } else { position - 1 }
}
