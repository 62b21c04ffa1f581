// A study, and the changes that have to respect its carved blocks.
import ./design { Design, Ink, Inks }
import ./grid { Area, Cell }
import ./printing_order { Order }
import ./separation { separate }
import ./separation_rules { keeps_apart }
import ./spacing { Distance, are_apart }
import ./survey { Survey }
import ./wood {
  Letter, Wood, blank_block, can_be_kept, greatest_distance, is_sound, is_spare, keeps_distance,
  next_letter, trimmed, wood_of,
}

// A design, with the workshop's choices about how to print it, and what it has carved so far.
pub type Study {
  pub readonly design: Design,
  pub readonly distance: Distance,
  pub readonly order: Order,
  pub readonly carved: List<Wood>,
}
  claim is_sound(@carved, @design.inks, @distance)

// A change would have left this carved block with nothing to print.
pub data NothingToPrint { letter: Letter }

// A merge would have put an ink of this carved block where it has no wood.
pub data OffWood { letter: Letter }

pub fn Study.new(design: Design, distance: Distance = 3, order: Order = :lightest_first) -> Study {
  Study { design, distance, order, carved: [] }
}

// It's none if these records break a rule.
pub fn Study.with_records(self, carved: List<Wood>) -> Study? {
  claim (result is not none) == is_sound(carved, @design.inks, @distance)

  if can_be_kept(carved, @design.inks, @distance) { Study { ..self, carved } } else { none }
}

// Records the block that's in this place in the printing order, unless it's carved already.
pub fn Study.marked(self, block: Size) -> Study {
  claim if separate(Survey(@design.inks), @distance, @order, carved: @carved) returns guides {
    block < guides.size and every face in guides[block].faces {
      any wood in result.carved { wood.ink == face.ink }
    }
  }

  // The earlier records stay as they are, and the new ones have a letter of their own.
  claim result.design == @design and result.carved[..@carved.size] == @carved
  claim every added in result.carved[@carved.size..] {
    added.ink is some(ink)
      and added.area == @design.inks[ink].area
      and every wood in @carved { wood.letter != added.letter }
  }

  inks = @design.inks
  guide = separate(Survey(inks), @distance, @order, carved: @carved)[block]
  if guide.letter is not none { return self }

  letter = next_letter(@carved)
  added = guide.faces.map(face => Wood { letter, ink: face.ink, area: inks[face.ink].area })
  prove keeps_apart(guide, inks, @distance)
  prove every later in 0..added.size {
    every earlier in 0..later { are_apart(added[later].area, added[earlier].area, @distance) }
  } by {
    prove guide.carries(guide.faces[later].ink) and guide.carries(guide.faces[earlier].ink)
  }

  prove keeps_distance(@carved + added, @distance)
  Study { ..self, carved: @carved + added }
}

pub fn Study.released(self, letter: Letter) -> Study {
  claim every wood: Wood {
    result.carved.has(wood) == (@carved.has(wood) and wood.letter != letter)
  }

  Study { ..self, carved: @carved.filter(wood => wood.letter != letter) }
}

// The block's spare wood has been cut away.
pub fn Study.with_cuts_done(self, letter: Letter) -> Study {
  claim result.design == @design and keeps_blocks(result.carved, @carved)
  claim every cell: Cell { not is_spare(result.carved, @design.inks, letter, cell) }

  // Only that block's inks can go free, and only those that print nothing.
  claim every wood in @carved {
    if wood.letter != letter {
      result.carved.has(wood)
    } else if wood.prints(@design.inks) {
      any kept in result.carved { kept.letter == letter and kept.ink == wood.ink }
    }
  }

  Study { ..self, carved: trimmed(@carved, @design.inks, letter) }
}

pub fn Study.with_title(self, title: Str) -> Study {
  claim result.carved == @carved

  Study { ..self, design: Design { ..@design, title } }
}

pub fn Study.with_order(self, order: Order) -> Study {
  claim result.carved == @carved

  Study { ..self, order }
}

// It stops at the greatest distance that the carved blocks allow.
pub fn Study.with_distance(self, distance: Distance) -> Study {
  claim result.carved == @carved
  claim (result.distance == distance) == keeps_distance(@carved, distance)

  Study { ..self, distance: min(distance, greatest_distance(@carved)) }
}

// The part of an area that this ink may be painted on.
pub fn Study.paintable(self, position: Size, area: Area) -> Area {
  own = wood_of(@carved, position) else return area
  grid.area_where(cell => area[cell] and own.area[cell])
}

// What's off a carved ink's wood is dropped.
pub fn Study.with_ink(self, position: Size, ink: Ink) -> Study {
  claim if succeeds { result.carved == @carved }
  claim if succeeds {
    every cell: Cell {
      has_wood = every wood in @carved { wood.ink != position or wood.area[cell] }
      result.design.inks[position].area[cell] == (ink.area[cell] and has_wood)
    }
  }

  // Painting more, or changing a name or a color, is never refused.
  claim if position < @design.inks.size and grid.is_within(@design.inks[position].area, ink.area) {
    succeeds
  }

  var inks = @design.inks
  inks[position] = Ink { ..ink, area: @paintable(position, ink.area) }
  if blank_block(@carved, inks) is some(letter) { fail NothingToPrint { letter } }
  Study { ..self, design: Design { ..@design, inks } }
}

pub fn Study.with_new_ink(self, ink: Ink) -> Study? {
  claim if result is some(more) { more.carved == @carved }

  Study { ..self, design: Design { ..@design, inks: try Inks.of(@design.inks + [ink]) } }
}

// A carved ink leaves all its wood behind, as spare. It's none if that's the only ink.
pub fn Study.without_ink(self, position: Size) -> Study? {
  // All the wood stays on its block, and the other inks keep theirs.
  claim if succeeds and result is some(fewer) {
    fewer.carved.size == @carved.size and every i, wood in @carved {
      kept = fewer.carved[i]
      kept.letter == wood.letter
        and kept.area == wood.area
        and if wood.ink is some(ink) and ink != position {
          kept.ink is some(moved) and fewer.design.inks[moved] == @design.inks[ink]
        } else {
          kept.ink is none
        }
    }
  }

  inks = try Inks.of(@design.inks[..position] + @design.inks[position + 1..])
  carved = @carved.map(wood => Wood { ..wood, ink: after_removal(wood.ink, position) })
  if blank_block(carved, inks) is some(letter) { fail NothingToPrint { letter } }
  Study { ..self, design: Design { ..@design, inks }, carved }
}

// The chosen ink takes over the cells of the one that's given up, which is then removed. A stroke
// can lose the cells that are off a carved ink's wood, but a merge is whole or not at all.
pub fn Study.merged(self, given_up: Size, chosen: Size) -> Study {
  require given_up != chosen

  // The other inks stay in order and as they were, but that the chosen one has the cells of both.
  claim if succeeds {
    result.design.inks.size == @design.inks.size - 1 and every i, ink in result.design.inks {
      was = if i < given_up { i } else { i + 1 }
      identical(ink, Ink { ..@design.inks[was], area: ink.area }) and every cell: Cell {
        ink.area[cell]
          == (@design.inks[was].area[cell] or (was == chosen and @design.inks[given_up].area[cell]))
      }
    }
  }

  claim if succeeds {
    result.design.title == @design.title and (result.distance, result.order) == (@distance, @order)
  }

  // No wood is lost, added or handed to another ink.
  claim if succeeds {
    result.carved.size == @carved.size and every i, wood in @carved {
      now = result.carved[i]
      now.letter == wood.letter
        and now.area == wood.area
        and if wood.ink is some(ink) and ink != given_up {
          now.ink is some(moved) and ink == if moved < given_up { moved } else { moved + 1 }
        } else {
          now.ink is none
        }
    }
  }

  // It's refused only for want of wood, or if some block prints nothing but the ink that's given
  // up.
  claim if fails {
    any wood in @carved {
      lacks_wood = wood.ink == chosen and not grid.is_within(@design.inks[given_up].area, wood.area)
      lacks_wood or every other in @carved {
        if other.letter == wood.letter and other.prints(@design.inks) { other.ink == given_up }
      }
    }
  }

  (lost, kept) = (@design.inks[given_up], @design.inks[chosen])
  if wood_of(@carved, chosen) is some(own) and not grid.is_within(lost.area, own.area) {
    fail OffWood { letter: own.letter }
  }

  area = grid.area_where(cell => kept.area[cell] or lost.area[cell])
  @with_ink(chosen, Ink { ..kept, area }).without_ink(given_up) else panic("there were two inks")
}

// Where an ink is in the list, once another has been taken out.
pub fn after_removal(ink: Size?, removed: Size) -> Size? {
  position = try ink
  if position == removed { none } else if position < removed { position } else { position - 1 }
}

// No block is lost, and no wood is put back.
spec fn keeps_blocks(after: [Wood], before: [Wood]) -> Bool {
  has_each_letter = every wood in before {
    any kept in after { kept.letter == wood.letter }
  }

  has_each_letter and every kept in after {
    any wood in before {
      (wood.letter, wood.ink) == (kept.letter, kept.ink) and grid.is_within(kept.area, wood.area)
    }
  }
}
