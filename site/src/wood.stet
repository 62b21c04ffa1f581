// The record of what has been carved. Wood can be cut away, but never put back.
import ./design { Ink, max_inks }
import ./grid { Area, Cell }
import ./spacing { Distance, are_apart, leaves_room, max_distance, narrowest_gap }

// Each carved block prints an ink, so there can't be more of them than there are inks.
pub const letter_count = max_inks

// What's written on a carved block, where 0 is A.
pub type Letter = Int where 0 <= it < letter_count

// What was left standing for one ink, as the finished print is seen. It outlasts its ink, which is
// then none. A carved block is all the wood that has one letter.
pub data Wood { letter: Letter, ink: Size?, area: Area }

pub fn letter_name(letter: Letter) -> Text { "{Char(u8(65 + letter))}" }

pub fn letter_named(name: Str) -> Letter? {
  [symbol] = name.bytes else return none
  Letter.of(Int(symbol) - 65)
}

// The first letter that no block has.
pub fn next_letter(carved: [Wood]) -> Letter {
  claim every wood in carved { wood.letter != result }
  claim every earlier in 0..result {
    any wood in carved { wood.letter == earlier }
  }

  for letter in 0..letter_count {
    if carved.all(wood => wood.letter != letter) { return letter }
  }

  panic("there are more blocks than inks")
}

// It's none if the ink is free.
pub fn wood_of(carved: [Wood], ink: Size) -> Wood? { carved.first_where(wood => wood.ink == ink) }

pub fn is_free(carved: [Wood], ink: Size) -> Bool { carved.all(wood => wood.ink != ink) }

pub fn Wood.is_painted(self, inks: [Ink], cell: Cell) -> Bool {
  @ink is some(position) and position < inks.size and inks[position].area[cell]
}

pub fn Wood.prints(self, inks: [Ink]) -> Bool {
  @ink is some(position) and position < inks.size and inks[position].is_used()
}

// The records, once one block's spare wood has been cut away.
pub fn trimmed(carved: [Wood], inks: [Ink], letter: Letter) -> List<Wood> {
  claim every distance: Distance {
    if is_sound(carved, inks, distance) { is_sound(result, inks, distance) }
  }

  shrunk = carved.map(wood => if wood.letter == letter { wood.without_spare(inks) } else { wood })
  kept = shrunk.filter(wood => wood.area.has(true))
  prove every distance: Distance {
    if is_sound(carved, inks, distance) { is_sound(kept, inks, distance) }
  } by {
    prove every i, wood in shrunk { grid.is_within(wood.area, carved[i].area) }
    prove keeps_distance(shrunk, distance)
    prove keeps_distance(kept, distance)
    prove fits_inks(kept, inks)
    prove every wood in shrunk {
      if wood.prints(inks) { kept.has(wood) }
    }

    prove has_no_blank_block(shrunk, inks)
    prove has_no_blank_block(kept, inks)
  }

  kept
}

fn Wood.without_spare(self, inks: [Ink]) -> Wood {
  Wood {
    ..self,
    area: if @ink is some(position) { inks[position].area } else { grid.empty_area() },
  }
}

// The wood on this block that no longer prints.
pub fn spare_wood(carved: [Wood], inks: [Ink], letter: Letter) -> Area {
  claim every cell: Cell { result[cell] == is_spare(carved, inks, letter, cell) }

  block = carved.filter(wood => wood.letter == letter)
  grid.area_where(cell => block.any(wood => wood.area[cell] and not wood.is_painted(inks, cell)))
}

pub spec fn is_spare(carved: [Wood], inks: [Ink], letter: Letter, cell: Cell) -> Bool {
  any wood in carved {
    wood.letter == letter and wood.area[cell] and not wood.is_painted(inks, cell)
  }
}

// A block that has nothing to print, if there is one.
pub fn blank_block(carved: [Wood], inks: [Ink]) -> Letter? {
  claim (result is none) == has_no_blank_block(carved, inks)

  for wood in carved {
    if not carved.any(other => other.letter == wood.letter and other.prints(inks)) {
      return wood.letter
    }
  }

  none
}

// The narrowest gap between two inks' wood on one block, in whole cells, up to the slider's end.
pub fn greatest_distance(carved: [Wood]) -> Int {
  claim 0 <= result <= max_distance
  claim every distance: Distance { (distance <= result) == keeps_distance(carved, distance) }

  var greatest = max_distance
  for later, wood in carved {
    for earlier, other in carved[..later] {
      invariant every distance: Distance {
        (distance <= greatest)
          == (keeps_distance(carved[..later], distance) and every i in 0..earlier {
            if wood.letter == carved[i].letter { are_apart(wood.area, carved[i].area, distance) }
          })
      }

      if wood.letter == other.letter {
        greatest = min(greatest, room_between(wood.area, other.area))
      }
    }
  }

  greatest
}

// The blocks whose wood is too close together for this distance.
pub fn blocks_in_the_way(carved: [Wood], distance: Distance) -> List<Letter> {
  var found = List<Letter>()
  for letter in 0..letter_count {
    if greatest_distance(carved.filter(wood => wood.letter == letter)) < distance {
      found.push(letter)
    }
  }

  found
}

fn room_between(one: Area, other: Area) -> Int {
  claim 0 <= result <= max_distance
  claim every distance: Distance { (distance <= result) == are_apart(one, other, distance) }

  gap = narrowest_gap(one, other)
  for distance in 1..=max_distance {
    if not leaves_room(gap, distance) { return distance - 1 }
  }

  max_distance
}

// Checks records that come from outside.
pub fn can_be_kept(carved: [Wood], inks: [Ink], distance: Distance) -> Bool {
  claim result == is_sound(carved, inks, distance)

  for i, wood in carved {
    if not wood.area.has(true) { return false }
    position = wood.ink else continue
    if position >= inks.size or not is_free(carved[..i], position) { return false }
    if not grid.is_within(inks[position].area, wood.area) { return false }
  }

  blank_block(carved, inks) is none and distance <= greatest_distance(carved)
}

// All the rules that the records have to keep.
pub spec fn is_sound(carved: [Wood], inks: [Ink], distance: Distance) -> Bool {
  fits_inks(carved, inks) and has_no_blank_block(carved, inks) and keeps_distance(carved, distance)
}

// A carved ink has one record, and is painted only on its wood. No record is empty.
pub spec fn fits_inks(carved: [Wood], inks: [Ink]) -> Bool {
  every i, wood in carved {
    wood.area.has(true)
      and if wood.ink is some(position) {
        position < inks.size
          and grid.is_within(inks[position].area, wood.area)
          and every earlier in 0..i { carved[earlier].ink != position }
      }
  }
}

pub spec fn has_no_blank_block(carved: [Wood], inks: [Ink]) -> Bool {
  every wood in carved {
    any other in carved { other.letter == wood.letter and other.prints(inks) }
  }
}

// Spare wood counts, since it would catch the brush too.
pub spec fn keeps_distance(carved: [Wood], distance: Distance) -> Bool {
  every later in 0..carved.size {
    every earlier in 0..later {
      if carved[later].letter == carved[earlier].letter {
        are_apart(carved[later].area, carved[earlier].area, distance)
      }
    }
  }
}

pub spec fn is_on_block(carved: [Wood], letter: Letter, ink: Size) -> Bool {
  any wood in carved { wood.letter == letter and wood.ink == ink }
}

// Two inks on a carved block are as far apart as their wood is, or farther.
pub proof fn inks_are_apart(
  carved: [Wood],
  inks: [Ink],
  distance: Distance,
  letter: Letter,
  one: Size,
  other: Size,
) {
  require is_sound(carved, inks, distance)
  claim if one != other
      and is_on_block(carved, letter, one)
      and is_on_block(carved, letter, other) {
    are_apart(inks[one].area, inks[other].area, distance)
  }
}
