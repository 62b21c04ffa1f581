// The record of what has been carved. Wood can be cut away, but never put back.
import ./design { Ink, max_inks }
import ./grid { Area, Cell }
import ./spacing { Distance, are_apart }

// What's written on a carved block, where 0 is A. Each block prints an ink, so 12 are enough.
pub type Letter = Int where 0 <= it < max_inks

// What was left standing for one ink, as the finished print is seen. It outlasts its ink, which is
// then none. A carved block is all the wood that has one letter.
pub data Wood { letter: Letter, ink: Size?, area: Area }

pub fn letter_name(letter: Letter) -> Text { "{Char(u8(65 + letter))}" }

// It's none if the ink is free.
pub fn wood_of(carved: [Wood], ink: Size) -> Wood? { carved.first_where(wood => wood.ink == ink) }

pub fn is_free(carved: [Wood], ink: Size) -> Bool { carved.all(wood => wood.ink != ink) }

pub fn Wood.is_painted(self, inks: [Ink], cell: Cell) -> Bool {
  @ink is some(position) and position < inks.size and inks[position].area[cell]
}

pub fn Wood.prints(self, inks: [Ink]) -> Bool {
  @ink is some(position) and position < inks.size and inks[position].is_used()
}

// The wood on this block that no longer prints.
pub fn spare_wood(carved: [Wood], inks: [Ink], letter: Letter) -> Area {
  claim every cell: Cell { result[cell] == is_spare(carved, inks, letter, cell) }

  block = carved.filter(wood => wood.letter == letter)
  grid.area_where(cell => block.any(wood => wood.area[cell] and not wood.is_painted(inks, cell)))
}

pub spec fn is_spare(carved: [Wood], inks: [Ink], letter: Letter, cell: Cell) -> Bool {
  any wood in carved { wood.letter == letter and wood.area[cell] and not wood.is_painted(inks, cell) }
}

// All the rules that the records have to keep.
pub spec fn is_sound(carved: [Wood], inks: [Ink], distance: Distance) -> Bool {
  fits_inks(carved, inks) and has_no_blank_block(carved, inks) and keeps_distance(carved, distance)
}

// A carved ink has one record, and is painted only on its wood. No record is empty.
pub spec fn fits_inks(carved: [Wood], inks: [Ink]) -> Bool {
  every i, wood in carved {
    wood.area.has(true) and if wood.ink is some(position) {
      position < inks.size
        and grid.is_within(inks[position].area, wood.area)
        and every earlier in 0..i { carved[earlier].ink != position }
    }
  }
}

pub spec fn has_no_blank_block(carved: [Wood], inks: [Ink]) -> Bool {
  every wood in carved {
    any other in carved { other.letter == wood.letter and other.prints(inks) }
  }
}

// Spare wood counts, since it would catch the brush too.
pub spec fn keeps_distance(carved: [Wood], distance: Distance) -> Bool {
  every later in 0..carved.size {
    every earlier in 0..later {
      if carved[later].letter == carved[earlier].letter {
        are_apart(carved[later].area, carved[earlier].area, distance)
      }
    }
  }
}
