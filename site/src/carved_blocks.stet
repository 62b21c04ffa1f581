// The guides for the blocks that are already carved, and the proofs that they suit the wood.
import ./design { Ink }
import ./grid { Cell, opposite }
import ./guide { Guide, guide_for, is_reversed, lists_used_inks }
import ./separation_rules {
  carries_each_once, has_its_own_inks, keeps_apart, prints_from_wood, shows_its_spare_wood,
  spares_no_face,
}
import ./spacing { Distance, are_apart }
import ./wood {
  Letter, Wood, inks_are_apart, is_free, is_sound, is_spare, letter_count, spare_wood, wood_of,
}

// There's one for each letter that prints something.
pub fn carved_guides(inks: [Ink], carved: [Wood]) -> List<Guide> {
  claim every ink in 0..inks.size {
    is_printed = inks[ink].is_used() and not is_free(carved, ink)
    result.count(guide => guide.carries(ink)) == if is_printed { 1 } else { 0 }
  }

  claim every letter: Letter { result.count(guide => guide.letter == letter) <= 1 }
  claim every guide in result { is_reversed(guide, inks) and lists_used_inks(guide, inks) }
  claim every guide in result { guide.letter is not none and not guide.faces.is_empty() }
  claim every guide in result { has_its_own_inks(guide, carved) }
  claim every guide in result { shows_its_spare_wood(guide, inks, carved) }

  letters = List.filled_by(inks.size, ink => wood_of(carved, ink)?.letter)
  var guides = List<Guide>()
  for letter in 0..letter_count {
    invariant every other: Letter {
      guides.count(guide => guide.letter == other) <= if other < letter { 1 } else { 0 }
    }

    invariant every ink in 0..inks.size {
      is_done = inks[ink].is_used() and letters[ink] is some(own) and own < letter
      guides.count(guide => guide.carries(ink)) == if is_done { 1 } else { 0 }
    }

    guide = guide_for(inks, letters.map(own => own == letter))
    if not guide.faces.is_empty() { guides.push(lettered(guide, letter, inks, carved)) }
  }

  guides
}

fn lettered(guide: Guide, letter: Letter, inks: [Ink], carved: [Wood]) -> Guide {
  claim result.faces == guide.faces and result.marks == guide.marks and result.letter == letter
  claim shows_its_spare_wood(result, inks, carved)

  Guide { ..guide, letter, spare: grid.mirrored(spare_wood(carved, inks, letter)) }
}

// A true guide, with its own inks and spare wood, asks nothing impossible of the carver.
pub proof fn suits_the_wood(guide: Guide, inks: [Ink], carved: [Wood], distance: Distance) {
  require is_reversed(guide, inks)
    and has_its_own_inks(guide, carved)
    and shows_its_spare_wood(guide, inks, carved)
  claim if is_sound(carved, inks, distance) {
    prints_from_wood(guide, carved) and spares_no_face(guide)
  }

  if is_sound(carved, inks, distance) {
    // A cell that prints is no other ink's wood on that block, since those keep the distance.
    prove every face in guide.faces {
      every cell: Cell { not (face.area[cell] and guide.spare[cell]) }
    } by {
      prove face.area[cell] == inks[face.ink].area[opposite(cell)]
      prove if guide.letter is some(letter) and face.area[cell] {
        not is_spare(carved, inks, letter, opposite(cell))
      }
    }
  }
}

// A carved block's inks keep the distance because their wood does.
pub proof fn leaves_room_on(guide: Guide, inks: [Ink], carved: [Wood], distance: Distance) {
  require has_its_own_inks(guide, carved)
  claim if is_sound(carved, inks, distance) and guide.letter is not none {
    keeps_apart(guide, inks, distance)
  }

  if is_sound(carved, inks, distance) and guide.letter is some(letter) {
    // Any two of its inks are within wood that has this letter.
    prove every later in 0..inks.size {
      every earlier in 0..later {
        if guide.carries(later) and guide.carries(earlier) {
          are_apart(inks[later].area, inks[earlier].area, distance)
        }
      }
    } by {
      inks_are_apart(carved, inks, distance, letter, later, earlier)
    }
  }
}

// Each carved block prints some ink, and the guide that has that ink has its letter.
pub proof fn keeps_each_block(guides: [Guide], inks: [Ink], carved: [Wood], distance: Distance) {
  require carries_each_once(guides, inks)
  require every letter: Letter { guides.count(guide => guide.letter == letter) <= 1 }
  require not is_sound(carved, inks, distance)
    or every guide in guides { prints_from_wood(guide, carved) }
  claim if is_sound(carved, inks, distance) {
    every wood in carved { guides.count(guide => guide.letter == wood.letter) == 1 }
  }

  if is_sound(carved, inks, distance) {
    prove every wood in carved {
      if wood.prints(inks) {
        any guide in guides { guide.letter == wood.letter }
      }
    }
  }
}
