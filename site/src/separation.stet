// Turns a design into carving guides, in printing order. The claims of `separate` are the spec's
// rules, in terms that separation_rules.stet defines.
import ./design { Ink, max_inks }
import ./grid { Cell, opposite }
import ./grouping { Clashes, Grouping }
import ./guide { Guide, guide_for, is_reversed, lists_used_inks, print }
import ./printing_order { Order, put_in_order }
import ./separation_rules {
  carries_each_once, has_its_own_inks, is_allowed, is_in_order, keeps_apart, prints_from_wood,
  shows_its_spare_wood, spares_no_face,
}
import ./spacing { Distance, are_apart }
import ./survey { Survey }
import ./wood { Letter, Wood, inks_are_apart, is_free, is_sound, is_spare, spare_wood, wood_of }

pub fn separate(
  survey: Survey,
  distance: Distance,
  order: Order,
  carved: [Wood] = [],
) -> List<Guide> {
  // Every Study's records are sound, and so is having none.
  spec has_sound_records = is_sound(carved, survey.inks, distance)

  // Two inks share a block only if all their cells are at least the distance apart.
  claim if has_sound_records {
    every guide in result { keeps_apart(guide, survey.inks, distance) }
  }

  // Printing every guide in order rebuilds the design cell for cell.
  claim print(result, survey.inks) == survey.inks

  // Every guide is reversed, including its alignment marks.
  claim every guide in result { is_reversed(guide, survey.inks) }

  // A guide has one face for each of its inks, in the order of their list.
  claim every guide in result { lists_used_inks(guide, survey.inks) }

  // No ink is on two blocks, which would print it darker than it was painted.
  claim carries_each_once(result, survey.inks)

  // Nobody carves a block that could have been saved, or one with nothing on it.
  claim every guide in result { not guide.faces.is_empty() }
  claim every fewer in 0..result.count(guide => guide.letter is none) {
    every rival: List<Int> { not is_allowed(survey.inks, carved, distance, rival, fewer) }
  }

  // Each carved block is in the plan once, with its letter. Its inks stay, and no other joins them.
  claim if has_sound_records {
    every wood in carved { result.count(guide => guide.letter == wood.letter) == 1 }
  }

  claim every guide in result { has_its_own_inks(guide, carved) }

  // Nobody is asked to put wood back, or to cut away wood that prints.
  claim if has_sound_records {
    every guide in result { prints_from_wood(guide, carved) }
  }

  claim every guide in result { shows_its_spare_wood(guide, survey.inks, carved) }
  claim if has_sound_records {
    every guide in result { spares_no_face(guide) }
  }

  // The blocks are in the order that was asked for, and all of a block's inks count toward that.
  claim is_in_order(result, survey.inks, order)

  chosen = choose_blocks(survey, distance, carved)
  var guides = guides_for(survey.inks, chosen, carved)
  put_in_order(edit guides, survey.inks, order)
  proof rebuilds(guides, survey.inks)
  prove every guide in guides { has_its_own_inks(guide, carved) }

  prove every guide in guides {
    if has_sound_records {
      keeps_apart(guide, survey.inks, distance)
        and prints_from_wood(guide, carved)
        and spares_no_face(guide)
    }
  } by {
    suits_the_wood(guide, survey.inks, carved, distance)
    leaves_room_on(guide, survey.inks, chosen.block_of, carved, distance)
  }

  proof keeps_each_block(guides, survey.inks, carved, distance)
  guides
}

fn choose_blocks(survey: Survey, distance: Distance, carved: [Wood]) -> Grouping {
  claim result.block_of.size == survey.inks.size and result.block_count >= max_inks
  claim every block in result.block_of { 0 <= block < result.block_count }
  claim follows_letters(result.block_of, carved)
  claim is_allowed(survey.inks, carved, distance, result.block_of, result.block_count)
  claim every fewer in 0..result.block_count - max_inks {
    every rival: List<Int> { not is_allowed(survey.inks, carved, distance, rival, fewer) }
  }

  around_carved(grouping.fewest_blocks(among_free_inks(survey.clashes(distance), carved)), carved)
}

// A carved ink is on the block that's kept for its letter, and a free ink is on none of those.
spec fn follows_letters(block_of: [Int], carved: [Wood]) -> Bool {
  every ink in 0..block_of.size {
    if is_free(carved, ink) {
      block_of[ink] >= max_inks
    } else {
      any wood in carved { wood.ink == ink and wood.letter == block_of[ink] }
    }
  }
}

// A carved ink needs no room on a new block.
fn among_free_inks(clashes: Clashes, carved: [Wood]) -> Clashes {
  List.filled_by(clashes.size, one => {
    List.filled_by(
      clashes.size,
      other => clashes[one][other] and is_free(carved, one) and is_free(carved, other),
    )
  })
}

// The first blocks are kept for the letters, and the new ones come after those.
fn around_carved(fresh: Grouping, carved: [Wood]) -> Grouping {
  block_of = List.filled_by(fresh.block_of.size, ink => {
    if wood_of(carved, ink) is some(wood) {
      Int(wood.letter)
    } else {
      max_inks + fresh.block_of[ink]
    }
  })

  Grouping { block_of, block_count: max_inks + fresh.block_count }
}

fn guides_for(inks: [Ink], chosen: Grouping, carved: [Wood]) -> List<Guide> {
  proved require every block in chosen.block_of { 0 <= block < chosen.block_count }
  proved require chosen.block_of.size == inks.size
  claim carries_each_once(result, inks)
  claim every guide in result { is_one_block(guide, inks, chosen.block_of) }
  claim every guide in result { is_reversed(guide, inks) }
  claim every guide in result { shows_its_spare_wood(guide, inks, carved) }
  claim every letter: Letter { result.count(guide => guide.letter == letter) <= 1 }
  claim result.count(guide => guide.letter is none) <= max(chosen.block_count - max_inks, 0)

  var guides = List<Guide>()
  for block in 0..chosen.block_count {
    invariant every letter: Letter {
      guides.count(guide => guide.letter == letter) <= if letter < block { 1 } else { 0 }
    }

    invariant guides.count(guide => guide.letter is none) <= max(block - max_inks, 0)
    invariant every ink in 0..inks.size {
      is_done = inks[ink].is_used() and chosen.block_of[ink] < block
      guides.count(guide => guide.carries(ink)) == if is_done { 1 } else { 0 }
    }

    guide = lettered(guide_for(inks, chosen.block_of, block), Letter.of(block), inks, carved)
    if not guide.faces.is_empty() { guides.push(guide) }
  }

  guides
}

fn lettered(guide: Guide, letter: Letter?, inks: [Ink], carved: [Wood]) -> Guide {
  claim result.faces == guide.faces and result.marks == guide.marks and result.letter == letter
  claim shows_its_spare_wood(result, inks, carved)

  spare = if letter is some(written) {
    grid.mirrored(spare_wood(carved, inks, written))
  } else {
    grid.empty_area()
  }

  Guide { ..guide, letter, spare }
}

// Its inks are all on one block, and it has that block's letter, if there is one.
spec fn is_one_block(guide: Guide, inks: [Ink], block_of: [Int]) -> Bool {
  not guide.faces.is_empty() and lists_used_inks(guide, inks) and every face in guide.faces {
    block_of[face.ink] == block_of[guide.faces[0].ink]
      and guide.letter == Letter.of(block_of[face.ink])
  }
}

proof fn rebuilds(guides: [Guide], inks: [Ink]) {
  require carries_each_once(guides, inks) and every guide in guides { is_reversed(guide, inks) }
  claim print(guides, inks) == inks

  // A used ink is on some guide, and an unused one is the same whether or not it's printed.
  prove every ink in 0..inks.size { print(guides, inks)[ink] == inks[ink] } by {
    prove guides.any(guide => guide.carries(ink)) == inks[ink].is_used()
    prove if not inks[ink].is_used() { inks[ink].wiped() == inks[ink] }
  }
}

// A true guide, with its own inks and spare wood, asks nothing impossible of the carver.
proof fn suits_the_wood(guide: Guide, inks: [Ink], carved: [Wood], distance: Distance) {
  require is_reversed(guide, inks)
    and has_its_own_inks(guide, carved)
    and shows_its_spare_wood(guide, inks, carved)
  claim if is_sound(carved, inks, distance) {
    prints_from_wood(guide, carved) and spares_no_face(guide)
  }

  if is_sound(carved, inks, distance) {
    prove prints_from_wood(guide, carved)

    // A cell that prints is no other ink's wood on that block, since those keep the distance.
    prove every face in guide.faces {
      every cell: Cell { not (face.area[cell] and guide.spare[cell]) }
    } by {
      prove opposite(opposite(cell)) == cell
      prove face.area[cell] == inks[face.ink].area[opposite(cell)]
      prove if guide.letter is some(letter) and face.area[cell] {
        not is_spare(carved, inks, letter, opposite(cell))
      }
    }
  }
}

// On a new block that's the search's doing, and on a carved one it's the wood's.
proof fn leaves_room_on(
  guide: Guide,
  inks: [Ink],
  block_of: [Int],
  carved: [Wood],
  distance: Distance,
) {
  require is_one_block(guide, inks, block_of) and has_its_own_inks(guide, carved)
  require any count: Int { is_allowed(inks, carved, distance, block_of, count) }
  claim if is_sound(carved, inks, distance) { keeps_apart(guide, inks, distance) }

  if is_sound(carved, inks, distance) and guide.letter is some(letter) {
    prove every later in 0..inks.size {
      every earlier in 0..later {
        if guide.carries(later) and guide.carries(earlier) {
          are_apart(inks[later].area, inks[earlier].area, distance)
        }
      }
    } by {
      inks_are_apart(carved, inks, distance, letter, later, earlier)
    }
  }
}

// Each carved block prints some ink, and the guide that has that ink has its letter.
proof fn keeps_each_block(guides: [Guide], inks: [Ink], carved: [Wood], distance: Distance) {
  require carries_each_once(guides, inks)
  require every letter: Letter { guides.count(guide => guide.letter == letter) <= 1 }
  require not is_sound(carved, inks, distance)
    or every guide in guides { prints_from_wood(guide, carved) }
  claim if is_sound(carved, inks, distance) {
    every wood in carved { guides.count(guide => guide.letter == wood.letter) == 1 }
  }

  if is_sound(carved, inks, distance) {
    prove every wood in carved {
      if wood.prints(inks) {
        any guide in guides { guide.letter == wood.letter }
      }
    }
  }
}
