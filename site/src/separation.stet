// Turns a design into carving guides, in printing order. The claims of `separate` are the spec's
// rules.
import ./design { Ink, max_inks }
import ./grouping { Clashes, Grouping }
import ./guide { Guide, guide_for, is_reversed, print }
import ./spacing { Distance, are_apart }
import ./survey { Survey }
import ./wood { Letter, Wood, is_free, is_sound, spare_wood, wood_of }
import ./grid

pub table Order  | label: Str {
  lightest_first | "Lightest first"
  darkest_first  | "Darkest first"
  smallest_first | "Smallest area first"
}

// Whether this way of putting the free inks on new blocks keeps the distance. A carved ink stays
// where it is, so its number means nothing.
pub spec fn is_allowed(
  inks: [Ink],
  carved: [Wood],
  distance: Distance,
  block_of: [Int],
  block_count: Int,
) -> Bool {
  block_of.size == inks.size and every later in 0..inks.size {
    0 <= block_of[later] < block_count and every earlier in 0..later {
      if block_of[later] == block_of[earlier]
          and is_free(carved, later)
          and is_free(carved, earlier) {
        are_apart(inks[later].area, inks[earlier].area, distance)
      }
    }
  }
}

pub spec fn carries_each_once(guides: [Guide], inks: [Ink]) -> Bool {
  every ink in 0..inks.size {
    guides.count(guide => guide.carries(ink)) == if inks[ink].is_used() { 1 } else { 0 }
  }
}

pub spec fn is_in_order(guides: [Guide], inks: [Ink], order: Order) -> Bool {
  every later in 0..guides.size {
    every earlier in 0..later { may_precede(guides[earlier], guides[later], inks, order) }
  }
}

spec fn may_precede(first: Guide, second: Guide, inks: [Ink], order: Order) -> Bool {
  match order {
    :lightest_first => is_as_dark(second, first, inks)
    :darkest_first => is_as_dark(first, second, inks)
    :smallest_first => inked_cells(first) <= inked_cells(second)
  }
}

// One block has an ink that's at least as dark as all of the other's.
spec fn is_as_dark(one: Guide, other: Guide, inks: [Ink]) -> Bool {
  any darkest in one.faces {
    every face in other.faces {
      inks[darkest.ink].tint().brightness() <= inks[face.ink].tint().brightness()
    }
  }
}

spec fn inked_cells(guide: Guide) -> Int {
  guide.faces.sum(face => face.area.count(is_raised => is_raised))
}

pub fn separate(
  survey: Survey,
  distance: Distance,
  order: Order,
  carved: [Wood] = [],
) -> List<Guide> {
  // Every Study's records are sound, and so is having none.
  spec has_sound_records = is_sound(carved, survey.inks, distance)

  // Two inks share a block only if all their cells are at least the distance apart.
  claim if has_sound_records {
    every guide in result {
      every later in 0..survey.inks.size {
        every earlier in 0..later {
          if guide.carries(later) and guide.carries(earlier) {
            are_apart(survey.inks[later].area, survey.inks[earlier].area, distance)
          }
        }
      }
    }
  }

  // Printing every guide in order rebuilds the design cell for cell.
  claim print(result, survey.inks) == survey.inks

  // Every guide is reversed, including its alignment marks.
  claim every guide in result { is_reversed(guide, survey.inks) }

  // No ink is on two blocks, which would print it darker than it was painted.
  claim carries_each_once(result, survey.inks)

  // Nobody carves a block that could have been saved, or one with nothing on it.
  claim every guide in result { not guide.faces.is_empty() }
  claim every fewer in 0..result.count(guide => guide.letter is none) {
    every rival: List<Int> { not is_allowed(survey.inks, carved, distance, rival, fewer) }
  }

  // The blocks are in the order that was asked for, and all of a block's inks count toward that.
  claim is_in_order(result, survey.inks, order)

  fresh = grouping.fewest_blocks(among_free_inks(survey.clashes(distance), carved))
  var guides = guides_for(survey.inks, around_carved(fresh, carved), carved)
  put_in_order(edit guides, survey.inks, order)
  proof rebuilds(guides, survey.inks)
  guides
}

// A carved ink needs no room on a new block.
fn among_free_inks(clashes: Clashes, carved: [Wood]) -> Clashes {
  List.filled_by(clashes.size, one => {
    List.filled_by(
      clashes.size,
      other => clashes[one][other] and is_free(carved, one) and is_free(carved, other),
    )
  })
}

// The first blocks are kept for the letters, and the new ones come after those.
fn around_carved(fresh: Grouping, carved: [Wood]) -> Grouping {
  block_of = List.filled_by(fresh.block_of.size, ink => {
    if wood_of(carved, ink) is some(wood) {
      Int(wood.letter)
    } else {
      max_inks + fresh.block_of[ink]
    }
  })

  Grouping { block_of, block_count: max_inks + fresh.block_count }
}

fn guides_for(inks: [Ink], chosen: Grouping, carved: [Wood]) -> List<Guide> {
  proved require every block in chosen.block_of { 0 <= block < chosen.block_count }
  proved require chosen.block_of.size == inks.size
  claim carries_each_once(result, inks)

  var guides = List<Guide>()
  for block in 0..chosen.block_count {
    invariant every ink in 0..inks.size {
      is_done = inks[ink].is_used() and chosen.block_of[ink] < block
      guides.count(guide => guide.carries(ink)) == if is_done { 1 } else { 0 }
    }

    var guide = guide_for(inks, chosen.block_of, block)
    if guide.faces.is_empty() { continue }
    if Letter.of(block) is some(letter) {
      guide.letter = letter
      guide.spare = grid.mirrored(spare_wood(carved, inks, letter))
    }

    guides.push(guide)
  }

  guides
}

fn put_in_order(edit guides: List<Guide>, inks: [Ink], order: Order) {
  claim is_permutation(guides, old guides)
  claim is_in_order(guides, inks, order)

  // A tie goes by the list of inks, so that marking a block doesn't move it.
  guides.sort_by(guide => (rank(guide, inks, order), guide.faces[0].ink))
}

// The lowest is printed first. A block counts as being as dark as its darkest ink.
fn rank(guide: Guide, inks: [Ink], order: Order) -> Int {
  claim if order == :smallest_first { result == inked_cells(guide) }

  brightness =
    guide.faces.map(face => inks[face.ink].tint().brightness()).min() else panic("a blank block")
  match order {
    :lightest_first => -brightness
    :darkest_first => brightness
    :smallest_first => guide.raised_cells()
  }
}

proof fn rebuilds(guides: [Guide], inks: [Ink]) {
  require carries_each_once(guides, inks) and every guide in guides { is_reversed(guide, inks) }
  claim print(guides, inks) == inks

  // A used ink is on some guide, and an unused one is the same whether or not it's printed.
  prove every ink in 0..inks.size { print(guides, inks)[ink] == inks[ink] } by {
    prove guides.any(guide => guide.carries(ink)) == inks[ink].is_used()
    prove if not inks[ink].is_used() { inks[ink].wiped() == inks[ink] }
  }
}
