// The guides for the blocks that are still to be carved, which take the free inks.
import ./grid
import ./grouping { Clashes, fewest_blocks }
import ./guide { Guide, guide_for, is_reversed, lists_used_inks }
import ./separation_rules { has_its_own_inks, is_allowed, keeps_apart }
import ./spacing { Distance }
import ./survey { Survey }
import ./wood { Wood, is_free }

pub fn new_guides(survey: Survey, carved: [Wood], distance: Distance) -> List<Guide> {
  // Each free ink that's used is on one of them, and there are no more than there have to be.
  claim every ink in 0..survey.inks.size {
    needs_block = survey.inks[ink].is_used() and is_free(carved, ink)
    result.count(guide => guide.carries(ink)) == if needs_block { 1 } else { 0 }
  }

  claim every fewer in 0..result.size {
    every rival: List<Int> { not is_allowed(survey.inks, carved, distance, rival, fewer) }
  }

  claim every guide in result {
    is_reversed(guide, survey.inks) and lists_used_inks(guide, survey.inks)
  }

  claim every guide in result { guide.letter is none and guide.spare == grid.empty_area() }
  claim every guide in result {
    not guide.faces.is_empty() and has_its_own_inks(guide, carved)
  }

  claim every guide in result { keeps_apart(guide, survey.inks, distance) }

  inks = survey.inks
  chosen = fewest_blocks(among_free_inks(survey.clashes(distance), carved))
  var guides = List<Guide>()
  for block in 0..chosen.block_count {
    invariant guides.size <= block
    invariant every ink in 0..inks.size {
      is_done = inks[ink].is_used() and is_free(carved, ink) and chosen.block_of[ink] < block
      guides.count(guide => guide.carries(ink)) == if is_done { 1 } else { 0 }
    }

    is_on_block =
      List.filled_by(inks.size, ink => is_free(carved, ink) and chosen.block_of[ink] == block)
    guide = guide_for(inks, is_on_block)
    if not guide.faces.is_empty() { guides.push(guide) }
  }

  guides
}

// A carved ink needs no room on a new block.
fn among_free_inks(clashes: Clashes, carved: [Wood]) -> Clashes {
  List.filled_by(clashes.size, one => {
    List.filled_by(
      clashes.size,
      other => clashes[one][other] and is_free(carved, one) and is_free(carved, other),
    )
  })
}
