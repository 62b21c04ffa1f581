// Turns a design into carving guides. The carved blocks are kept as they are, the other inks go on
// as few new blocks as the distance allows, and then all the blocks are put in printing order.
//
// The claims of `separate` are the spec's rules, in terms that separation_rules.stet defines.
import ./carved_blocks { carved_guides, keeps_each_block, leaves_room_on, suits_the_wood }
import ./design { Ink }
import ./guide { Guide, is_reversed, lists_used_inks, print }
import ./new_blocks { new_guides }
import ./printing_order { Order, put_in_order }
import ./separation_rules {
  carries_each_once, has_its_own_inks, is_allowed, is_in_order, keeps_apart, prints_from_wood,
  shows_its_spare_wood, spares_no_face,
}
import ./spacing { Distance }
import ./survey { Survey }
import ./wood { Wood, is_sound }

pub fn separate(
  survey: Survey,
  distance: Distance,
  order: Order,
  carved: [Wood] = [],
) -> List<Guide> {
  // Every Study's records are sound, and so is having none.
  spec has_sound_records = is_sound(carved, survey.inks, distance)

  // Two inks share a block only if all their cells are at least the distance apart.
  claim if has_sound_records {
    every guide in result { keeps_apart(guide, survey.inks, distance) }
  }

  // Printing every guide in order rebuilds the design cell for cell.
  claim print(result, survey.inks) == survey.inks

  // Every guide is reversed, including its alignment marks.
  claim every guide in result { is_reversed(guide, survey.inks) }

  // A guide has one face for each of its inks, in the order of their list.
  claim every guide in result { lists_used_inks(guide, survey.inks) }

  // No ink is on two blocks, which would print it darker than it was painted.
  claim carries_each_once(result, survey.inks)

  // Nobody carves a block that could have been saved, or one with nothing on it.
  claim every guide in result { not guide.faces.is_empty() }
  claim every fewer in 0..result.count(guide => guide.letter is none) {
    every rival: List<Int> { not is_allowed(survey.inks, carved, distance, rival, fewer) }
  }

  // Each carved block is in the plan once, with its letter. Its inks stay, and no other joins them.
  claim if has_sound_records {
    every wood in carved { result.count(guide => guide.letter == wood.letter) == 1 }
  }

  claim every guide in result { has_its_own_inks(guide, carved) }

  // Nobody is asked to put wood back, or to cut away wood that prints.
  claim if has_sound_records {
    every guide in result { prints_from_wood(guide, carved) }
  }

  claim every guide in result { shows_its_spare_wood(guide, survey.inks, carved) }
  claim if has_sound_records {
    every guide in result { spares_no_face(guide) }
  }

  // The blocks are in the order that was asked for, and all of a block's inks count toward that.
  claim is_in_order(result, survey.inks, order)

  var guides = carved_guides(survey.inks, carved) + new_guides(survey, carved, distance)
  put_in_order(edit guides, survey.inks, order)

  // The rest is proof.
  proof rebuilds(guides, survey.inks)

  prove every guide in guides {
    if has_sound_records {
      keeps_apart(guide, survey.inks, distance)
        and prints_from_wood(guide, carved)
        and spares_no_face(guide)
    }
  } by {
    suits_the_wood(guide, survey.inks, carved, distance)
    leaves_room_on(guide, survey.inks, carved, distance)
  }

  proof keeps_each_block(guides, survey.inks, carved, distance)
  guides
}

proof fn rebuilds(guides: [Guide], inks: [Ink]) {
  require carries_each_once(guides, inks) and every guide in guides { is_reversed(guide, inks) }
  claim print(guides, inks) == inks

  // A used ink is on some guide, and an unused one is the same whether or not it's printed.
  prove every ink in 0..inks.size { print(guides, inks)[ink] == inks[ink] } by {
    prove guides.any(guide => guide.carries(ink)) == inks[ink].is_used()
    prove if not inks[ink].is_used() { inks[ink].wiped() == inks[ink] }
  }
}
