// What the claims of `separate` mean. None of this runs, and it's kept apart from the code that it
// judges, so that one slip can't change both.
import ./design { Ink }
import ./grid { Cell, opposite }
import ./guide { Guide }
import ./printing_order { Order }
import ./spacing { Distance, are_apart }
import ./wood { Wood, is_free, is_spare }

pub spec fn keeps_apart(guide: Guide, inks: [Ink], distance: Distance) -> Bool {
  every later in 0..inks.size {
    every earlier in 0..later {
      if guide.carries(later) and guide.carries(earlier) {
        are_apart(inks[later].area, inks[earlier].area, distance)
      }
    }
  }
}

pub spec fn carries_each_once(guides: [Guide], inks: [Ink]) -> Bool {
  every ink in 0..inks.size {
    guides.count(guide => guide.carries(ink)) == if inks[ink].is_used() { 1 } else { 0 }
  }
}

// Whether this way of putting the free inks on new blocks keeps the distance. A carved ink stays
// where it is, so its number means nothing.
pub spec fn is_allowed(
  inks: [Ink],
  carved: [Wood],
  distance: Distance,
  block_of: [Int],
  block_count: Int,
) -> Bool {
  block_of.size == inks.size and every later in 0..inks.size {
    0 <= block_of[later] < block_count and every earlier in 0..later {
      if block_of[later] == block_of[earlier]
          and is_free(carved, later)
          and is_free(carved, earlier) {
        are_apart(inks[later].area, inks[earlier].area, distance)
      }
    }
  }
}

// A carved block's inks have wood with its letter, and a new block's have none.
pub spec fn has_its_own_inks(guide: Guide, carved: [Wood]) -> Bool {
  every face in guide.faces {
    if guide.letter is some(letter) {
      any wood in carved { wood.letter == letter and wood.ink == face.ink }
    } else {
      every wood in carved { wood.ink != face.ink }
    }
  }
}

// Each of a carved block's inks is printed only where that block has wood for that ink.
pub spec fn prints_from_wood(guide: Guide, carved: [Wood]) -> Bool {
  every face in guide.faces {
    every wood in carved {
      if wood.ink == face.ink {
        guide.letter == wood.letter
          and every cell: Cell { wood.area[cell] or not face.area[opposite(cell)] }
      }
    }
  }
}

// It has all of its block's spare wood, reversed, and no other.
pub spec fn shows_its_spare_wood(guide: Guide, inks: [Ink], carved: [Wood]) -> Bool {
  every cell: Cell {
    guide.spare[opposite(cell)]
      == (guide.letter is some(letter) and is_spare(carved, inks, letter, cell))
  }
}

pub spec fn spares_no_face(guide: Guide) -> Bool {
  every face in guide.faces {
    every cell: Cell { not (face.area[cell] and guide.spare[cell]) }
  }
}

pub spec fn is_in_order(guides: [Guide], inks: [Ink], order: Order) -> Bool {
  every later in 0..guides.size {
    every earlier in 0..later { may_precede(guides[earlier], guides[later], inks, order) }
  }
}

spec fn may_precede(first: Guide, second: Guide, inks: [Ink], order: Order) -> Bool {
  match order {
    :lightest_first => is_as_dark(second, first, inks)
    :darkest_first => is_as_dark(first, second, inks)
    :smallest_first => inked_cells(first) <= inked_cells(second)
  }
}

// One block has an ink that's at least as dark as all of the other's.
spec fn is_as_dark(one: Guide, other: Guide, inks: [Ink]) -> Bool {
  any darkest in one.faces {
    every face in other.faces {
      inks[darkest.ink].tint().brightness() <= inks[face.ink].tint().brightness()
    }
  }
}

pub spec fn inked_cells(guide: Guide) -> Int {
  guide.faces.sum(face => face.area.count(is_raised => is_raised))
}
