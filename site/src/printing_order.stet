// The orders that the blocks can be printed in.
import ./design { Ink }
import ./guide { Guide }
import ./separation_rules { inked_cells, is_in_order }

pub table Order  | label: Str {
  lightest_first | "Lightest first"
  darkest_first  | "Darkest first"
  smallest_first | "Smallest area first"
}

pub fn put_in_order(edit guides: List<Guide>, inks: [Ink], order: Order) {
  claim is_permutation(guides, old guides)
  claim is_in_order(guides, inks, order)

  // A tie goes by the list of inks, so that marking a block doesn't move it.
  guides.sort_by(guide => (rank(guide, inks, order), guide.faces[0].ink))
  prove every later in 0..guides.size {
    every earlier in 0..later {
      rank(guides[earlier], inks, order) <= rank(guides[later], inks, order)
    }
  }
}

// The lowest is printed first. A block counts as being as dark as its darkest ink.
fn rank(guide: Guide, inks: [Ink], order: Order) -> Int {
  claim if order == :smallest_first { result == inked_cells(guide) }

  brightness =
    guide.faces.map(face => inks[face.ink].tint().brightness()).min() else panic("a blank block")
  match order {
    :lightest_first => -brightness
    :darkest_first => brightness
    :smallest_first => guide.raised_cell_count()
  }
}
