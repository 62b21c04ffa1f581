// A plan is a whole set of guides, with a code that tells it from any other set.
import json
import sha256
import ./block_names
import ./design { Ink }
import ./grid { Area }
import ./guide { Guide, is_reversed }

// It leaves out 0, 1, and each letter that could be taken for a digit or another letter.
const symbols = "23456789ACEFHJKMNPRTVWXY"

pub type Code = Text where it.size == 8 and it.bytes.all(symbol => symbols.bytes.has(symbol))

// Only this file can make one, so a guide can't be drawn with another set's code.
pub type Plan { pub readonly guides: List<Guide>, pub readonly code: Code }

// A blank sheet has no plan.
pub fn plan_of(guides: [Guide]) -> Plan? {
  claim (result is none) == guides.is_empty()
  claim if result is some(plan) { plan.guides == guides }

  if guides.is_empty() { return none }
  Plan { guides, code: code_of(description(guides)) }
}

// Says which guide of which set this is.
pub fn Plan.heading(self, block: Size) -> Text {
  require block < @guides.size

  "{block_names.heading_in_set(block, @guides.size, @guides[block].letter)} · Plan {@code}"
}

fn code_of(described: Str) -> Code {
  digest = sha256.sha256(described.bytes)
  var code = ""
  for at in 0..digest.size by 4 {
    word = digest.be32(at) else panic("a digest is whole words")
    code.push(symbols[Int(word) % symbols.size])
  }

  code
}

// All that a code is made from. Codes are kept on paper, so this must never change.
fn description(guides: [Guide]) -> Text { json.encode(guides.map(carving)) }

// It's sorted because a block's faces are in the order of the list of inks, which isn't carved.
fn carving(guide: Guide) -> List<List<u8>> { areas(guide).map(as_bits).sorted() }

fn areas(guide: Guide) -> List<Area> { guide.faces.map(face => face.area) }

fn as_bits(area: [Bool]) -> List<u8> {
  area.map(is_raised => if is_raised { u8(1) } else { u8(0) })
}

// Block for block, they have the same separate areas, whichever inks those are for.
spec fn is_same_carving(one: [Guide], other: [Guide]) -> Bool {
  one.size == other.size and every block in 0..one.size {
    is_permutation(
      one[block].faces.map(face => face.area),
      other[block].faces.map(face => face.area),
    )
  }
}

// Only the hash, then, can give two carvings one code, and nothing can give one carving two.
pub proof fn describes_just_the_carving(one: [Guide], other: [Guide]) {
  claim if (description(one), description(other)) returns both {
    (both.0 == both.1) == is_same_carving(one, other)
  }

  prove every block in 0..min(one.size, other.size) {
    (carving(one[block]) == carving(other[block]))
      == is_permutation(areas(one[block]), areas(other[block]))
  } by {
    sorts_alike(areas(one[block]), areas(other[block]))
  }

  prove (one.map(carving) == other.map(carving)) == is_same_carving(one, other)

  writes_apart(one.map(carving), other.map(carving))
}

proof fn writes_apart(one: List<List<List<u8>>>, other: List<List<List<u8>>>) {
  claim every text: List<u8> {
    if json.spells(text, one) and json.spells(text, other) { one == other }
  }
}

proof fn sorts_alike(one: [Area], other: [Area]) {
  spec (ours, theirs) = (one.map(as_bits), other.map(as_bits))
  claim (ours.sorted() == theirs.sorted()) == is_permutation(one, other)

  if is_permutation(one, other) {
    permutation_sorted(ours.sorted(), theirs.sorted(), (a, b) => a < b)
  }

  if ours.sorted() == theirs.sorted() {
    prove every area: Area { one.count_of(area) == other.count_of(area) } by {
      // No two areas have the same bits, so each list has an area as often as it has its bits.
      counts_alike(one, area)
      counts_alike(other, area)
    }
  }
}

proof fn counts_alike(all: [Area], area: Area) {
  claim all.map(as_bits).count_of(as_bits(area)) == all.count_of(area)

  if all.size > 0 { counts_alike(all[..all.size - 1], area) }
}

// A guide that strays in from a plan with the same description does no harm. It has a face for each
// ink of the block that it replaces, which prints where that ink was painted, and has no others.
pub proof fn may_stand_in(ours: [Guide], theirs: [Guide], block: Size, inks: [Ink]) {
  require block < ours.size and is_reversed(ours[block], inks)
  claim if (description(ours), description(theirs)) returns both {
    if both.0 == both.1 {
      theirs.size == ours.size
        and theirs[block].faces.size == ours[block].faces.size
        and every face in ours[block].faces {
          any stray in theirs[block].faces { grid.is_mirror_image(stray.area, inks[face.ink].area) }
        }
    }
  }

  describes_just_the_carving(ours, theirs)
}
