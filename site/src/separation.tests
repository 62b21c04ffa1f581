import ./grid { Column, Row }
import ./sketches { box, dots, ink }
import ./wood { Letter, is_free }

// Gray lies under both of the others, which have four cells between them.
fn three_inks() -> List<Ink> {
  [
    ink("Black", "#000000", box(0, 0, 2, 2)),
    ink("Gray", "#808080", box(0, 0, 9, 1)),
    ink("Cream", "#ffffee", box(6, 0, 2, 2)),
  ]
}

fn blocks(inks: [Ink], distance: Distance, order: Order = :lightest_first) -> List<List<Size>> {
  separate(Survey(inks), distance, order).map(guide => guide.faces.map(face => face.ink))
}

test "inks share a block up to the width of their gap, and not beyond it" {
  expect blocks(three_inks(), 4) == [[1], [0, 2]]
  expect blocks(three_inks(), 5) == [[2], [1], [0]]
}

test "the blocks can be printed in other orders" {
  expect blocks(three_inks(), 5, order: :darkest_first) == [[0], [1], [2]]
  expect blocks(three_inks(), 5, order: :smallest_first) == [[0], [2], [1]]
}

test "a shared block is as large as all its inks, and as dark as its darkest" {
  inks = [
    ink("Cream", "#ffffee", box(0, 0, 2, 2)),
    ink("Gray", "#808080", box(0, 0, 7, 1)),
    ink("Black", "#000000", box(6, 0, 2, 2)),
  ]
  expect blocks(inks, 4, order: :smallest_first) == [[1], [0, 2]]
  expect blocks(inks, 4, order: :lightest_first) == [[1], [0, 2]]
  expect blocks(inks, 4, order: :darkest_first) == [[0, 2], [1]]
}

test "an ink is as dark as it looks on the paper" {
  spot = dots([(0, 0)])
  inks = [
    ink("Blue", "#0000ff", spot),
    ink("Red", "#ff0000", spot),
    ink("Green", "#00ff00", spot),
    Ink { ..ink("Thin black", "#000000", spot), strength: 10 },
  ]
  expect blocks(inks, 1) == [[3], [2], [1], [0]]
}

test "an unused ink is on no block" {
  unused = ink("Unused", "#ff0000", dots([]))
  expect blocks([unused], 3).is_empty()
  expect blocks(three_inks() + [unused], 4) == [[1], [0, 2]]
}

type Patches = List<(Column, Row)> where it.size <= 12

test "any patches print back as they were painted" (
  patches: Patches,
  distance: Distance,
  order: Order,
) {
  inks = patches.map(((left, top)) => ink("Patch", "#3366cc", box(left, top, 3, 2)))
  expect print(separate(Survey(inks), distance, order), inks) == inks
}

fn as_carved(inks: [Ink], letter: Letter, chosen: [Size]) -> List<Wood> {
  chosen.map(position => Wood { letter, ink: position, area: inks[position].area })
}

// Each block's letter and inks.
fn blocks_around(
  carved: [Wood],
  inks: [Ink],
  order: Order = :lightest_first,
) -> List<(Letter?, List<Size>)> {
  separate(Survey(inks), 3, order, carved: carved)
    .map(guide => (guide.letter, guide.faces.map(face => face.ink)))
}

test "no ink joins a carved block, however far away it is" {
  inks = three_inks() + [ink("White", "#ffffff", dots([(47, 31)]))]
  expect blocks_around(as_carved(inks, 1, [0]), inks) == [(none, [2]), (none, [1, 3]), (1, [0])]
}

test "a carved block is placed by what it prints, and the rest of its wood is spare" {
  var inks = three_inks()
  carved = as_carved(inks, 0, [0, 2])
  expect blocks_around(carved, inks) == [(none, [1]), (0, [0, 2])]
  inks[0] = inks[0].wiped()
  expect blocks_around(carved, inks) == [(0, [2]), (none, [1])]
  expect separate(Survey(inks), 3, :lightest_first, carved: carved).map(guide => guide.spare)
    == [box(46, 0, 2, 2), dots([])]
}

// The inks are all alike, so that their blocks tie in each order.
test "marking blocks one by one changes no grouping or number" (
  patches: Patches,
  picks: List<u8>,
  distance: Distance,
  order: Order,
) {
  inks = patches.map(((left, top)) => ink("Patch", "#3366cc", box(left / 2, top / 2, left % 5, 2)))
  before = separate(Survey(inks), distance, order)
  var carved = List<Wood>()
  for letter, pick in picks[..min(picks.size, before.size)] {
    unmarked = before.filter(guide => is_free(carved, guide.faces[0].ink))
    faces = unmarked[Int(pick) % unmarked.size].faces
    carved.append(as_carved(inks, letter, faces.map(face => face.ink)))
    after = separate(Survey(inks), distance, order, carved: carved)
    expect after.map(guide => guide.faces) == before.map(guide => guide.faces)
    expect after.count(guide => guide.letter is not none) == letter + 1
  }
}
