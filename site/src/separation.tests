import ./grid { Column, Row }
import ./sketches { box, dots, ink }

// Gray lies under both of the others, which have four cells between them.
fn three_inks() -> List<Ink> {
  [
    ink("Black", "#000000", box(0, 0, 2, 2)),
    ink("Gray", "#808080", box(0, 0, 9, 1)),
    ink("Cream", "#ffffee", box(6, 0, 2, 2)),
  ]
}

fn blocks(inks: [Ink], distance: Distance, order: Order = :lightest_first) -> List<List<Size>> {
  separate(Survey(inks), distance, order).map(guide => guide.faces.map(face => face.ink))
}

test "inks share a block up to the width of their gap, and not beyond it" {
  expect blocks(three_inks(), 4) == [[1], [0, 2]]
  expect blocks(three_inks(), 5) == [[2], [1], [0]]
}

test "the blocks can be printed in other orders" {
  expect blocks(three_inks(), 5, order: :darkest_first) == [[0], [1], [2]]
  expect blocks(three_inks(), 5, order: :smallest_first) == [[0], [2], [1]]
}

test "a shared block is as large as all its inks, and as dark as its darkest" {
  inks = [
    ink("Cream", "#ffffee", box(0, 0, 2, 2)),
    ink("Gray", "#808080", box(0, 0, 7, 1)),
    ink("Black", "#000000", box(6, 0, 2, 2)),
  ]
  expect blocks(inks, 4, order: :smallest_first) == [[1], [0, 2]]
  expect blocks(inks, 4, order: :lightest_first) == [[1], [0, 2]]
  expect blocks(inks, 4, order: :darkest_first) == [[0, 2], [1]]
}

test "an ink is as dark as it looks on the paper" {
  spot = dots([(0, 0)])
  inks = [
    ink("Blue", "#0000ff", spot),
    ink("Red", "#ff0000", spot),
    ink("Green", "#00ff00", spot),
    Ink { ..ink("Thin black", "#000000", spot), strength: 10 },
  ]
  expect blocks(inks, 1) == [[3], [2], [1], [0]]
}

test "an unused ink is on no block" {
  unused = ink("Unused", "#ff0000", dots([]))
  expect blocks([unused], 3).is_empty()
  expect blocks(three_inks() + [unused], 4) == [[1], [0, 2]]
}

type Patches = List<(Column, Row)> where it.size <= 12

test "any patches print back as they were painted" (
  patches: Patches,
  distance: Distance,
  order: Order,
) {
  inks = patches.map(((left, top)) => ink("Patch", "#3366cc", box(left, top, 3, 2)))
  expect print(separate(Survey(inks), distance, order), inks) == inks
}
