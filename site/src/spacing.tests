import ./sketches { box, dots }

fn width_between(one: Area, other: Area) -> F64? {
  narrowest_gap(one, other).map(gap => gap.width())
}

test "a gap is the bare wood between the nearest edges" {
  expect width_between(box(0, 0, 3, 3), box(5, 1, 9, 9)) == 2.0
  expect width_between(dots([(0, 0)]), dots([(4, 5), (40, 0)])) == 5.0
}

test "areas that overlap, or touch at a corner, have no gap" {
  expect width_between(box(0, 0, 3, 3), box(2, 2, 3, 3)) == 0.0
  expect width_between(dots([(7, 7)]), dots([(8, 8)])) == 0.0
}

test "the end of one row is far from the start of the next" {
  expect width_between(dots([(47, 0)]), dots([(0, 1)])) == 46.0
}

test "a gap of exactly the distance is enough" {
  gap = narrowest_gap(dots([(0, 0)]), dots([(4, 5)]))
  expect leaves_room(gap, 5) and not leaves_room(gap, 6)
}

test "a gap of 2.83 cells is 2.8, and one of 4.47 is 4.4" {
  expect width_between(dots([(0, 0)]), dots([(3, 3)])) == 2.8
  expect width_between(dots([(0, 0)]), dots([(5, 3)])) == 4.4
}

expect narrowest_gap(dots([]), box(0, 0, 48, 32)) is none
