import ./sketches { box, dots }

expect mirrored(dots([(0, 0), (10, 31)])) == dots([(47, 0), (37, 31)])
expect cells_in(box(1, 1, 2, 2)) == [49, 50, 97, 98]

test "a row doesn't run on into the next one" {
  area = dots([(0, 1), (47, 1)])
  expect covers(area, 0, 1) and covers(area, 47, 1)
  expect not covers(area, 48, 0) and not covers(area, -1, 2)
}
