fn clashes_of(ink_count: Size, pairs: [(Int, Int)]) -> Clashes {
  List.filled_by(
    ink_count,
    a => List.filled_by(ink_count, b => pairs.has((a, b)) or pairs.has((b, a))),
  )
}

expect fewest_blocks(clashes_of(0, [])).block_count == 0
expect fewest_blocks(clashes_of(3, [])).block_of == [0, 0, 0]

test "a chain takes two blocks, where taking the first free one would take three" {
  grouping = fewest_blocks(clashes_of(4, [(0, 2), (2, 3), (3, 1)]))
  expect grouping == Grouping { block_of: [0, 1, 1, 0], block_count: 2 }
}

test "a ring of five takes three blocks, though no three inks all clash" {
  expect fewest_blocks(clashes_of(5, [(0, 1), (1, 2), (2, 3), (3, 4), (4, 0)])).block_count == 3
}

test "the search ends when free inks come before a knot of clashing ones" {
  free = each(0..12)
  clashes = List.filled_by(12, a => List.filled_by(12, b => a >= free and b >= free))
  expect fewest_blocks(clashes).block_count == 12 - free
}
