fn titled(number: Int) -> SavedStudy {
  SavedStudy { title: "{number}", distance: 3, order: "lightest_first", inks: [] }
}

test "a full drawer drops its oldest study, unless one of the two that trade is in it already" {
  full = List.filled_by(12, i => titled(i))
  (replaced, opened, titles) = each(
    (12, 13, "12 0 1 2 3 4 5 6 7 8 9 10"),
    (5, 13, "5 0 1 2 3 4 6 7 8 9 10 11"),
    (12, 5, "12 0 1 2 3 4 6 7 8 9 10 11"),
    // Earlier versions of the page left the open study in the drawer.
    (5, 11, "5 0 1 2 3 4 6 7 8 9 10"),
  )
  expect traded(full, titled(replaced), titled(opened)).map(saved => saved.title).join(" ")
    == titles
}
