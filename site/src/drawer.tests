fn titled(number: Int) -> SavedStudy {
  SavedStudy { title: "{number}", distance: 3, order: "lightest_first", inks: [] }
}

test "a full drawer drops its oldest study, unless the new one is in it already" {
  full = List.filled_by(12, i => titled(i))
  (newest, titles) = each((12, "12 0 1 2 3 4 5 6 7 8 9 10"), (5, "5 0 1 2 3 4 6 7 8 9 10 11"))
  expect with_newest(full, titled(newest)).map(saved => saved.title).join(" ") == titles
}
