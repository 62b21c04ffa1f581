import ./sketches { box, ink }

test "two inks make a third color just where they overlap" {
  inks = [ink("Yellow", "#ffff00", box(0, 0, 2, 1)), ink("Cyan", "#00ffff", box(1, 0, 2, 1))]
  first_cells = picture_of(inks)[..4].map(color => color.hex())
  expect first_cells == ["#faf400", "#00f400", "#00f4e4", "#faf4e4"]
}

expect ink("  ", "#000000", box(0, 0, 1, 1)).label() == "Unnamed ink"
