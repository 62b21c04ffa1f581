import test_tabs { css, role }
import ./bench { add_ink, drawn, four_inks, open_with, paint }

with test_tabs

test "each ink says which block it's on" {
  tab = open_with(four_inks())
  expect tab.texts(css(".inks button"))
    == ["Black Block 3", "Cyan Block 3", "Yellow Block 1", "Gray Block 2"]
}

// It doesn't wait, as `add_ink` would, since only the spot that was clicked is covered.
test "a new ink is ready to paint with" {
  tab = open_with(four_inks())
  tab.click("Add ink")
  tab.click(role(:menuitem, "Indigo"))
  paint(tab, (47, 31), (47, 31))
  expect drawn(tab, "#667f9e") == "M408 280h8v8h-8z"
}

test "inks of one pigment are numbered, and there's room for twelve" {
  tab = open_with(four_inks())
  for _ in 0..8 { add_ink(tab, "Ochre") }

  expect tab.texts(css(".inks button")).last() == "Ochre 8 unused"
  expect tab.is_visible("A study can have 12.") and not tab.is_visible("Add ink")
}

test "inks are removed one at a time, but never the last" {
  tab = open_with(four_inks()[..3])
  tab.click("Paint with Yellow")
  tab.click("Remove this ink")
  expect tab.texts(css(".inks .name")) == ["Black", "Cyan"] and tab.value("Ink name") == "Cyan"
  tab.click("Remove this ink")
  expect tab.is_disabled("Remove this ink")
  tab.click("Undo")
  expect drawn(tab, "#00f4e4") == "M64 48h48v8h-48zM64 56h48v8h-48z"
}
