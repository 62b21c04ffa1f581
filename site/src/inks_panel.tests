import test_tabs { css, role, wait }
import ./bench { add_ink, drawn, four_inks, open_with, paint }

with test_tabs

test "each ink says which block it's on" {
  tab = open_with(four_inks())
  expect tab.texts(css(".inks button"))
    == ["Black Block 3", "Cyan Block 3", "Yellow Block 1", "Gray Block 2"]
}

// It doesn't wait, as `add_ink` would, since only the spot that was clicked is covered.
test "a new ink is ready to paint with" {
  tab = open_with(four_inks())
  tab.click("Add ink")
  tab.click(role(:menuitem, "Indigo"))
  paint(tab, (47, 31), (47, 31))
  expect drawn(tab, "#667f9e") == "M408 280h8v8h-8z"
}

test "inks of one pigment are numbered, and there's room for twelve" {
  tab = open_with(four_inks())
  for _ in 0..8 { add_ink(tab, "Ochre") }

  expect tab.texts(css(".inks button")).last() == "Ochre 8 unused"
  expect tab.is_visible("A study can have 12.") and not tab.is_visible("Add ink")
}

test "a run of changes to one field is one step to undo" {
  tab = open_with(four_inks())
  tab.type("Ink name", "Deep red")
  tab.type("Pigment", "#ff0000")
  tab.type("Strength", "80")
  tab.type("Strength", "50")
  expect drawn(tab, "#fa7a72") == "M144 48h8v8h-8zM144 56h8v8h-8z"
  tab.click("Undo")
  expect tab.value("Strength") == "100" and tab.value("Ink name") == "Deep red"
  tab.click("Undo")
  tab.click("Undo")
  expect tab.value("Ink name") == "Black" and tab.is_disabled("Undo")
}

test "Undo brings back a color that was chosen earlier" {
  tab = open_with(four_inks())
  tab.type("Pigment", "#aa3311")
  tab.click("Print")
  wait(10m)
  tab.click("Paint")
  tab.type("Pigment", "#0000ff")
  tab.click("Undo")
  expect tab.value("Pigment") == "#aa3311"
}

test "in every field, a run of changes is one step, and a second's pause ends it" {
  set_time_limit(120s)
  (field, values) = each(
    ("Pigment", ["#111111", "#222222", "#333333", "#444444"]),
    ("Ink name", ["S", "Su", "Sum", "Sumi"]),
    ("Strength", ["10", "20", "30", "40"]),
    ("Distance", ["4", "5", "6", "7"]),
    ("Title", ["F", "Fu", "Fuj", "Fuji"]),
  )
  tab = open_with(four_inks()[..1])
  if field == "Title" { tab.click("Studies") }
  for i, value in values {
    wait(if i == 3 { 1s } else { 900ms })
    tab.type(field, value)
  }

  if field == "Title" { tab.click("Close") }
  tab.click("Undo")
  if field == "Title" { tab.click("Studies") }
  expect tab.value(field) == values[2]

  if field == "Title" { tab.click("Close") }
  tab.click("Undo")
  expect tab.is_disabled("Undo")
}

test "inks are removed one at a time, but never the last" {
  tab = open_with(four_inks()[..3])
  tab.click("Paint with Yellow")
  tab.click("Remove this ink")
  expect tab.texts(css(".inks .name")) == ["Black", "Cyan"] and tab.value("Ink name") == "Cyan"
  tab.click("Remove this ink")
  expect tab.is_disabled("Remove this ink")
  tab.click("Undo")
  expect drawn(tab, "#00f4e4") == "M64 48h48v8h-48zM64 56h48v8h-48z"
}
