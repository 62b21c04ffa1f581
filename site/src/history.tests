// What makes one step of Undo, and how many are kept. Each kind of edit is also undone where it's
// tested.
import test_tabs { wait }
import ./bench { drawn, four_inks, open_with }

with test_tabs

test "a run of changes to one field is one step to undo" {
  tab = open_with(four_inks())
  tab.type("Ink name", "Deep red")
  tab.type("Pigment", "#ff0000")
  tab.type("Strength", "80")
  tab.type("Strength", "50")
  expect drawn(tab, "#fa7a72") == "M144 48h8v8h-8zM144 56h8v8h-8z"
  tab.click("Undo")
  expect tab.value("Strength") == "100" and tab.value("Ink name") == "Deep red"
  tab.click("Undo")
  tab.click("Undo")
  expect tab.value("Ink name") == "Black" and tab.is_disabled("Undo")
}

test "Undo brings back a color that was chosen earlier" {
  tab = open_with(four_inks())
  tab.type("Pigment", "#aa3311")
  tab.click("Print")
  wait(10m)
  tab.click("Paint")
  tab.type("Pigment", "#0000ff")
  tab.click("Undo")
  expect tab.value("Pigment") == "#aa3311"
}

test "in every field, a run of changes is one step, and a second's pause ends it" {
  set_time_limit(120s)
  (field, values) = each(
    ("Pigment", ["#111111", "#222222", "#333333", "#444444"]),
    ("Ink name", ["S", "Su", "Sum", "Sumi"]),
    ("Strength", ["10", "20", "30", "40"]),
    ("Distance", ["4", "5", "6", "7"]),
    ("Title", ["F", "Fu", "Fuj", "Fuji"]),
  )
  tab = open_with(four_inks()[..1])
  if field == "Title" { tab.click("Studies") }
  for i, value in values {
    wait(if i == 3 { 1s } else { 900ms })
    tab.type(field, value)
  }

  if field == "Title" { tab.click("Close") }
  tab.click("Undo")
  if field == "Title" { tab.click("Studies") }
  expect tab.value(field) == values[2]

  if field == "Title" { tab.click("Close") }
  tab.click("Undo")
  expect tab.is_disabled("Undo")
}

test "Undo goes back 200 steps" {
  set_time_limit(120s)
  tab = open_with(four_inks()[..1])
  for step in 0..101 {
    tab.type("Distance", "{step % 2 + 1}")
    tab.type("Strength", "{if step == 0 { 5 } else { 50 + step % 2 }}")
  }

  for _ in 0..200 { tab.click("Undo") }
  expect tab.is_disabled("Undo") and tab.value("Distance") == "1" and tab.value("Strength") == "5"
}
