// Merging one ink into another, on the page.
import test_tabs { BrowserTab, becomes_true, css, open_tab, role }
import ./bench {
  add_ink, blocks, choice, choose, code_on_screen, download, drawn, four_inks, merge, open_with,
  picture_on_screen, saved_study, twelve_on_one_cell, wait_out_double_click,
}
import ./design { Ink, picture_of }
import ./grid { size_of }
import ./samples
import ./sketches { box, ink }
import ./study { Study }
import ./tracing { drawings_in }

with test_tabs

fn names(tab: BrowserTab) -> List<Text> { tab.texts(css(".inks .name")) }

fn cells_of(tab: BrowserTab, name: Str) -> Size {
  [found] = saved_study(tab).design.inks.filter(ink => ink.name == name) else panic("not one ink")
  size_of(found.area)
}

test "the list has the other inks in order, each with its swatch" {
  set_time_limit(120s)
  tab = open_with(four_inks())
  tab.click("Paint with Cyan")
  tab.click("Merge into…")
  expect tab.texts(role(:menuitem)) == ["Black", "Yellow", "Gray"]
  for i, position in [0, 2, 3] {
    expect tab.attribute(css("[role=menuitem]:nth-of-type({i + 1}) .swatch"), "style")
      == tab.attribute(css(".inks button:nth-child({position + 1}) .swatch"), "style")
  }
}

test "a merge can save a block, is one step to undo, and is saved" {
  set_time_limit(120s)
  tab = open_tab("/")
  choose(tab, "Carp and lotus")
  wait_out_double_click()
  (before, code) = (saved_study(tab), code_on_screen(tab))
  merge(tab, "Ripple blue", "Shadow indigo")
  after = saved_study(tab)
  expect tab.is_visible("10 inks on 5 blocks") and code_on_screen(tab) != code
  expect tab.value("Ink name") == "Shadow indigo" and tab.value("Strength") == "45"
  expect cells_of(tab, "Shadow indigo") == 127

  tab.click("Undo")
  expect tab.is_visible("11 inks on 6 blocks") and code_on_screen(tab) == code
  expect saved_study(tab) == before
  tab.click("Redo")
  tab.reload()
  expect tab.is_visible("10 inks on 5 blocks") and saved_study(tab) == after
  expect picture_on_screen(tab, ".easel") == picture_of(after.design.inks).map(color => color.hex())
}

test "a merge can also save nothing, or cost a block" {
  set_time_limit(120s)
  tab = open_tab("/")
  merge(tab, "Reed green", "Pine green")
  expect cells_of(tab, "Pine green") == 123 and tab.is_visible("9 inks on 5 blocks")
  tab.click("Undo")
  merge(tab, "Ripple blue", "Vermilion")
  expect cells_of(tab, "Vermilion") == 125 and tab.is_visible("9 inks on 6 blocks")
}

test "a cell that had both inks gets one coat, and the guide follows" {
  set_time_limit(120s)
  red = ink("Red", "#ff0000", box(0, 0, 3, 1))
  tab = open_with([
    ink("Blue", "#0000ff", box(2, 0, 3, 1)),
    ink("Green", "#00ff00", box(47, 31, 1, 1)),
    Ink { ..red, strength: 50 },
  ])
  expect tab.is_visible("3 inks on 2 blocks")
  merge(tab, "Blue", "Red")
  expect names(tab) == ["Green", "Red"] and tab.value("Ink name") == "Red"
  expect blocks(tab) == ["Block 1 Green Red"] and drawn(tab, "#fa7a72") == "M32 32h40v8h-40z"

  tab.click("Carve")
  faces = drawings_in(download(tab, "Download this guide").text())[0].faces()
  expect faces.map(face => face.area) == [box(0, 31, 1, 1), box(43, 0, 5, 1)]
}

test "an unused ink can be on either side" {
  set_time_limit(120s)
  tab = open_tab("/")
  add_ink(tab, "Malachite")
  merge(tab, "Malachite", "Indigo")
  expect saved_study(tab) == Study(samples.fuji()) and code_on_screen(tab) == "MH6JTX32"

  add_ink(tab, "Malachite")
  merge(tab, "Sumi black", "Malachite")
  inks = samples.fuji().inks
  malachite = Ink { ..ink("Malachite", "#2f9d78", inks[9].area), strength: 70 }
  expect saved_study(tab).design.inks == inks[..9] + [malachite]
  expect cells_of(tab, "Malachite") == 32 and tab.is_visible("10 inks on 5 blocks")
}

test "twelve inks of one name are merged one at a time, down to the last" {
  set_time_limit(120s)
  tab = open_with(twelve_on_one_cell("Red"))
  tab.click("Merge into…")
  expect tab.count(role(:menuitem)) == 11 and not tab.is_visible("Add ink")
  tab.click(choice(11))
  expect tab.is_visible("11 inks on 11 blocks") and tab.is_visible("Add ink")
  expect tab.attribute(css(".inks button:last-child"), "aria-pressed") == "true"
  expect tab.value("Pigment") == "#ff00b0"

  for _ in 0..10 {
    wait_out_double_click()
    tab.click("Merge into…")
    tab.click(choice(1))
  }

  expect saved_study(tab).design.inks == [ink("Red", "#ff00a0", box(0, 0, 1, 1))]
  expect tab.value("Pigment") == "#ff00a0" and tab.is_disabled("Merge into…")
}

test "closing the list without choosing changes nothing" {
  tab = open_tab("/")
  tab.focus("Merge into…")
  tab.press("enter")
  tab.press("down")
  expect tab.is_focused(role(:menuitem, "Indigo"))
  tab.press(each("escape", "tab"))
  expect tab.count(role(:menuitem)) == 0 and tab.value("Ink name") == "Dawn yellow"
  expect code_on_screen(tab) == "MH6JTX32" and names(tab).size == 10 and tab.is_disabled("Undo")
}

test "the keys merge once, however long Enter is held, and can then undo it" {
  set_time_limit(120s)
  tab = open_with(four_inks()[..each(2, 4)])
  before = names(tab)
  tab.focus("Merge into…")
  tab.press("enter")
  tab.press("end")
  tab.key_down("enter")
  for _ in 0..6 { tab.key_repeat("enter") }
  tab.key_up("enter")
  expect names(tab) == before[1..] and tab.value("Ink name") == before.last()
  expect before.size == 2 or tab.is_focused("Merge into…")
  tab.press("control+z")
  expect names(tab) == before
}

test "a list that's open follows a merge in another tab" {
  set_time_limit(120s)
  tab = open_with(four_inks())
  other = open_tab("/")
  tab.click("Merge into…")
  merge(other, "Cyan", "Gray")
  expect tab.texts(role(:menuitem)) == ["Yellow", "Gray"]
  tab.click(role(:menuitem, "Yellow"))
  expect becomes_true(5s, () => names(other) == ["Yellow", "Gray"])
  expect cells_of(tab, "Yellow") == 14 and cells_of(tab, "Gray") == 14
}
