// The second half of a double click never works another control that has come under the pointer.
import test_tabs { BrowserTab, css, role, wait }
import ./bench { four_inks, mark, open_on_device, saved_study }
import ./samples

with test_tabs

const remove = role(:button, "Remove this ink")

// Presses twice on one spot of the screen, this far down the target.
fn press_twice(tab: BrowserTab, target: Str, down: F64, by_finger: Bool, across: F64 = 0.5) {
  size = tab.bounding_box(target)
  (x, y) = (size.width * across, size.height * down)
  tab.point_at(target, x, y)
  if not by_finger { return tab.double_click(target) }

  spot = tab.bounding_box(target)
  for _ in 0..2 {
    page = tab.bounding_box(css("body"))
    tab.finger_down(css("body"), spot.x + x - page.x, spot.y + y - page.y)
    tab.finger_up()
    wait(100ms)
  }
}

test "a double click or tap on \"Remove this ink\" removes one ink, and changes no other" {
  set_time_limit(120s)
  inks = samples.fuji().inks
  (width, height, by_finger) =
    each((1280, 800, false), (820, 1180, true), (844, 390, true), (390, 800, true))
  tab = open_on_device(inks, width, height, has_touch: by_finger)
  if not by_finger { mark(tab, 4) }
  tab.click("Paint")
  for down in [0.85, 0.6, 0.3] {
    press_twice(tab, remove, down, by_finger)
    expect tab.value("Strength") == "48" and saved_study(tab).design.inks == inks[1..]
    tab.click("Undo")
    expect saved_study(tab).design.inks == inks
    wait(1s)
  }
}

test "two clicks on it, a second apart, remove two" {
  set_time_limit(120s)
  inks = samples.fuji().inks
  tab = open_on_device(inks, each(390, 1280), 800, has_touch: false)
  tab.click(remove)
  wait(1s)
  tab.click(remove)
  expect saved_study(tab).design.inks == inks[2..]
}

test "a double tap on \"Pull a print\" doesn't stop it again" {
  set_time_limit(120s)
  tab = open_on_device(four_inks(), 390, 800, has_touch: true)
  tab.click("Print")
  press_twice(tab, role(:button, "Pull a print"), 0.5, true, across: 0.2)
  expect tab.is_visible("Stop")
}

test "a double tap on a block in the panel only shows its guide, though the page scrolls" {
  set_time_limit(120s)
  tab = open_on_device(four_inks(), 390, 800, has_touch: true)
  press_twice(tab, css(".blocks li:nth-child(2) button"), each(0.1, 0.9), true)
  expect tab.name_of(css("#guide")) == "Carving guide for block 2"
  expect tab.is_disabled("Undo") and tab.downloads().is_empty()
}

test "both halves count on a control that stays as it was" {
  set_time_limit(120s)
  tab = open_on_device(four_inks(), 390, 800, has_touch: true)
  for distance in ["4", "5", "6"] {
    tab.type("Distance", distance)
    wait(1s)
  }

  press_twice(tab, role(:button, "Undo"), 0.5, each(false, true))
  expect tab.value("Distance") == "4"
}
