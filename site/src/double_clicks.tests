// The second half of a double click never works another control that has come under the pointer.
import test_tabs { BrowserTab, css, role, wait }
import ./bench {
  blocks, choice, choose, four_inks, mark, open_on_device, open_with, red_and_blue, saved_study,
  twelve_on_one_cell,
}
import ./samples

with test_tabs

const remove = role(:button, "Remove this ink")

// Presses twice on one spot of the screen, this far down the target.
fn press_twice(
  tab: BrowserTab,
  target: Str,
  down: F64,
  by_finger: Bool,
  across: F64 = 0.5,
  between_taps: Duration = 100ms,
) {
  size = tab.bounding_box(target)
  (x, y) = (size.width * across, size.height * down)
  tab.point_at(target, x, y)
  if not by_finger { return tab.double_click(target) }

  spot = tab.bounding_box(target)
  for _ in 0..2 {
    page = tab.bounding_box(css("body"))
    tab.finger_down(css("body"), spot.x + x - page.x, spot.y + y - page.y)
    tab.finger_up()
    wait(between_taps)
  }
}

test "a double click or tap on \"Remove this ink\" removes one ink, and changes no other" {
  set_time_limit(120s)
  inks = samples.fuji().inks
  (width, height, by_finger) =
    each((1280, 800, false), (820, 1180, true), (844, 390, true), (390, 800, true))
  tab = open_on_device(inks, width, height, has_touch: by_finger)
  if not by_finger { mark(tab, 4) }
  tab.click("Paint")
  for down in [0.85, 0.6, 0.3] {
    press_twice(tab, remove, down, by_finger)
    expect tab.value("Strength") == "48" and saved_study(tab).design.inks == inks[1..]
    tab.click("Undo")
    expect saved_study(tab).design.inks == inks
    wait(1s)
  }
}

test "two clicks on it, a second apart, remove two" {
  set_time_limit(120s)
  inks = samples.fuji().inks
  tab = open_on_device(inks, each(390, 1280), 800, has_touch: false)
  tab.click(remove)
  wait(1s)
  tab.click(remove)
  expect saved_study(tab).design.inks == inks[2..]
}

test "a double click on it removes just the last ink, though another is then in hand" {
  tab = open_with(four_inks()[..3])
  tab.click("Paint with Yellow")
  tab.double_click(remove)
  expect tab.texts(css(".inks .name")) == ["Black", "Cyan"] and tab.value("Ink name") == "Cyan"
  tab.click(remove)
  expect tab.is_disabled(remove)
}

// The list opens over the other inks, the fields or the sheet, depending on the room.
test "a double click or a double tap merges once, and touches nothing behind the list" {
  set_time_limit(120s)
  (width, height, number, by_finger) =
    each((360, 640, 1, true), (640, 360, 6, true), (1280, 800, 10, false), (1280, 800, 11, false))
  inks = twelve_on_one_cell("Red")
  tab = open_on_device(inks, width, height, has_touch: by_finger)
  if by_finger { tab.tap("Merge into…") } else { tab.click("Merge into…") }
  press_twice(tab, choice(number), 0.5, by_finger, between_taps: 0s)
  expect saved_study(tab).design.inks == inks[1..] and tab.count(role(:menu)) == 0
  expect tab.value("Pigment") == inks[number].pigment.hex()
}

test "a double click doesn't mark a block and then release it" {
  tab = open_with(red_and_blue())
  tab.click("Carve")
  tab.double_click("Mark as carved")
  expect blocks(tab) == ["Block 1 Carved A Red Blue"]
  wait(1s)
  tab.double_click("Release")
  expect blocks(tab) == ["Block 1 Red Blue"]
}

test "a double tap on \"Pull a print\" doesn't stop it again" {
  set_time_limit(120s)
  tab = open_on_device(four_inks(), 390, 800, has_touch: true)
  tab.click("Print")
  press_twice(tab, role(:button, "Pull a print"), 0.5, true, across: 0.2)
  expect tab.is_visible("Stop")
}

test "a double tap on a block in the panel only shows its guide, though the page scrolls" {
  set_time_limit(120s)
  tab = open_on_device(four_inks(), 390, 800, has_touch: true)
  press_twice(tab, css(".blocks li:nth-child(2) button"), each(0.1, 0.9), true)
  expect tab.name_of(css("#guide")) == "Carving guide for block 2"
  expect tab.is_disabled("Undo") and tab.downloads().is_empty()
}

test "a double click on a control that goes away does just what one click does" {
  set_time_limit(120s)
  width = each(390, 1280)
  (inks, opener, control) = each(
    (samples.blank().inks, "Carve", "Go and paint"),
    (four_inks(), "Studies", "Close"),
    (four_inks(), "Studies", "Blank sheet"),
    (four_inks(), "Add ink", role(:menuitem, "Gamboge")),
  )

  outcomes = List.filled_by(2, i => {
    tab = open_with(inks, browser: "browser {i}")
    tab.resize(width, 800)
    tab.click(opener)
    if i == 0 { tab.click(control) } else { tab.double_click(control) }
    (tab.value("Ink name"), tab.stored(:unsent, "woodblock-study"))
  })

  expect outcomes[1] == outcomes[0]
}

test "a double click on the blank sheet doesn't paint on it" {
  tab = open_with(four_inks())
  tab.click("Studies")
  tab.double_click("Blank sheet")
  expect tab.is_visible("No blocks yet")
  tab.click("Undo")
  expect tab.is_visible("4 inks on 3 blocks")
}

test "half a second later, that spot can be painted on" {
  tab = open_with(four_inks())
  choose(tab, "Blank sheet")
  wait(500ms)
  tab.pointer_down()
  tab.pointer_up()
  expect tab.is_visible("1 ink on 1 block")
}

test "both halves count on a control that stays as it was" {
  set_time_limit(120s)
  tab = open_on_device(four_inks(), 390, 800, has_touch: true)
  for distance in ["4", "5", "6"] {
    tab.type("Distance", distance)
    wait(1s)
  }

  press_twice(tab, role(:button, "Undo"), 0.5, each(false, true))
  expect tab.value("Distance") == "4"
}
