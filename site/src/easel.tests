import test_tabs { BrowserTab, open_tab }
import ./bench {
  begin_stroke, blocks, choose, drawn, four_inks, open_with, paint, picture_on_screen,
  point_at_cell, wait_out_double_click,
}

with test_tabs

const black = "#000000"
const first_black = "M144 48h8v8h-8zM144 56h8v8h-8z"

fn painted_cells(tab: BrowserTab) -> Int {
  picture_on_screen(tab, ".easel").count(color => color != "#faf4e4")
}

test "the sheet shows green where yellow and cyan overlap" {
  tab = open_with(four_inks())
  expect drawn(tab, "#faf400") == "M32 48h32v8h-32zM32 56h32v8h-32z"
  expect drawn(tab, "#00f400") == "M64 48h16v8h-16zM64 56h16v8h-16z"
}

test "a stroke is saved, and is one step to undo and redo" {
  tab = open_with(four_inks())
  paint(tab, (45, 31), (49, 31))
  tab.click("Undo")
  expect drawn(tab, black) == first_black and tab.is_disabled("Undo")
  tab.press("ctrl+shift+z")
  tab.reload()
  expect drawn(tab, black) == first_black + "M392 280h24v8h-24z"
}

// A page test can't press the middle button, so test/mouse.py does.
test "a right click paints nothing, and Ctrl+Z and Ctrl+Y take back and redo a left click" {
  tab = open_tab("/")
  choose(tab, "Blank sheet")
  wait_out_double_click()
  point_at_cell(tab, 9, 9)
  tab.right_click("Painting sheet")
  expect tab.is_visible("Column 10, row 10: bare paper") and painted_cells(tab) == 0

  paint(tab, (9, 9), (9, 9))
  expect painted_cells(tab) == 4
  tab.press("ctrl+z")
  expect painted_cells(tab) == 0
  tab.press("ctrl+y")
  expect painted_cells(tab) == 4
}

test "painting too near an ink takes the two off their shared block" {
  tab = open_with(four_inks()[..2])
  paint(tab, (13, 2), (13, 2))
  expect blocks(tab) == ["Block 1 Black Cyan"]
  paint(tab, (12, 2), (12, 2))
  expect blocks(tab) == ["Block 1 Cyan", "Block 2 Black"]
}

test "tools are picked by their buttons or their keys" {
  tab = open_with(four_inks())
  tab.click("Move")
  paint(tab, (20, 20), (21, 22))
  expect drawn(tab, black) == "M152 64h8v8h-8zM152 72h8v8h-8z"
  tab.press("e")
  tab.type("Width", "1")
  paint(tab, (15, 4), (15, 4))
  expect drawn(tab, black) == "M152 72h8v8h-8z"
}

test "each tool has its key" {
  tab = open_with(four_inks())
  for (key, tool) in [
    ("e", "Eraser"), ("r", "Box"), ("o", "Oval"), ("f", "Fill"), ("m", "Move"), ("b", "Brush"),
  ] {
    tab.press_in("Painting sheet", key)
    expect tab.attribute(tool, "aria-pressed") == "true"
  }
}

test "Escape or Undo drops just the stroke that's under way" {
  tab = open_with(four_inks())
  tab.type("Distance", "5")
  begin_stroke(tab, (20, 20), (22, 20))
  expect drawn(tab, black) != first_black
  tab.press(each("escape", "ctrl+z"))
  point_at_cell(tab, 25, 25)
  tab.pointer_up()
  expect drawn(tab, black) == first_black and tab.value("Distance") == "5"
}

test "an interrupted touch paints nothing, and a second finger is ignored" {
  tab = open_with(four_inks())
  tab.finger_down("Painting sheet", 200.0, 200.0)
  tab.cancel_touch()
  tab.finger_down("Painting sheet", 412.0, 284.0)
  tab.finger_down("Painting sheet", 100.0, 200.0, finger: 2)
  tab.finger_move("Painting sheet", 150.0, 200.0, finger: 2)
  tab.finger_up(finger: 2)
  tab.finger_up()
  expect drawn(tab, black) == first_black + "M408 280h8v8h-8z"
}

test "the keys paint while Space is held" {
  tab = open_with(four_inks())
  tab.click("Box")
  tab.press_in("Painting sheet", "up")
  tab.key_down("space")
  tab.press("right")
  tab.key_up("space")
  tab.press("down")
  expect drawn(tab, black) == first_black + "M224 152h16v8h-16z"
  expect tab.is_visible("Column 26, row 17: bare paper")
}

test "nudging the mouse off the sheet doesn't send a stroke by the keys to the middle" {
  tab = open_with(four_inks())
  tab.type("Width", "1")
  point_at_cell(tab, 2, 28)
  tab.focus("Painting sheet")
  tab.key_down("space")
  tab.hover("Studies")
  tab.press("right")
  tab.key_up("space")
  expect drawn(tab, black) == first_black + "M48 256h16v8h-16z"
}

fn disturb(tab: BrowserTab, way: Int) {
  match way {
    0 => point_at_cell(tab, 40, 10)
    1 => paint(tab, (40, 10), (42, 12))
    2 => tab.hover("Studies")
    else => tab.tap("Painting sheet")
  }
}

test "a stroke follows the keys that began it, whatever a mouse or a finger does" {
  set_time_limit(120s)
  tab = open_with(four_inks())
  tab.type("Width", "1")
  tab.click(each("Brush", "Box"))
  way = each(0..4)
  point_at_cell(tab, 2, 28)
  tab.focus("Painting sheet")
  tab.key_down("space")
  for _ in 0..2 {
    disturb(tab, way)
    tab.press("right")
  }

  expect tab.is_visible("Column 5, row 29: Black")
  tab.key_up("space")
  expect drawn(tab, black) == first_black + "M48 256h24v8h-24z"
}

test "and one follows the mouse that began it, whatever the keys do" {
  tab = open_with(four_inks())
  tab.type("Width", "1")
  begin_stroke(tab, (2, 28), (3, 28))
  for key in ["up", "space", "left"] { tab.press(key) }
  point_at_cell(tab, 4, 28)
  tab.pointer_up()
  expect drawn(tab, black) == first_black + "M48 256h24v8h-24z"
}

test "a stroke by the keys is dropped when the focus leaves" {
  tab = open_with(four_inks())
  tab.focus("Painting sheet")
  tab.key_down("space")
  expect drawn(tab, black) != first_black
  tab.focus("Width")
  tab.key_up("space")
  expect drawn(tab, black) == first_black
}

test "the inks under the pointer are named" {
  tab = open_with(four_inks())
  point_at_cell(tab, 4, 2)
  expect tab.is_visible("Column 5, row 3: Cyan + Yellow")
}

test "when two tabs paint at once, neither a stroke nor Undo erases the other's work" {
  tab = open_with(four_inks())
  other = open_tab("/")
  tab.type("Distance", "5")
  begin_stroke(tab, (20, 20), (22, 20))
  paint(other, (47, 31), (47, 31))
  tab.pointer_up()
  expect drawn(tab, black) == first_black + "M408 280h8v8h-8z"
  expect tab.is_disabled("Undo")
}
