// The sheet holds still from a press to its lift, so a stroke lands where it was aimed.
import test_tabs { BrowserTab, css }
import ./bench { open_on_device, saved_study }
import ./design { Inks }
import ./grid
import ./samples
import ./sketches { box, ink }
import ./stroke { Tool }

with test_tabs

const sheet = css(".work > .washi > svg")

fn scrolled_phone(inks: Inks, ink: Str, tool: Str, scroll: F64) -> BrowserTab {
  tab = open_on_device(inks, 390, 800, has_touch: true)
  tab.click("Paint with {ink}")
  tab.click(tool)
  tab.scroll_by(sheet, 0.0, -9999.0)
  tab.scroll_by(sheet, 0.0, scroll)
  expect tab.bounding_box(css("html")).y == -scroll
  tab
}

// Columns and rows count from 1 here, as they do on the page.
fn drag_finger(tab: BrowserTab, from: (Int, Int), to: (Int, Int)) {
  place = tab.bounding_box(sheet)
  tab.finger_down(sheet, F64(28 + from.0 * 8), F64(28 + from.1 * 8))
  expect tab.bounding_box(sheet) == place
  tab.finger_move(sheet, F64(28 + to.0 * 8), F64(28 + to.1 * 8))
  expect tab.bounding_box(sheet) == place
  tab.finger_up()
  expect tab.bounding_box(sheet) == place
}

test "a level drag with Move keeps Indigo in its rows, on a phone that's scrolled or not" {
  set_time_limit(120s)
  tab = scrolled_phone(samples.fuji().inks, "Indigo", "Move", each(0.0, 220.0))
  drag_finger(tab, (11, 10), (15, 10))
  indigo = saved_study(tab).design.inks[2].area
  expect grid.size_of(indigo) == 127 and grid.is_within(indigo, box(0, 0, 48, 4))
}

test "Box and Brush paint the cells that were pointed at, on a scrolled phone" {
  set_time_limit(120s)
  (tool, from, to, painted) = each(
    ("Box", (11, 11), (21, 21), box(10, 10, 11, 11)),
    ("Brush", (5, 16), (30, 16), box(4, 15, 27, 2)),
  )
  tab = scrolled_phone(samples.blank().inks, "Vermilion", tool, 220.0)
  drag_finger(tab, from, to)
  expect saved_study(tab).design.inks[0].area == painted
}

// The left half has every ink, so its cells take many lines to describe, and the right half is
// bare.
fn piled_inks() -> Inks {
  List.filled_by(4, i => ink("Deep vermilion number {i}", "#ffc0b0", box(0, 0, 24, 32)))
}

// A browser moves the page to keep what's below the sheet in its place, or if the page gets too
// short for its scroll. So one of these is scrolled to the sheet, and one to its very end.
fn scrolled_window(
  width: Int,
  has_touch: Bool,
  stage: Str,
  inks: Inks,
  is_tall: Bool,
) -> BrowserTab {
  tab = open_on_device(inks, width, 600, has_touch: has_touch)
  tab.click(stage)
  if is_tall {
    tab.resize(width, tab.bounding_box(css(".workshop")).height.to_int_clamped(0, 9999) - 60)
  }

  scroll_down(tab)
  tab
}

// As far as the page goes with the whole sheet in sight.
fn scroll_down(tab: BrowserTab) {
  tab.scroll_by(sheet, 0.0, -9999.0)
  tab.scroll_by(sheet, 0.0, tab.bounding_box(sheet).y.floor())
  expect tab.bounding_box(css("html")).y < 0.0
}

// Presses on the first of these points, and drags through the others. `meanwhile` runs at each.
fn expect_still(tab: BrowserTab, by_finger: Bool, points: [(F64, F64)], meanwhile: fn()) {
  place = tab.bounding_box(sheet)
  for i, (x, y) in points {
    if by_finger {
      if i == 0 { tab.finger_down(sheet, x, y) } else { tab.finger_move(sheet, x, y) }
    } else {
      tab.point_at(sheet, x, y)
      if i == 0 { tab.pointer_down() }
    }

    expect tab.bounding_box(sheet) == place
    meanwhile()
    expect tab.bounding_box(sheet) == place
  }

  if by_finger { tab.finger_up() } else { tab.pointer_up() }
}

test "the sheet holds still under every tool, at any width or scroll, whatever is pointed at" {
  set_time_limit(120s)
  (width, by_finger) = each((320, true), (412, true), (500, false), (820, true), (1280, false))
  tab = scrolled_window(width, by_finger, "Paint", piled_inks(), each(false, true))
  for tool in Tool.all {
    tab.press(tool.key)
    scroll_down(tab)
    expect_still(tab, by_finger, [(100.0, 100.0), (300.0, 120.0), (20.0, 120.0)], () => {})
    tab.press("ctrl+z")
  }
}

test "and if a key picks another tool in the middle of a stroke" {
  set_time_limit(120s)
  tab = scrolled_window(each(320, 500), false, "Paint", piled_inks(), false)
  for key in ["m", "b"] {
    expect_still(tab, false, [(300.0, 120.0)], () => tab.press(key))
  }
}

// Stripes have the longest edges, so their figures run from one digit to five.
test "and in Slip, while its figures change" {
  set_time_limit(120s)
  (width, by_finger) = each((320, true), (520, false), (1280, false))
  inks = List.filled_by(2, i => ink("Stripes", "#ffc0b0", grid.area_where(cell => cell % 2 == i)))
  tab = scrolled_window(width, by_finger, "Slip", inks, each(false, true))
  expect_still(tab, by_finger, [(200.0, 120.0), (198.0, 119.0), (240.0, 160.0)], () => {})
}
