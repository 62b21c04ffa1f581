// The sheet holds still from a press to its lift, so a stroke lands where it was aimed.
import test_tabs { BrowserTab, css }
import ./bench { open_on_device, saved_study }
import ./design { Inks }
import ./grid
import ./samples
import ./sketches { box }

with test_tabs

const sheet = css(".work > .washi > svg")

fn scrolled_phone(inks: Inks, ink: Str, tool: Str, scroll: F64) -> BrowserTab {
  tab = open_on_device(inks, 390, 800, has_touch: true)
  tab.click("Paint with {ink}")
  tab.click(tool)
  tab.scroll_by(sheet, 0.0, -9999.0)
  tab.scroll_by(sheet, 0.0, scroll)
  expect tab.bounding_box(css("html")).y == -scroll
  tab
}

// Columns and rows count from 1 here, as they do on the page.
fn drag_finger(tab: BrowserTab, from: (Int, Int), to: (Int, Int)) {
  place = tab.bounding_box(sheet)
  tab.finger_down(sheet, F64(28 + from.0 * 8), F64(28 + from.1 * 8))
  expect tab.bounding_box(sheet) == place
  tab.finger_move(sheet, F64(28 + to.0 * 8), F64(28 + to.1 * 8))
  expect tab.bounding_box(sheet) == place
  tab.finger_up()
  expect tab.bounding_box(sheet) == place
}

test "a level drag with Move keeps Indigo in its rows, on a phone that's scrolled or not" {
  set_time_limit(120s)
  tab = scrolled_phone(samples.fuji().inks, "Indigo", "Move", each(0.0, 220.0))
  drag_finger(tab, (11, 10), (15, 10))
  indigo = saved_study(tab).design.inks[2].area
  expect grid.size_of(indigo) == 127 and grid.is_within(indigo, box(0, 0, 48, 4))
}

test "Box and Brush paint the cells that were pointed at, on a scrolled phone" {
  set_time_limit(120s)
  (tool, from, to, painted) = each(
    ("Box", (11, 11), (21, 21), box(10, 10, 11, 11)),
    ("Brush", (5, 16), (30, 16), box(4, 15, 27, 2)),
  )
  tab = scrolled_phone(samples.blank().inks, "Vermilion", tool, 220.0)
  drag_finger(tab, from, to)
  expect saved_study(tab).design.inks[0].area == painted
}
