// Every stage fits from 320 px up, with its figures whole.
import test_tabs { BrowserTab, css, open_tab, role }
import ./bench {
  choice, erase, mark, open_carved_pair, open_file, open_on_device, open_with, pick_file,
  point_at_cell, titled, twelve_on_one_cell,
}
import ./color
import ./design { Inks }
import ./grid
import ./samples
import ./sketches { box, ink }

with test_tabs

fn wide_names(count: Size) -> Inks {
  List.filled_by(count, i => ink("W".repeat(24), "#ffc0b0", box(i * 9, 0, 5, 30)))
}

test "every stage fits a phone and a tablet" {
  set_time_limit(120s)
  tab = open_tab("/")
  tab.resize(each(360, 820), 800)
  for stage in ["Paint", "Carve", "Print", "Slip"] {
    tab.click(stage)
    expect not tab.overflows_horizontally(css("html"))
  }
}

test "no stage scrolls sideways at 320 px, in Fuji or with the widest names" {
  set_time_limit(120s)
  tab = open_on_device(each(samples.fuji().inks, wide_names(3)), 320, 800, has_touch: false)
  for stage in ["Paint", "Carve", "Print", "Slip"] {
    tab.click(stage)
    expect not tab.overflows_horizontally(css("html"))
  }
}

// Nothing spills out of these, or is cut off inside them.
const boxes =
  "html, .panel, .caption, .totals, .totals *, .neighbor, .neighbor small, [role=region]"

// Each is on one line, and on the screen.
fn expect_whole(tab: BrowserTab, figures: Str, width: Int) {
  for figure in tab.bounding_boxes(css(figures)) {
    expect 0.0 <= figure.x and figure.x + figure.width <= F64(width) and figure.height < 26.0
  }
}

// Two inks are in stripes, which have the largest figures in Slip. A third is carved, so its name
// is under the sheet, and the gaps have their longest heading. The widths are where the layout
// changes.
test "every stage fits at any width, with wide names, large figures and a carved block" {
  set_time_limit(120s)
  var inks = wide_names(5)
  for i in 0..2 {
    inks[i].area = grid.area_where(cell => cell % 2 == i and cell % 48 < 36)
  }

  inks[4].area = box(47, 0, 1, 1)
  inks[4].pigment = color.Color.parse("#000000") else panic("not a color")
  tab = open_on_device(inks, 320, 800, has_touch: each(false, true))
  mark(tab, 3)
  for stage in ["Paint", "Carve", "Print", "Slip"] {
    tab.click(stage)
    if stage == "Paint" { tab.click(css(".inks button:last-child")) }
    for width in [320, 360, 480, 640, 801, 1153] {
      tab.resize(width, 800)
      if stage == "Paint" {
        point_at_cell(tab, 20, 5)
        expect_whole(tab, ".neighbor small", width)
      }

      if stage == "Slip" { expect_whole(tab, ".totals dd, .totals dt", width) }
      expect not tab.overflows_horizontally(css(boxes))
    }
  }
}

test "with spare wood, every stage fits a phone" {
  set_time_limit(120s)
  tab = open_carved_pair()
  erase(tab, 1, 0)
  tab.resize(360, 800)
  for stage in ["Paint", "Print", "Slip", "Carve"] {
    tab.click(stage)
    expect not tab.overflows_horizontally(css("html"))
  }
}

test "a message that quotes a wide name fits too" {
  set_time_limit(120s)
  tab = open_on_device(wide_names(1), 320, 800, has_touch: false)
  name = "W".repeat(60)
  open_file(tab, titled(name))
  expect tab.has_text(css(".toasts"), name) and not tab.overflows_horizontally(css(".toasts"))

  tab.click("Studies")
  pick_file(tab, name, "smudged")
  expect tab.has_text(css(".alert"), name) and not tab.overflows_horizontally(css("dialog"))
}

test "the menu for merging fits a phone, however long the names are" {
  set_time_limit(120s)
  (width, height, letters) = each((320, 568, 24), (640, 360, 200))
  tab = open_with(twelve_on_one_cell("W".repeat(letters)))
  tab.resize(width, height)
  tab.click("Merge into…")
  list = tab.bounding_box(role(:menu))
  expect 0.0 <= list.x and list.x + list.width <= F64(width)
  expect 0.0 <= list.y and list.y + list.height <= F64(height)
  expect not tab.overflows_horizontally(css("[role=menu], [aria-label=Inks]"))
  tab.click(choice(11))
  expect tab.value("Pigment") == "#ff00b0"
}

test "the page fits a phone while that menu is open" {
  set_time_limit(120s)
  tab = open_tab("/")
  tab.resize(360, 640)
  tab.click("Merge into…")
  expect tab.count(role(:menuitem)) == 9 and not tab.overflows_horizontally(css("html"))
}
