// What the page tests share.
import test_tabs { BrowserTab, TestFile, css, open_blank_tab, role, wait }
import ./design { Design, Inks }
import ./sketches { box, dots, ink }
import ./study { Study }
import ./tracing { trace_picture }
import ./study_file

// Yellow and Cyan overlap in columns 4 and 5. Black is 4 cells from Cyan, and 8 from Yellow. Gray
// touches the bottom of Yellow, and is 2 cells from Cyan and 12 from Black.
pub fn four_inks() -> Inks {
  [
    ink("Black", "#000000", box(14, 2, 1, 2)),
    ink("Cyan", "#00ffff", box(4, 2, 6, 2)),
    ink("Yellow", "#ffff00", box(0, 2, 6, 2)),
    ink("Gray", "#808080", box(0, 4, 2, 1)),
  ]
}

// Four inks overlap in the middle, and the others are in the sheet's corners. One is unused.
pub fn stacked_inks() -> Inks {
  [
    ink("Unused", "#123456", box(0, 0, 0, 0)),
    ink("Rose", "#ffb0d0", box(10, 10, 9, 4)),
    ink("Straw", "#fff0a0", box(12, 8, 3, 9)),
    ink("Sky", "#a0e0ff", box(13, 11, 9, 9)),
    ink("Ash", "#c0c0c0", box(14, 12, 2, 1)),
    ink("Red", "#ff0000", box(0, 0, 2, 1)),
    ink("Blue", "#0000ff", box(47, 30, 1, 2)),
  ]
}

// They have three cells between them, so they only just share a block.
pub fn red_and_blue() -> Inks {
  [ink("Red", "#ff0000", dots([(0, 0), (1, 0)])), ink("Blue", "#0000ff", dots([(5, 0)]))]
}

pub fn twelve_on_one_cell(name: Str) -> Inks {
  List.filled_by(12, i => ink(name, "#ff00{(i * 16).hex(2)}", box(0, 0, 1, 1)))
}

pub fn open_with(inks: Inks, browser: Str = "tab") -> BrowserTab {
  tab = open_blank_tab(browser: browser)
  visit_with(tab, inks)
  tab
}

pub fn open_on_device(inks: Inks, width: Int, height: Int, has_touch: Bool) -> BrowserTab {
  tab = open_blank_tab()
  if has_touch { tab.add_touch_screen() }
  tab.resize(width, height)
  visit_with(tab, inks)
  tab
}

// The study goes where earlier versions kept it, since only an open page can reach `:unsent`.
pub fn visit_with(tab: BrowserTab, inks: Inks) {
  tab.store(:local, "woodblock-study", study_file.write(Study(Design { title: "Trial", inks })))
  tab.visit("/")
}

// The study that the browser has kept since the last change.
pub fn saved_study(tab: BrowserTab) -> Study {
  text = tab.stored(:unsent, "woodblock-study") else panic("nothing has been saved")
  study_file.parse(text) else panic("the saved study can't be read")
}

// A small study that's nobody's sample.
pub fn titled(title: Str) -> Study { Study(Design { title, inks: red_and_blue() }) }

// A click that moves, removes or changes its control covers that spot for this long, since a press
// there would be taken for the second half of a double click.
pub fn wait_out_double_click() { wait(500ms) }

// Presses a button in the dialog of studies.
pub fn choose(tab: BrowserTab, label: Str) {
  tab.click("Studies")
  tab.click(label)
}

// Gives a file to the dialog of studies, which has to be open.
pub fn pick_file(tab: BrowserTab, name: Str, text: Str) {
  tab.add_file(name, "application/json", text.bytes)
  tab.type(css("input[type=file]"), name)
}

pub fn open_file(tab: BrowserTab, study: Study) {
  tab.click("Studies")
  pick_file(tab, "{study.design.title}.json", study_file.write(study))
}

// The titles under "Replaced earlier".
pub fn listed(tab: BrowserTab) -> List<Text> {
  tab.click("Studies")
  titles = tab.texts(css(".replaced button"))
  tab.press("escape")
  titles
}

// The path that the sheet has in this color, or "" if it has none.
pub fn drawn(tab: BrowserTab, hex: Str) -> Text {
  patch = css(".work > .washi .patch[fill='{hex}ff']")
  if tab.count(patch) == 0 {
    ""
  } else {
    tab.attribute(patch, "d") else panic("a patch has no path")
  }
}

// The color of each cell of a sheet.
pub fn picture_on_screen(tab: BrowserTab, svg: Str) -> List<Text> {
  layers = List.filled_by(1 + tab.count(css("{svg} > .patch")), i => {
    layer = css("{svg} > :nth-child({i + 1})")
    fill = tab.attribute(layer, "fill") else panic("a layer has no color")
    (opaque(fill), tab.attribute(layer, "d") else panic("a layer has no path"))
  })

  trace_picture(layers)
}

// A view writes a color with its opacity, which has to be full.
pub fn opaque(fill: Str) -> Text {
  expect fill[7..] == "ff"
  fill[..7]
}

pub fn blocks(tab: BrowserTab) -> List<Text> { tab.texts(css(".blocks li")) }

pub fn choose_order(tab: BrowserTab, order: Str) {
  tab.click("Print")
  tab.type("Order", order)
}

// Shows the guide of the block with this number, and presses one of its buttons.
pub fn press_for_block(tab: BrowserTab, number: Int, button: Str) {
  tab.click("Carve")
  tab.click(css(".choices button:nth-child({number})"))
  tab.click(button)
  wait_out_double_click()
}

pub fn mark(tab: BrowserTab, number: Int) { press_for_block(tab, number, "Mark as carved") }

// Red and Blue, as Carved A, with Red and a narrow brush in hand.
pub fn open_carved_pair() -> BrowserTab {
  tab = open_with(red_and_blue())
  mark(tab, 1)
  tab.click("Paint")
  tab.type("Width", "1")
  tab
}

pub fn add_ink(tab: BrowserTab, pigment: Str) {
  tab.click("Add ink")
  tab.click(role(:menuitem, pigment))
  wait_out_double_click()
}

pub fn remove_ink(tab: BrowserTab, name: Str) {
  tab.click("Paint")
  tab.click("Paint with {name}")
  tab.click("Remove this ink")
}

// The choice in this place in the open menu, counting from 1.
pub fn choice(number: Int) -> Text { css("[role=menuitem]:nth-of-type({number})") }

pub fn merge(tab: BrowserTab, given_up: Str, chosen: Str) {
  tab.click("Paint with {given_up}")
  tab.click("Merge into…")
  tab.click(role(:menuitem, chosen))
  wait_out_double_click()
}

// The code that the panel of blocks shows.
pub fn code_on_screen(tab: BrowserTab) -> Text {
  [shown] = tab.texts(css("aside .plan b")) else panic("the panel doesn't show one code")
  shown.strip_prefix("Plan ") else panic("the code has no label")
}

pub fn point_at_cell(tab: BrowserTab, column: Int, row: Int) {
  tab.point_at("Painting sheet", F64(36 + column * 8), F64(36 + row * 8))
}

// Drags from one cell to another, and keeps the pointer down.
pub fn begin_stroke(tab: BrowserTab, from: (Int, Int), to: (Int, Int)) {
  point_at_cell(tab, from.0, from.1)
  tab.pointer_down()
  point_at_cell(tab, to.0, to.1)
}

pub fn paint(tab: BrowserTab, from: (Int, Int), to: (Int, Int)) {
  begin_stroke(tab, from, to)
  tab.pointer_up()
}

pub fn erase(tab: BrowserTab, column: Int, row: Int) {
  tab.click("Eraser")
  paint(tab, (column, row), (column, row))
}

pub fn download(tab: BrowserTab, button: Str) -> TestFile {
  wait(1s)  // Chromium drops any download after the tenth in one second.
  earlier = tab.downloads().size
  tab.click(button)
  tab.downloads()[earlier]
}

// All that there is to the open study, as "Save as a file" gives it.
pub fn as_file(tab: BrowserTab) -> Text {
  tab.click("Studies")
  file = download(tab, "Save as a file")
  tab.click("Close")
  file.text()
}
