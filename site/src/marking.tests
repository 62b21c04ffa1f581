// Marking and releasing blocks on the page, and what it then says of them.
import test_tabs { BrowserTab, css, open_tab }
import ./bench {
  blocks, choose_order, code_on_screen, download, mark, open_with, press_for_block, red_and_blue,
  remove_ink,
}
import ./sketches { dots, ink }
import ./tracing { drawings_in, pages_in }

with test_tabs

fn progress(tab: BrowserTab) -> Text { tab.texts(css("aside .progress")).join("") }

test "marking changes no grouping, number or code, and a letter stays with its block" {
  set_time_limit(120s)
  tab = open_tab("/")
  var listed = blocks(tab)
  expect progress(tab) == "0 carved, 5 left to carve"
  mark(tab, 2)
  mark(tab, 4)
  expect blocks(tab).map(block => block.replace(" Carved A", "").replace(" Carved B", "")) == listed
  expect blocks(tab)[1] == "Block 2 Carved A Iron red Ripple blue"
  expect blocks(tab)[3] == "Block 4 Carved B Dawn yellow Indigo Reed green"
  expect code_on_screen(tab) == "MH6JTX32" and progress(tab) == "2 carved, 3 left to carve"

  choose_order(tab, "Darkest first")
  listed = blocks(tab)
  expect listed[1] == "Block 2 Carved B Dawn yellow Indigo Reed green"
  expect listed[3] == "Block 4 Carved A Iron red Ripple blue"

  press_for_block(tab, 4, "Release")
  expect blocks(tab)[0] == "Block 1 Sumi black"
  mark(tab, 1)
  expect blocks(tab)[..2] == ["Block 1 Carved A Sumi black", listed[1]]
  expect blocks(tab)[3] == "Block 4 Iron red Ripple blue"
}

test "a block's letter is with its number in each stage and each download" {
  set_time_limit(120s)
  tab = open_tab("/")
  mark(tab, 2)
  mark(tab, 4)
  choose_order(tab, "Darkest first")
  expect tab.texts(css(".choices button"))[3] == "4 Carved A Iron red Ripple blue"

  code = code_on_screen(tab)
  headings = ["1 of 5", "2 of 5 · Carved B", "3 of 5", "4 of 5 · Carved A", "5 of 5"].map(
    middle => "Block {middle} · Plan {code}"
  )
  schedule = download(tab, "Download the schedule").text()
  expect schedule.contains(
    "<h2>Block 2 · Carved B: Dawn yellow 42%, Indigo 65%, Reed green 85%</h2>"
  )
  expect schedule.contains("<h2>Block 4 · Carved A: Iron red 80%, Ripple blue 50%</h2>")
  expect drawings_in(schedule).filter_map(drawing => drawing.captions.get(1)) == headings

  tab.click("Carve")
  tab.click("Block 2 · Carved B")
  expect tab.texts(css(".record h2")) == ["Block 2 · Carved B"]
  expect drawings_in(download(tab, "Download this guide").text())[0].captions[1] == headings[1]
  pages = pages_in(download(tab, "Download all guides for A4").text())
  expect pages.map(page => page.drawing.captions[1])
    == headings.flat_map(one => List.filled(4, one))

  tab.click("Paint")
  expect tab.texts(css(".inks button")).filter(row => row.contains("Carved")) == [
    "Dawn yellow Block 2 Carved B",
    "Indigo Block 2 Carved B",
    "Iron red Block 4 Carved A",
    "Ripple blue Block 4 Carved A",
    "Reed green Block 2 Carved B",
  ]
}

test "a carved block keeps its inks until it's released, which Undo takes back" {
  set_time_limit(120s)
  tab = open_tab("/")
  mark(tab, 2)
  remove_ink(tab, "Dawn yellow")
  kept = blocks(tab)
  number = 1
    + (kept.find_where(block => block.ends_with(" Carved A Iron red Ripple blue"))
      else panic("it's gone"))
  expect kept.size == 5 and progress(tab) == "1 carved, 4 left to carve"
  expect tab.is_visible("5 blocks at a distance of 3")
  expect tab.is_visible(
    "Sharing saves 4 blocks, and no grouping that keeps the carved blocks saves more."
  )

  press_for_block(tab, number, "Release")
  expect progress(tab) == "0 carved, 4 left to carve"
  expect tab.is_visible("Sharing saves 5 blocks, and no grouping saves more.")
  tab.click("Undo")
  expect blocks(tab) == kept
  tab.click("Undo")
  tab.click("Undo")
  expect progress(tab) == "0 carved, 5 left to carve" and tab.is_disabled("Undo")
}

test "twelve blocks that tie keep their numbers as they're marked" {
  set_time_limit(120s)
  tab = open_with(List.filled_by(12, i => ink("Wash {i + 1}", "#808080", dots([(5, 5)]))))
  var expected = List.filled_by(12, i => "Block {i + 1} Wash {i + 1}")
  for i, letter in "A B C D E F G H I J K L".split(' ').list() {
    mark(tab, 12 - i)
    expected[11 - i] = "Block {12 - i} Carved {letter} Wash {12 - i}"
    expect blocks(tab) == expected
  }

  expect progress(tab) == "12 carved, 0 left to carve"
}

test "the panel doesn't offer a share of a carved block, or doubt one whose code is old" {
  tab = open_with(red_and_blue()[..1])
  expect tab.is_visible("Paint another ink far enough away to share it.")
  expect tab.is_visible("Carve only from guides that all have this code.")
  mark(tab, 1)
  expect tab.is_visible("No two inks can share, as long as the carved blocks are kept.")
  expect tab.has_text(
    css("aside .plan"),
    "A carved block fits it too, once any spare wood is cut away.",
  )
}

test "two tabs mark blocks in turn, and neither takes the other's letter" {
  set_time_limit(120s)
  tab = open_with(bench.four_inks())
  other = open_tab("/")
  mark(tab, 3)
  mark(other, 1)
  expect blocks(tab) == ["Block 1 Carved B Yellow", "Block 2 Gray", "Block 3 Carved A Black Cyan"]
  expect blocks(other) == blocks(tab) and tab.is_disabled("Undo")
}
