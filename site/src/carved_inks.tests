// What the page lets you do to an ink once it's carved. Columns and rows count from 0 here.
import test_tabs { BrowserTab, css }
import ./bench {
  add_ink, begin_stroke, blocks, drawn, erase, mark, merge, open_carved_pair, open_with, paint,
  press_for_block, red_and_blue, remove_ink, saved_study,
}
import ./grid { Area }
import ./sketches { dots }
import ./tracing { cells_hatched, cells_inside }

with test_tabs

const red = "#fa0000"
const both_cells = "M32 32h16v8h-16z"
const first_cell = "M32 32h8v8h-8z"
const dropped = "Red can only be painted on its own wood, on block 1 (Carved A). The rest of the stroke was dropped."

// The wood that the sheet outlines, and the part of it that's hatched.
fn wood_on_sheet(tab: BrowserTab) -> (Area, Area) {
  outline = tab.attribute(css(".wood .dashes"), "d") else panic("there's no outline")
  hatch = tab.attribute(css(".wood .hatch"), "d") else panic("there's no hatch")
  (cells_inside(outline), cells_hatched(hatch))
}

test "each tool paints a carved ink only on its own wood, and the page says why" {
  set_time_limit(120s)
  (tool, from, to) = each(
    ("Box", (0, 0), (7, 1)),
    ("Brush", (0, 0), (7, 0)),
    ("Oval", (0, 0), (7, 0)),
    ("Fill", (9, 9), (9, 9)),
  )
  tab = open_carved_pair()
  erase(tab, 1, 0)
  expect drawn(tab, red) == first_cell
  expect wood_on_sheet(tab) == (dots([(0, 0), (1, 0)]), dots([(1, 0)]))

  tab.click(tool)
  begin_stroke(tab, from, to)
  expect drawn(tab, red) == both_cells and not tab.is_visible(dropped)
  tab.pointer_up()
  expect drawn(tab, red) == both_cells and tab.is_visible(dropped)
  expect tab.count(css(".easel .patch")) == 2
  expect wood_on_sheet(tab) == (dots([(0, 0), (1, 0)]), dots([]))
}

test "a stroke that stays on the wood needs no excuse" {
  tab = open_carved_pair()
  erase(tab, 1, 0)
  tab.click("Brush")
  paint(tab, (1, 0), (1, 0))
  expect drawn(tab, red) == both_cells and not tab.is_visible(dropped)
}

test "once the cuts are done, those cells can't be painted back" {
  tab = open_carved_pair()
  erase(tab, 1, 0)
  press_for_block(tab, 1, "Cuts are done")
  tab.click("Paint")
  tab.click("Box")
  paint(tab, (0, 0), (7, 1))
  expect drawn(tab, red) == first_cell and tab.is_visible(dropped)
  expect wood_on_sheet(tab) == (dots([(0, 0)]), dots([]))
  tab.click("Undo")
  expect wood_on_sheet(tab) == (dots([(0, 0), (1, 0)]), dots([(1, 0)]))
}

test "an erased ink is free again only when its wood has been cut away" {
  set_time_limit(120s)
  tab = open_carved_pair()
  add_ink(tab, "Malachite")
  tab.type("Ink name", "Green")
  paint(tab, (47, 31), (47, 31))
  expect blocks(tab) == ["Block 1 Green", "Block 2 Carved A Red Blue"]
  expect tab.is_visible("1 carved, 1 left to carve")

  tab.click("Paint with Blue")
  erase(tab, 5, 0)
  tab.click("Brush")
  paint(tab, (29, 15), (29, 15))
  expect drawn(tab, "#0000e4") == ""
    and tab.texts(css(".inks button"))[1] == "Blue Block 2 Carved A"

  press_for_block(tab, 2, "Cuts are done")
  tab.click("Paint")
  expect tab.texts(css(".inks button"))[1] == "Blue unused"
  paint(tab, (29, 15), (29, 15))
  expect drawn(tab, "#0000e4") == "M264 152h8v8h-8z"
  expect blocks(tab) == ["Block 1 Carved A Red", "Block 2 Blue Green"]
}

test "Move is refused, even where the ink would stay on its wood" {
  tab = open_carved_pair()
  erase(tab, 1, 0)
  tab.click("Move")
  begin_stroke(tab, (0, 0), (1, 0))
  expect drawn(tab, red) == first_cell
  tab.pointer_up()
  expect drawn(tab, red) == first_cell
  expect tab.is_visible("Red can't be moved, since it's cut in block 1 (Carved A).")
  tab.click("Undo")
  expect drawn(tab, red) == both_cells
}

test "the sheet shows the wood of just the ink in hand" {
  tab = open_with(red_and_blue())
  expect tab.count(css(".wood")) == 0
  mark(tab, 1)
  tab.click("Paint")
  tab.click("Paint with Blue")
  expect wood_on_sheet(tab) == (dots([(5, 0)]), dots([]))
  expect tab.has_text(css(".wood-note"), "Blue is cut in block 1 (Carved A).")
}

test "its name, pigment and strength change freely" {
  tab = open_carved_pair()
  tab.type("Ink name", "Soot")
  tab.type("Pigment", "#000000")
  tab.type("Strength", "50")
  expect blocks(tab) == ["Block 1 Carved A Soot Blue"] and drawn(tab, "#7d7a72") == both_cells
}

test "a stroke that would leave the block with nothing to print is refused whole" {
  tab = open_carved_pair()
  remove_ink(tab, "Blue")
  tab.click("Eraser")
  paint(tab, (0, 0), (1, 0))
  expect drawn(tab, red) == both_cells
  expect tab.is_visible(
    "That would leave block 1 (Carved A) with nothing to print. Release the block first, in Carve."
  )
  tab.click("Undo")
  expect blocks(tab) == ["Block 1 Carved A Red Blue"]
}

// Red and Blue as Carved A, with one cell of Red's wood spare, and a free ink, Malachite.
fn carved_pair_and_free_ink(columns: [Int]) -> BrowserTab {
  tab = open_carved_pair()
  erase(tab, 1, 0)
  add_ink(tab, "Malachite")
  tab.click("Brush")
  for column in columns { paint(tab, (column, 0), (column, 0)) }
  tab
}

test "a carved ink takes over cells that are on its wood, spare or not" {
  set_time_limit(120s)
  tab = carved_pair_and_free_ink([0, 1])
  records = saved_study(tab).carved
  merge(tab, "Malachite", "Red")
  expect blocks(tab) == ["Block 1 Carved A Red Blue"] and drawn(tab, red) == both_cells
  expect saved_study(tab).carved == records and tab.value("Ink name") == "Red"
}

test "a merge with any cell off the chosen ink's wood is refused whole, even within one block" {
  set_time_limit(120s)
  given_up = each("Malachite", "Blue")
  tab = carved_pair_and_free_ink([1, 2])
  before = saved_study(tab)
  merge(tab, given_up, "Red")
  expect saved_study(tab) == before and tab.value("Ink name") == given_up
  expect tab.is_visible(
    "{given_up} can't be merged into Red, which can only print on its own wood, on block 2 (Carved A). Release the block first, in Carve."
  )

  // Undo takes back the last stroke, since the refusal wasn't a step.
  tab.click("Undo")
  expect saved_study(tab).design.inks[2].area == dots([(1, 0)])
}

test "a carved ink that's merged away leaves spare wood, unless its block would be blank" {
  set_time_limit(120s)
  tab = carved_pair_and_free_ink([9])
  before = saved_study(tab)
  merge(tab, "Red", "Malachite")
  after = saved_study(tab)
  expect blocks(tab) == ["Block 1 Malachite", "Block 2 Carved A Blue Spare wood to cut away"]
  expect after.design.inks.map(ink => ink.area) == [dots([(5, 0)]), dots([(0, 0), (9, 0)])]
  expect after.carved.map(wood => (wood.ink, wood.area))
    == [(none, dots([(0, 0), (1, 0)])), (some(0), dots([(5, 0)]))]

  merge(tab, "Blue", "Malachite")
  expect saved_study(tab) == after and tab.value("Ink name") == "Blue"
  expect tab.is_visible(
    "That would leave block 2 (Carved A) with nothing to print. Release the block first, in Carve."
  )
  tab.click("Undo")
  expect saved_study(tab) == before
}
