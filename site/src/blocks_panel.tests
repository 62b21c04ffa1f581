import test_tabs { css }
import ./bench { blocks, code_on_screen, four_inks, mark, open_with, press_for_block, red_and_blue }
import ./samples
import ./sketches { dots, ink }

with test_tabs

test "the blocks follow the distance" {
  tab = open_with(four_inks())
  expect tab.texts(css("aside h2")) == ["4 inks on 3 blocks"]
  expect tab.is_visible("Sharing saves 1 block, and no grouping saves more.")
  expect blocks(tab) == ["Block 1 Yellow", "Block 2 Gray", "Block 3 Black Cyan"]

  tab.type("Distance", "2")
  expect tab.is_visible("2 cells · 16 mm")
  expect blocks(tab) == ["Block 1 Yellow", "Block 2 Black Cyan Gray"]

  tab.click("3 blocks at a distance of 11")
  expect tab.value("Distance") == "11"
}

test "a shared block names each ink beside the color of its face" {
  tab = open_with(four_inks())
  for (place, name, color) in [(1, "Black", "0, 0, 0"), (2, "Cyan", "0, 244, 228")] {
    entry = ".blocks li:nth-child(3) .ink-names > :nth-child({place})"
    expect tab.texts(css(entry)) == [name]
    expect tab.attribute(css("{entry} .swatch"), "style") == "background-color: rgb({color});"
  }
}

test "inks that overlap never share" {
  tab = open_with(four_inks()[1..3])
  tab.type("Distance", "1")
  expect tab.is_visible("2 inks on 2 blocks")
  expect tab.is_visible("No two inks are far enough apart to share.")
}

test "the bars count the blocks at every distance" {
  tab = open_with(four_inks())
  expect tab.texts(css(".bars button")).join(" ") == "2 2 3 3 3 3 3 3 3 3 3 3"
}

test "the code changes with the distance only where that regroups the blocks" {
  tab = open_with([
    ink("Yellow", "#ffff00", dots([(0, 0)])),
    ink("Blue", "#0000ff", dots([(4, 0)])),
  ])
  codes = [1, 2, 3, 4].map(distance => {
    tab.type("Distance", "{distance}")
    code_on_screen(tab)
  })

  expect codes == ["TJ3RCHM9", "TJ3RCHM9", "TJ3RCHM9", "C225FC9V"]
}

test "a blank sheet needs no blocks, and has no code" {
  tab = open_with(samples.blank().inks)
  expect tab.is_visible("No blocks yet") and blocks(tab).is_empty()
  expect tab.count(css("aside .plan")) == 0
}

test "a block opens its carving guide" {
  tab = open_with(four_inks())
  expect tab.attribute(css(".blocks li:nth-child(2) .face"), "d") == "M400 64h16v8h-16z"
  tab.click(css(".blocks button", showing: "Gray"))
  expect tab.attribute(css("main .face"), "d") == "M400 64h16v8h-16z"
  expect tab.attribute(css(".proof .patch"), "d") == "M32 64h16v8h-16z"
}

test "the distance stops at the narrowest gap on a carved block, which is named" {
  tab = open_with(red_and_blue())
  expect tab.count(css(".limit")) == 0
  mark(tab, 1)
  expect tab.texts(css(".bars button")).join(" ") == "1 1 1 × × × × × × × × ×"
  expect tab.is_disabled("A distance of 4 is unavailable")
  expect tab.texts(css(".limit"))
    == ["It can't go above 3 cells, or two inks' wood would be too close on block 1 (Carved A)."]
  for (asked, given) in [(4, 3), (1, 1), (2, 2), (12, 3), (4, 3)] {
    tab.type("Distance", "{asked}")
    expect tab.value("Distance") == "{given}"
      and tab.is_visible("{given.with_noun("cell", "cells")} · {8 * given} mm")
  }

  press_for_block(tab, 1, "Release")
  tab.type("Distance", "12")
  expect tab.is_visible("12 cells · 96 mm") and tab.count(css(".limit")) == 0
}

test "the slider's thumb stops there too, when it's dragged or sent to its end" {
  tab = open_with(red_and_blue())
  mark(tab, 1)
  width = tab.bounding_box("Distance").width
  tab.point_at("Distance", width / 2.0, 8.0)
  tab.pointer_down()
  tab.point_at("Distance", width - 2.0, 8.0)
  tab.pointer_up()
  expect tab.value("Distance") == "3"
  tab.press_in("Distance", "end")
  expect tab.value("Distance") == "3"
  tab.press_in("Distance", "left")
  expect tab.is_visible("2 cells · 16 mm")
}

// The first block's inks are 3 columns and 3 rows apart, which is 4.2 cells. The second's are 5.
test "only the block with the least room is in the way, and a slanting gap is rounded down" {
  tab = open_with([
    ink("Yellow", "#ffff00", dots([(0, 0), (40, 0)])),
    ink("Straw", "#ffffaa", dots([(4, 4), (46, 0)])),
    ink("Blue", "#0000ff", dots([(40, 0)])),
    ink("Black", "#000000", dots([(46, 0)])),
  ])
  mark(tab, 2)
  expect tab.has_text(
    css(".limit"),
    "above 5 cells, or two inks' wood would be too close on block 2 (Carved A).",
  )
  mark(tab, 1)
  expect tab.has_text(
    css(".limit"),
    "above 4 cells, or two inks' wood would be too close on block 1 (Carved B).",
  )
}

test "two blocks that are both in the way are named in the order of their letters" {
  tab = open_with([
    ink("Yellow", "#ffff00", dots([(0, 0)])),
    ink("Straw", "#ffffaa", dots([(4, 0)])),
    ink("Blue", "#0000ff", dots([(0, 0)])),
    ink("Black", "#000000", dots([(4, 0)])),
  ])
  mark(tab, 2)
  mark(tab, 1)
  expect tab.texts(css(".limit")) == [
    "It can't go above 3 cells, or two inks' wood would be too close on block 2 (Carved A) and block 1 (Carved B).",
  ]
}
