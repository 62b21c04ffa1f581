import test_tabs { BrowserTab, css, wait }
import ./bench { blocks, code_on_screen, download, drawn, four_inks, open_with, stacked_inks }

with test_tabs

const green_overlap = "M64 48h16v8h-16zM64 56h16v8h-16z"

fn open_press() -> BrowserTab {
  tab = open_with(four_inks())
  tab.click("Print")
  tab
}

test "each impression adds its block's inks, the right way round" {
  tab = open_press()
  expect tab.is_visible("After impression 3 of 3, 1,536 of the 1,536 cells match the study.")
  expect drawn(tab, "#00f400") == green_overlap

  tab.click("After impression 1")
  expect tab.is_visible("After impression 1 of 3, 1,520 of the 1,536 cells match the study.")
  expect drawn(tab, "#faf400") == "M32 48h48v8h-48zM32 56h48v8h-48z"
  expect drawn(tab, "#00f400") == "" and drawn(tab, "#7e7b73") == ""

  tab.click("Block 2")
  expect drawn(tab, "#7e7b73") == "M32 64h16v8h-16z" and drawn(tab, "#00f400") == ""
  expect [1, 2, 3].map(n => tab.count(css(".strip button:nth-child({n}) .patch"))) == [1, 2, 5]
}

test "a cell doesn't match the study until it has the last of its inks" {
  tab = open_with(stacked_inks()[..5])
  tab.click("Print")
  tab.click("After impression 3")
  expect tab.is_visible("After impression 3 of 4, 1,534 of the 1,536 cells match the study.")
}

test "the download is the picture that's on show" {
  tab = open_press()
  tab.click("After impression 2")
  file = download(tab, "Download this picture")
  expect file.name == "Trial - {code_on_screen(tab)} - impression 2.svg"
  expect file.body.contains("M32 64h16v8h-16z") and not file.body.contains(green_overlap)
}

test "another order renumbers the blocks, and ends in the same picture" {
  tab = open_press()
  tab.type("Order", "Darkest first")
  expect blocks(tab) == ["Block 1 Black Cyan", "Block 2 Gray", "Block 3 Yellow"]
  expect drawn(tab, "#00f400") == green_overlap
}

test "a print is pulled from a clean sheet, until a picture is chosen" {
  tab = open_press()
  tab.click("Pull a print")
  expect tab.is_visible("A clean sheet.")
  wait(2s)
  expect tab.has_text(css(".caption"), "impression 2 of 3")
  tab.click("After impression 1")
  wait(5s)
  expect tab.has_text(css(".caption"), "impression 1 of 3")
}

test "a print ends properly if the blocks are regrouped while it's being pulled" {
  tab = open_press()
  tab.click("Pull a print")
  wait(2s)
  tab.type("Distance", "1")
  wait(5s)
  expect tab.has_text(css(".caption"), "impression 2 of 2") and tab.is_visible("Pull a print")
}

test "the schedule pairs each guide with the picture after it" {
  tab = open_press()
  file = download(tab, "Download the schedule")
  [intro, first, second, third] =
    file.text().split_text("<section>").list() else panic("not three steps")
  expect file.name == "Trial - {code_on_screen(tab)} - schedule.html"
  expect intro.contains("<b>Plan {code_on_screen(tab)}</b>")
  expect intro.contains("Print 3 blocks") and intro.contains("least 24 mm apart")
  expect first.contains("Block 1: Yellow 100%") and not first.contains("M32 64h16v8h-16z")
  expect second.contains("M400 64h16v8h-16z") and second.contains("M32 64h16v8h-16z")
  expect third.contains("Block 3: Black 100%, Cyan 100%") and third.contains(green_overlap)
}

test "the schedule gives each ink's own strength, and the distance that was chosen" {
  tab = open_with(four_inks())
  tab.type("Strength", "85")
  tab.type("Distance", "4")
  tab.click("Print")
  schedule = download(tab, "Download the schedule").text()
  expect schedule.contains("Block 3: Black 85%, Cyan 100%<")
    and schedule.contains("least 32 mm apart")
}
