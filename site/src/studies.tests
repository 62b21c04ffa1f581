import test_tabs { BrowserTab, css, open_tab, role }
import ./bench { blocks, choose, choose_order, download, four_inks, listed, open_file, open_with, pick_file, stacked_inks }
import ./design { Design }
import ./study_file

with test_tabs

test "a sample replaces the study, and Undo brings that back" {
  tab = open_with(four_inks())
  choose(tab, "Carp and lotus")
  expect tab.is_visible("11 inks on 6 blocks")
  tab.click("Undo")
  expect tab.is_visible("4 inks on 3 blocks")
}

test "a blank sheet or a sample opens at 3 cells, lightest first" {
  tab = open_with(four_inks())
  choose_order(tab, "Darkest first")
  tab.type("Distance", "7")
  choose(tab, each("Blank sheet", "Carp and lotus"))
  study = study_file.parse(as_file(tab)) else panic("it can't be read")
  expect study.distance == 3 and study.order == :lightest_first
}

test "a sample is untouched if only its distance or order changed" {
  tab = open_tab("/")
  choose_order(tab, "Darkest first")
  tab.type("Distance", "7")
  choose(tab, "Blank sheet")
  expect listed(tab).is_empty()
}

test "a blank study can be opened from any stage" {
  tab = open_with(four_inks())
  tab.click(each("Carve", "Print", "Slip"))
  tab.click("Block 3")
  choose(tab, "Blank sheet")
  expect tab.is_visible("The sheet is still blank")
  tab.click("Undo")
  expect tab.count(css(".choices button")) == 3
}

test "a saved file opens again, with its title and its distance" {
  tab = open_with(four_inks())
  tab.type("Distance", "2")
  tab.click("Studies")
  tab.type("Title", "Stripes")
  file = download(tab, "Save as a file")
  expect file.name == "Stripes - study.json"
  tab.click("Blank sheet")

  tab.click("Studies")
  pick_file(tab, file.name, file.text())
  expect blocks(tab) == ["Block 1 Yellow", "Block 2 Black Cyan Gray"]
  tab.click("Studies")
  expect tab.value("Title") == "Stripes"
}

test "a file that isn't a study changes nothing" {
  tab = open_with(four_inks())
  tab.click("Studies")
  pick_file(tab, "menu.json", `{"title": "Lunch"}`)
  expect tab.has_text(role(:alert), "menu.json isn't a study")
  tab.click("Close")
  expect tab.is_visible("4 inks on 3 blocks") and tab.is_disabled("Undo")
}

test "looking at a sample in a second tab doesn't lose the first tab's study" {
  tab = open_with(four_inks())
  other = open_tab("/")
  choose(other, "Carp and lotus")
  other.close()
  expect tab.is_visible("11 inks on 6 blocks") and tab.is_disabled("Undo")

  choose(tab, "Trial")
  expect tab.is_visible("4 inks on 3 blocks")
}

fn open_from_file(tab: BrowserTab, title: Str) {
  open_file(tab, Study(Design { title, inks: stacked_inks() }))
}

// All that there is to the open study.
fn as_file(tab: BrowserTab) -> Text {
  tab.click("Studies")
  file = download(tab, "Save as a file")
  tab.click("Close")
  file.text()
}

test "a replaced study can be had back whole without Undo, whatever replaced it, and wherever" {
  set_time_limit(120s)
  tab = open_with(four_inks())
  open_from_file(tab, "Mine")
  tab.type("Distance", "7")
  mine = as_file(tab)

  replacer = if each(false, true) { open_tab("/") } else { tab }
  match each(0..4) {
    0 => choose(replacer, "Blank sheet")
    1 => choose(replacer, "Trial")
    2 => open_from_file(replacer, "Theirs")
    else => for sample in samples.all() { choose(replacer, sample.title) }
  }

  tab.reload()
  expect as_file(tab) != mine
  choose(tab, "Mine")
  expect as_file(tab) == mine
}

test "untouched samples aren't kept, and the open study isn't offered" {
  tab = open_with(four_inks())
  for label in ["Blank sheet", "Carp and lotus", "Fuji at dawn"] { choose(tab, label) }
  tab.click("Studies")
  expect tab.texts(css(".replaced button")) == ["Trial"]
  tab.click("Trial")
  tab.click("Studies")
  expect tab.count(css(".replaced button")) == 0
}

// A file's name can have 255 bytes, and Chromium adds ".crdownload" while it's being written.
test "a study whose file gave it a very long title can still be downloaded" {
  set_time_limit(120s)
  tab = open_with(four_inks())
  file = study_file.write(Study(Design { title: "富".repeat(100), inks: four_inks() }))
  tab.click("Studies")
  pick_file(tab, "long.json", file)
  expect as_file(tab) == file
  expect tab.downloads()[0].name == "{"富".repeat(60)} - study.json"
}
