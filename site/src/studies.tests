import test_tabs { css, open_tab, role }
import ./bench { blocks, four_inks, open_with }

with test_tabs

test "a sample replaces the study, and Undo brings that back" {
  tab = open_with(four_inks())
  tab.click("Studies")
  tab.click("Carp and lotus")
  expect tab.is_visible("11 inks on 6 blocks")
  tab.click("Undo")
  expect tab.is_visible("4 inks on 3 blocks")
}

test "a blank study can be opened from any stage" {
  tab = open_with(four_inks())
  tab.click(each("Carve", "Print", "Slip"))
  tab.click("Block 3")
  tab.click("Studies")
  tab.click("Blank sheet")
  expect tab.is_visible("The sheet is still blank")
  tab.click("Undo")
  expect tab.count(css(".choices button")) == 3
}

test "a saved file opens again, with its title and its distance" {
  tab = open_with(four_inks())
  tab.type("Distance", "2")
  tab.click("Studies")
  tab.type("Title", "Stripes")
  tab.click("Save as a file")
  file = tab.downloads()[0]
  expect file.name == "Stripes - study.json"
  tab.click("Blank sheet")

  tab.click("Studies")
  tab.add_file(file.name, "application/json", file.body)
  tab.type(css("input[type=file]"), file.name)
  expect blocks(tab) == ["Block 1 Yellow", "Block 2 Black Cyan Gray"]
  tab.click("Studies")
  expect tab.value("Title") == "Stripes"
}

test "a file that isn't a study changes nothing" {
  tab = open_with(four_inks())
  tab.click("Studies")
  tab.add_file("menu.json", "application/json", `{"title": "Lunch"}`.bytes)
  tab.type(css("input[type=file]"), "menu.json")
  expect tab.has_text(role(:alert), "menu.json isn't a study")
  tab.click("Close")
  expect tab.is_visible("4 inks on 3 blocks") and tab.is_disabled("Undo")
}

test "looking at a sample in a second tab doesn't lose the first tab's study" {
  tab = open_with(four_inks())
  other = open_tab("/")
  other.click("Studies")
  other.click("Carp and lotus")
  other.close()
  expect tab.is_visible("11 inks on 6 blocks") and tab.is_disabled("Undo")

  tab.click("Studies")
  tab.click("Trial")
  expect tab.is_visible("4 inks on 3 blocks")
}
