import json
import test_tabs { css, open_tab, role }
import ./bench {
  as_file, blocks, choose, choose_order, code_on_screen, download, four_inks, listed, open_with,
  pick_file, saved_study, titled, wait_out_double_click,
}
import ./design { Design }
import ./study_file

with test_tabs

test "a sample replaces the study, and Undo brings that back" {
  tab = open_with(four_inks())
  choose(tab, "Carp and lotus")
  expect tab.is_visible("11 inks on 6 blocks")
  tab.click("Undo")
  expect tab.is_visible("4 inks on 3 blocks")
}

test "choosing the study that's open only closes the dialog, and takes up the first ink" {
  tab = open_tab("/")
  tab.click("Paint with Indigo")
  choose(tab, "Fuji at dawn")
  expect tab.count(css("dialog")) == 0 and not tab.has_text(css("body"), "Opened")
  expect tab.is_disabled("Undo") and tab.value("Ink name") == "Dawn yellow"
  wait_out_double_click()
  expect listed(tab).is_empty()

  choose(tab, "Carp and lotus")
  expect tab.has_text(css("body"), "Opened Carp and lotus. Undo brings back the study before it.")
}

test "a blank sheet or a sample opens at 3 cells, lightest first" {
  tab = open_with(four_inks())
  choose_order(tab, "Darkest first")
  tab.type("Distance", "7")
  choose(tab, each("Blank sheet", "Carp and lotus"))
  study = study_file.parse(as_file(tab)) else panic("it can't be read")
  expect study.distance == 3 and study.order == :lightest_first
}

test "a blank study can be opened from any stage" {
  tab = open_with(four_inks())
  tab.click(each("Carve", "Print", "Slip"))
  tab.click("Block 3")
  choose(tab, "Blank sheet")
  expect tab.is_visible("The sheet is still blank")
  tab.click("Undo")
  expect tab.count(css(".choices button")) == 3
}

test "a saved file opens again, with its title and its distance" {
  tab = open_with(four_inks())
  tab.type("Distance", "2")
  tab.click("Studies")
  tab.type("Title", "Stripes")
  file = download(tab, "Save as a file")
  expect file.name == "Stripes - study.json"
  tab.click("Blank sheet")

  tab.click("Studies")
  pick_file(tab, file.name, file.text())
  expect blocks(tab) == ["Block 1 Yellow", "Block 2 Black Cyan Gray"]
  tab.click("Studies")
  expect tab.value("Title") == "Stripes"
}

test "a file that isn't a study changes nothing" {
  tab = open_with(four_inks())
  tab.click("Studies")
  pick_file(tab, "menu.json", `{"title": "Lunch"}`)
  expect tab.has_text(role(:alert), "menu.json isn't a study")
  tab.click("Close")
  expect tab.is_visible("4 inks on 3 blocks") and tab.is_disabled("Undo")
}

test "a file can have a million bytes, and no more" {
  set_time_limit(120s)
  good = study_file.write(titled("Big"))
  tab = open_tab("/")
  tab.click("Studies")
  pick_file(tab, "big.json", good + " ".repeat(1_000_001 - good.size))
  expect tab.texts(css("dialog .alert"))
    == ["big.json isn't a study that this page can read. Nothing was changed."]
  tab.click("Close")
  expect tab.is_visible("10 inks on 5 blocks") and tab.is_disabled("Undo")

  tab.click("Studies")
  pick_file(tab, "big.json", good + " ".repeat(1_000_000 - good.size))
  expect saved_study(tab) == titled("Big") and tab.is_visible("2 inks on 1 block")
}

// A file's name can have 255 bytes, and Chromium adds ".crdownload" while it's being written.
test "a study whose file gave it a very long title can still be downloaded" {
  set_time_limit(120s)
  tab = open_with(four_inks())
  file = study_file.write(Study(Design { title: "富".repeat(100), inks: four_inks() }))
  tab.click("Studies")
  pick_file(tab, "long.json", file)
  expect as_file(tab) == file
  expect tab.downloads()[0].name == "{"富".repeat(60)} - study.json"
}

test "a file from before blocks could be marked opens with nothing carved, and with its code" {
  row = ".".repeat(48)
  inks = [("#ffff00", "#{row[1..]}"), ("#0000ff", "....#{row[5..]}")].map(((pigment, first)) => {
    rows = json.encode([first] + List.filled(31, row))
    `{"name":"Ink","pigment":"PIGMENT","strength":100,"rows":ROWS}`
      .replace("PIGMENT", pigment)
      .replace("ROWS", rows)
  })

  tab = open_with(four_inks())
  tab.click("Studies")
  pick_file(
    tab,
    "old.json",
    `{"title":"Old","distance":3,"order":"lightest_first","inks":[INKS]}`.replace(
      "INKS",
      inks.join(","),
    ),
  )
  expect code_on_screen(tab) == "TJ3RCHM9" and tab.is_visible("0 carved, 1 left to carve")
}
