import test_tabs { BrowserTab, css, open_tab }
import ./bench { drawn, four_inks, open_with, picture_on_screen, stacked_inks }

with test_tabs

// Yellow, on the first block, lands 2 mm to the right.
fn open_slip() -> BrowserTab {
  tab = open_with(four_inks())
  tab.click("Slip")
  tab.type("Up or down", "0")
  tab
}

test "the slipped ink moves, and the others stay" {
  tab = open_slip()
  expect drawn(tab, "#faf400") == "M34 48h30v8h-30zM34 56h30v8h-30z"
  expect drawn(tab, "#00f400") == "M64 48h18v8h-18zM64 56h18v8h-18z"
  expect drawn(tab, "#000000") == "M144 48h8v8h-8zM144 56h8v8h-8z"
  expect tab.texts(css(".totals div"))
    == ["Bare paper 32 mm²", "Wrong color 32 mm²", "Stray ink 0 mm²"]
}

test "with no slip, the print is the study, however many inks overlap" {
  tab = open_with(stacked_inks())
  study = picture_on_screen(tab, ".easel")
  tab.click("Slip")
  tab.type("Across", "0")
  tab.type("Up or down", "0")
  expect picture_on_screen(tab, ".misprint") == study
}

test "inks that share a block slip together" {
  tab = open_slip()
  tab.click("Block 3")
  tab.type("Across", "-1")
  tab.click("Pick out the flaws")
  expect tab.texts(css(".offset output")) == ["1 mm left", "in place"]
  expect tab.attribute(css("path.flaw-bare"), "d")
    == "M111 48h1v8h-1zM151 48h1v8h-1zM111 56h1v8h-1zM151 56h1v8h-1z"
}

test "the table has each block, with the barest first" {
  tab = open_slip()
  tab.type("Across", "0")
  tab.type("Up or down", "1")
  expect tab.texts(css("tbody tr"))
    == ["3 Black, Cyan 40 16 56", "1 Yellow 32 32 32", "2 Gray 16 0 16"]
}

test "dragging the picture moves the impression, up to the limit" {
  tab = open_slip()
  tab.point_at(css(".misprint"), 200.0, 200.0)
  tab.pointer_down()
  tab.point_at(css(".misprint"), 203.0, 150.0)
  tab.pointer_up()
  tab.point_at(css(".misprint"), 100.0, 100.0)
  expect tab.texts(css(".offset output")) == ["5 mm right", "6 mm up"]
}

fn expect_settings(tab: BrowserTab, block: Str, shift: [Text], picks_out_flaws: Bool) {
  expect tab.attribute(block, "aria-pressed") == "true"
  expect tab.texts(css(".offset output")) == shift
  expect tab.is_checked("Pick out the flaws") == picks_out_flaws
}

test "its settings outlast the stage but not a reload, and aren't steps of Undo" {
  set_time_limit(120s)
  tab = open_tab("/")
  tab.click("Slip")
  expect_settings(tab, "Block 1", ["2 mm right", "1 mm down"], false)
  tab.click("Block 3")
  tab.type("Across", "-4")
  tab.click("Pick out the flaws")
  tab.click("Paint")
  tab.click("Slip")
  expect_settings(tab, "Block 3", ["4 mm left", "1 mm down"], true)
  expect tab.is_disabled("Undo")

  tab.reload()
  tab.click("Slip")
  expect_settings(tab, "Block 1", ["2 mm right", "1 mm down"], false)
}
