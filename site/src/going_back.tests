// Going back to a replaced study, from the list or by Undo and Redo.
import test_tabs { BrowserTab, open_tab }
import ./bench { choose, listed, open_file, saved_study, titled }

with test_tabs

fn open_files(titles: [Text]) -> BrowserTab {
  tab = open_tab("/")
  for title in titles { open_file(tab, titled(title)) }
  tab
}

fn expect_open(tab: BrowserTab, title: Str, strength: Int = 100) {
  expect saved_study(tab).design.title == title and tab.value("Strength") == "{strength}"
}

// From the first number down to the last.
fn series(first: Int, last: Int) -> List<Text> {
  List.filled_by(first - last + 1, i => "S{first - i}")
}

test "switching between two studies leaves no old copies, and pushes no other out" {
  set_time_limit(120s)
  tab = open_files(["Keep", "A", "B"])
  for turn in 0..20 {
    tab.type("Strength", "{10 + turn}")
    choose(tab, if turn % 2 == 0 { "A" } else { "B" })
  }

  tab.reload()
  expect_open(tab, "B", strength: 28)
  expect listed(tab) == ["A", "Keep"]
  choose(tab, "A")
  expect_open(tab, "A", strength: 29)
}

test "a look at the oldest study of a full list loses none, and a new file drops the last" {
  set_time_limit(120s)
  tab = open_files(series(13, 1).reversed())
  expect listed(tab) == series(12, 1)
  choose(tab, "S1")
  expect listed(tab) == series(13, 2)
  tab.click("Undo")
  expect_open(tab, "S13")
  expect listed(tab) == ["S1"] + series(12, 2)

  tab.click("Redo")
  tab.click("Undo")
  tab.reload()
  expect_open(tab, "S13")
  expect listed(tab) == ["S1"] + series(12, 2)
  open_file(tab, titled("S14"))
  expect listed(tab) == ["S13", "S1"] + series(12, 3)
}

test "a look at a sample, taken back by Undo, leaves nothing in the list" {
  set_time_limit(120s)
  tab = open_files(["Keep", "A"])
  for turn in 0..20 {
    choose(tab, "Carp and lotus")
    tab.click("Undo")
    tab.type("Strength", "{10 + turn}")
  }

  tab.reload()
  expect_open(tab, "A", strength: 29)
  expect listed(tab) == ["Keep"]
}
