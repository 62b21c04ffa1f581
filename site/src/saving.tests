// What the browser keeps of the open study, including what earlier versions of the page left.
import test_tabs { css, open_blank_tab, open_tab }
import ./bench { four_inks }
import ./design { Design }
import ./study { Study }
import ./study_file

with test_tabs

test "a saved study that can't be read is set aside, and not overwritten" {
  tab = open_tab("/")
  tab.store(:unsent, "woodblock-study", "smudged")
  tab.reload()
  expect tab.has_text(css(".alert"), "couldn't be read")
  tab.type("Distance", "1")
  expect tab.is_visible("10 inks on 4 blocks")
  expect tab.stored(:unsent, "woodblock-study.unread") == "smudged"
}

test "a study that an earlier version saved is opened, and doesn't undo later work" {
  tab = open_blank_tab()
  saved = study_file.write(Study(Design { title: "Trial", inks: four_inks() }))
  tab.store(:local, "woodblock-study", saved)
  tab.visit("/")
  expect tab.is_visible("4 inks on 3 blocks")
  tab.type("Distance", "2")
  tab.reload()
  expect tab.is_visible("4 inks on 2 blocks")
}

test "if that one can't be read, the page says so, and leaves it where it is" {
  tab = open_blank_tab()
  tab.store(:local, "woodblock-study", "smudged")
  tab.visit("/")
  expect tab.has_text(css(".alert"), "couldn't be read")
  tab.type("Distance", "1")
  expect tab.count(css(".alert")) == 0 and tab.stored(:local, "woodblock-study") == "smudged"
}
