import test_tabs { css, open_tab, wait }
import ./bench { blocks, download }
import ./tracing { pages_in }

with test_tabs

test "the page opens on a finished study" {
  tab = open_tab("/")
  expect tab.count(css(".patch")) >= 10
  expect tab.is_visible("10 inks on 5 blocks")
}

test "the example in README runs as shown" {
  set_time_limit(120s)
  tab = open_tab("/")
  expect tab.is_visible("10 inks on 5 blocks") and tab.is_visible("Plan MH6JTX32")
  expect blocks(tab) == [
    "Block 1 Dayflower blue",
    "Block 2 Iron red Ripple blue",
    "Block 3 Vermilion Pine green Plum pink",
    "Block 4 Dawn yellow Indigo Reed green",
    "Block 5 Sumi black",
  ]

  expect tab.is_visible("3 cells · 24 mm")
  tab.type("Distance", "4")
  expect tab.is_visible("10 inks on 6 blocks")
  tab.type("Distance", "3")

  tab.click("Carve")
  tab.click("Block 2")
  expect download(tab, "Download this guide").name == "Fuji at dawn - MH6JTX32 - block 2.svg"
  for_a4 = download(tab, "Download all guides for A4")
  expect for_a4.name == "Fuji at dawn - MH6JTX32 - guides for A4.html"
  expect pages_in(for_a4.text()).size == 20

  tab.click("Print")
  tab.click("Pull a print")
  expect tab.is_visible("A clean sheet.")
  wait(6s)
  expect tab.is_visible("After impression 5 of 5, 1,536 of the 1,536 cells match the study.")
  expect download(tab, "Download the schedule").name == "Fuji at dawn - MH6JTX32 - schedule.html"
}
