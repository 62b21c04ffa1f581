import test_tabs { css, open_blank_tab, open_tab }
import ./bench { drawn, four_inks, open_with }

with test_tabs

test "the page opens on a finished study" {
  tab = open_tab("/")
  expect tab.count(css(".patch")) >= 10
  expect tab.is_visible("10 inks on 5 blocks")
}

test "the sheet shows green where yellow and cyan overlap" {
  tab = open_with(four_inks())
  expect drawn(tab, "#faf400") == "M32 48h32v8h-32zM32 56h32v8h-32z"
  expect drawn(tab, "#00f400") == "M64 48h16v8h-16zM64 56h16v8h-16z"
}

test "a saved study that can't be read is set aside, and not overwritten" {
  tab = open_blank_tab()
  tab.store(:local, "woodblock-study", "smudged")
  tab.visit("/")
  tab.type("Distance", "1")
  expect tab.is_visible("10 inks on 4 blocks")
  expect tab.stored(:local, "woodblock-study.unread") == "smudged"
}

test "every stage fits a phone and a tablet" {
  set_time_limit(120s)
  tab = open_tab("/")
  tab.resize(each(360, 820), 800)
  for stage in ["Paint", "Carve", "Print", "Slip"] {
    tab.click(stage)
    expect not tab.overflows_horizontally(css("html"))
  }
}

test "the page survives being used at random" {
  set_time_limit(120s)
  tab = open_with(four_inks())
  tab.click(each("Paint", "Print"))
  tab.run_random_steps(40)
}
