// The page under random use, and with the study that takes the most work.
import test_tabs { css }
import ./bench { erase, four_inks, open_carved_pair, open_with, paint }
import ./sketches { box, ink }

with test_tabs

test "the page survives being used at random" {
  set_time_limit(120s)
  tab = open_with(four_inks())
  tab.click(each("Paint", "Print"))
  tab.run_random_steps(40)
}

test "so it does on a phone, with spare wood" {
  set_time_limit(120s)
  tab = open_carved_pair()
  erase(tab, 1, 0)
  tab.resize(360, 800)
  tab.click("Carve")
  tab.run_random_steps(40)
}

// Large areas that never touch take the longest to measure.
test "twelve large inks can be painted on, regrouped and slipped" {
  set_time_limit(120s)
  tab = open_with(List.filled_by(12, i => ink("Wash {i}", "#eeddcc", box(i % 2 * 26, 0, 22, 32))))
  expect tab.is_visible("12 inks on 6 blocks")
  paint(tab, (23, 31), (23, 30))
  expect tab.is_visible("12 inks on 7 blocks")
  tab.type("Strength", "50")
  expect tab.is_visible("50%")
  tab.type("Distance", "5")
  expect tab.is_visible("12 inks on 12 blocks")
  tab.click("Slip")
  tab.type("Across", "3")
  expect tab.count(css("tbody tr")) == 12
}
