import test_tabs { css, open_tab }

with test_tabs

test "the page opens on a finished study" {
  tab = open_tab("/")
  expect tab.count(css(".patch")) >= 10
  expect tab.is_visible("10 inks on 5 blocks")
}
