import test_tabs { css }
import ./bench { four_inks, mark, open_with }
import ./samples

with test_tabs

test "the other inks are listed by their gaps, nearest first" {
  tab = open_with(four_inks())
  tab.type("Distance", "8")
  expect tab.texts(css(".near .neighbor")) == ["Cyan 4.0 cells"]
  expect tab.texts(css(".far .neighbor")) == ["Yellow 8.0 cells", "Gray 12.0 cells"]
  tab.click("Paint with Yellow")
  expect tab.texts(css(".near .neighbor")) == ["Cyan overlaps", "Gray touches"]
}

test "pointing at an ink marks where it comes closest" {
  tab = open_with(four_inks())
  tab.hover(css(".neighbor", showing: "Cyan"))
  expect tab.attribute(css("path.gap"), "d") == "M108 52L148 52"
  tab.hover("Brush")
  expect tab.count(css("path.gap")) == 0
}

test "the clearance reaches the distance on each side of the outline" {
  tab = open_with(four_inks())
  tab.click("Show clearance")
  expect tab.attribute(css(".reach"), "stroke-width") == "48"
  tab.click("Paint with Gray")
  expect tab.attribute(css(".clearance :first-child"), "d") == "M32 64h16v8h-16z"
}

test "an ink that's unused or alone has no gaps" {
  expect open_with(samples.blank().inks).has_text(css("main"), "Paint with it, and")
  expect open_with(four_inks()[..1]).is_visible("It's the only ink on the sheet so far.")
}

test "an ink that's far enough away isn't offered if a carved block parts them" {
  tab = open_with(four_inks())
  mark(tab, 3)
  tab.click("Paint")
  expect tab.texts(css(".far .neighbor")) == ["Cyan 4.0 cells"]
  expect tab.texts(css(".parted .neighbor")) == ["Yellow 8.0 cells", "Gray 12.0 cells"]
  tab.click("Paint with Gray")
  expect tab.texts(css(".far")) == ["None"]
  expect tab.texts(css(".parted .neighbor")) == ["Black 12.0 cells"]
}
