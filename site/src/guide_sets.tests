// Guides are downloaded one by one, and the study may change in between. These tests tell which
// belong together as a carver has to, from what's on the guides.
import test_tabs { BrowserTab, open_tab, wait }
import ./tracing { Drawing, drawings_in }

with test_tabs

data Download { name: Text, drawing: Drawing }

fn download_guide(tab: BrowserTab, number: Int) -> Download {
  tab.click("Carve")
  tab.click("Block {number}")
  wait(1s)  // Chromium drops any download after the tenth in one second.
  earlier = tab.downloads().size
  tab.click("Download this guide")
  file = tab.downloads()[earlier]
  Download { name: file.name, drawing: drawings_in(file.text())[0] }
}

fn choose_order(tab: BrowserTab, order: Str) {
  tab.click("Print")
  tab.type("Order", order)
}

test "guides from before and after a change of order don't look like one set" {
  tab = open_tab("/")
  first = download_guide(tab, 2)
  choose_order(tab, "Darkest first")
  second = download_guide(tab, 4)
  for (guide, number) in [(first, 2), (second, 4)] {
    captions = guide.drawing.captions
    expect captions.has("Iron red, Ripple blue")
    expect captions.has("Fuji at dawn") and captions.has("Block {number} of 5")
    expect guide.name == "Fuji at dawn - {guide.drawing.code()} - block {number}.svg"
  }

  expect first.drawing.code() != second.drawing.code()
  choose_order(tab, "Lightest first")
  expect download_guide(tab, 4).drawing.code() == first.drawing.code()
}
