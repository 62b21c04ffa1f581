// Opening a study, or painting, when the browser has little or no room to store anything.
import test_tabs { BrowserTab, css, open_blank_tab, open_tab, role }
import ./bench {
  choose, drawn, four_inks, listed, open_file, open_with, paint, saved_study, titled,
}
import ./design { Design }
import ./samples
import ./study { Study }

with test_tabs

// Chromium gives a site this many characters, of which its keys and Stet's notes take a few
// hundred.
const quota = 5 * 1024 * 1024 - 400

// Unlike `set_storage_full`, this lets a smaller text be saved over a larger, as a browser does.
fn fill_storage(tab: BrowserTab, leaving: Int) {
  used = tab.stored_keys(:unsent).sum(key => tab.stored(:unsent, key)?.size else 0)
    + (tab.stored(:local, "woodblock-study")?.size else 0)
  tab.store(:local, "other data", "x".repeat(quota - used - leaving))
}

test "a saved study that can't be listed isn't overwritten by the blank sheet" {
  set_time_limit(120s)
  tab = open_tab("/")
  tab.click("Remove this ink")
  fill_storage(tab, leaving: 0)
  choose(tab, "Blank sheet")
  expect tab.has_text(
    css("dialog .alert"),
    "Untitled study wasn't opened, since this browser has no room",
  )
  expect tab.value("Title") == "Fuji at dawn" and tab.count(css(".replaced button")) == 0
  tab.reload()
  expect saved_study(tab).design.inks == samples.fuji().inks[1..]
}

// Mine takes about 7,000 characters, and Large about 17,000. So with 8,000 to spare there's room to
// list Mine, but not to save Large in its place.
test "however little room there is, and however a study is opened, no saved one is lost" {
  set_time_limit(120s)
  tab = open_tab("/")
  open_file(tab, Study(Design { title: "Large", inks: samples.fuji().inks }))
  open_file(tab, Study(Design { title: "Mine", inks: four_inks() }))
  choose(tab, "Blank sheet")
  way = each("file", "list", "undo", "redo", "list over a sample")
  if way != "list over a sample" { tab.click("Undo") }

  fill_storage(tab, leaving: each(0, 8000))
  match way {
    "file" => open_file(tab, titled("Small"))
    "undo" => tab.click("Undo")
    "redo" => tab.click("Redo")
    else => choose(tab, "Large")
  }

  tab.reload()
  kept = listed(tab) + [saved_study(tab).design.title]
  expect kept.has("Mine") and kept.has("Large")
}

test "a refusal leaves the list, Undo and Redo as they were, to be used once there's room" {
  set_time_limit(120s)
  tab = open_tab("/")
  for title in ["A", "B", "C"] { open_file(tab, titled(title)) }
  tab.click("Undo")
  fill_storage(tab, leaving: 0)
  choose(tab, "Carp and lotus")
  tab.press("escape")
  for button in ["Undo", "Redo", "Undo"] { tab.click(role(:button, button)) }
  expect tab.has_text(css("body"), "C wasn't opened")
  expect saved_study(tab) == titled("B") and listed(tab) == ["C", "A"]

  tab.store(:local, "other data", none)
  (button, title, others) = each(("Undo", "A", "B C"), ("Redo", "C", "B A"))
  tab.click(role(:button, button))
  tab.reload()
  expect saved_study(tab) == titled(title) and listed(tab).join(" ") == others
}

test "a study that an earlier version saved isn't lost either" {
  set_time_limit(120s)
  tab = open_with(samples.fuji().inks)
  fill_storage(tab, leaving: 8000)
  choose(tab, "Blank sheet")
  tab.reload()
  expect tab.is_visible("10 inks on 5 blocks")
}

test "where the browser stores nothing at all, studies still open and trade places" {
  set_time_limit(120s)
  tab = open_blank_tab()
  tab.set_storage_full(true)
  tab.visit("/")
  for title in ["Keep", "A", "B"] { open_file(tab, titled(title)) }
  tab.type("Strength", "50")
  choose(tab, "A")
  tab.type("Strength", "60")
  expect listed(tab) == ["B", "Keep"]
  choose(tab, "B")
  expect tab.value("Strength") == "50" and listed(tab) == ["A", "Keep"]
}

test "painting goes on when the browser has no room to save it" {
  tab = open_with(four_inks())
  tab.set_storage_full(true)
  paint(tab, (47, 31), (47, 31))
  expect drawn(tab, "#000000") == "M144 48h8v8h-8zM144 56h8v8h-8zM408 280h8v8h-8z"
}
