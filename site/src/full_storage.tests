// Opening a study when the browser has little or no room to store anything.
import test_tabs { BrowserTab, open_tab }
import ./bench { choose, saved_study }
import ./samples

with test_tabs

// Chromium gives a site this many characters, of which its keys and Stet's notes take a few
// hundred.
const quota = 5 * 1024 * 1024 - 400

// Unlike `set_storage_full`, this lets a smaller text be saved over a larger, as a browser does.
fn fill_storage(tab: BrowserTab, leaving: Int) {
  used = tab.stored_keys(:unsent).sum(key => tab.stored(:unsent, key)?.size else 0)
  tab.store(:local, "other data", "x".repeat(quota - used - leaving))
}

test "a saved study that can't be listed isn't overwritten by the blank sheet" {
  set_time_limit(120s)
  tab = open_tab("/")
  tab.click("Remove this ink")
  fill_storage(tab, leaving: 0)
  choose(tab, "Blank sheet")
  tab.reload()
  expect saved_study(tab).design.inks == samples.fuji().inks[1..]
}
