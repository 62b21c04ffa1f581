// The list under "Replaced earlier": what goes in it, and going back to a study, from the list or
// by Undo and Redo. full_storage.tests has what happens when there's no room for it.
import json
import random
import test_tabs { BrowserTab, css, open_tab, wait }
import ./bench {
  as_file, blocks, choose, choose_order, four_inks, listed, mark, open_file, open_with, saved_study,
  stacked_inks, titled,
}
import ./design { Design }
import ./samples
import ./study { Study }
import ./study_file { SavedStudy, to_saved }

with test_tabs

fn open_files(titles: [Text]) -> BrowserTab {
  tab = open_tab("/")
  for title in titles { open_file(tab, titled(title)) }
  tab
}

fn expect_open(tab: BrowserTab, title: Str, strength: Int = 100) {
  expect saved_study(tab).design.title == title and tab.value("Strength") == "{strength}"
}

fn stored_list(tab: BrowserTab) -> List<SavedStudy> {
  text = tab.stored(:unsent, "woodblock-drawer") else panic("no list is kept")
  json.decode<List<SavedStudy>>(text)
}

// From the first number down to the last.
fn series(first: Int, last: Int) -> List<Text> {
  List.filled_by(first - last + 1, i => "S{first - i}")
}

test "untouched samples aren't kept, and the open study isn't offered" {
  tab = open_with(four_inks())
  for label in ["Blank sheet", "Carp and lotus", "Fuji at dawn"] { choose(tab, label) }
  tab.click("Studies")
  expect tab.texts(css(".replaced button")) == ["Trial"]
  tab.click("Trial")
  tab.click("Studies")
  expect tab.count(css(".replaced button")) == 0
}

test "a sample is untouched if only its distance or order changed" {
  tab = open_tab("/")
  choose_order(tab, "Darkest first")
  tab.type("Distance", "7")
  choose(tab, "Blank sheet")
  expect listed(tab).is_empty()
}

test "a sample with a carved block is kept among the replaced studies" {
  set_time_limit(120s)
  tab = open_tab("/")
  mark(tab, 2)
  choose(tab, "Blank sheet")
  tab.reload()
  tab.click("Studies")
  expect tab.texts(css(".replaced button")) == ["Fuji at dawn"]
  tab.click(css(".replaced button"))
  expect blocks(tab)[1] == "Block 2 Carved A Iron red Ripple blue"
}

test "looking at a sample in a second tab doesn't lose the first tab's study" {
  tab = open_with(four_inks())
  other = open_tab("/")
  choose(other, "Carp and lotus")
  other.close()
  expect tab.is_visible("11 inks on 6 blocks") and tab.is_disabled("Undo")

  choose(tab, "Trial")
  expect tab.is_visible("4 inks on 3 blocks")
}

fn open_from_file(tab: BrowserTab, title: Str) {
  open_file(tab, Study(Design { title, inks: stacked_inks() }))
}

test "a replaced study can be had back whole without Undo, whatever replaced it, and wherever" {
  set_time_limit(120s)
  tab = open_with(four_inks())
  open_from_file(tab, "Mine")
  tab.type("Distance", "7")
  mine = as_file(tab)

  replacer = if each(false, true) { open_tab("/") } else { tab }
  match each(0..4) {
    0 => choose(replacer, "Blank sheet")
    1 => choose(replacer, "Trial")
    2 => open_from_file(replacer, "Theirs")
    else => for sample in samples.all() { choose(replacer, sample.title) }
  }

  tab.reload()
  expect as_file(tab) != mine
  choose(tab, "Mine")
  expect as_file(tab) == mine
}

test "switching between two studies leaves no old copies, and pushes no other out" {
  set_time_limit(120s)
  tab = open_files(["Keep", "A", "B"])
  for turn in 0..20 {
    tab.type("Strength", "{10 + turn}")
    choose(tab, if turn % 2 == 0 { "A" } else { "B" })
  }

  tab.reload()
  expect_open(tab, "B", strength: 28)
  expect listed(tab) == ["A", "Keep"]
  choose(tab, "A")
  expect_open(tab, "A", strength: 29)
}

test "a look at the oldest study of a full list loses none, and a new file drops the last" {
  set_time_limit(120s)
  tab = open_files(series(13, 1).reversed())
  expect listed(tab) == series(12, 1)
  choose(tab, "S1")
  expect listed(tab) == series(13, 2)
  tab.click("Undo")
  expect_open(tab, "S13")
  expect listed(tab) == ["S1"] + series(12, 2)

  tab.click("Redo")
  tab.click("Undo")
  tab.reload()
  expect_open(tab, "S13")
  expect listed(tab) == ["S1"] + series(12, 2)
  open_file(tab, titled("S14"))
  expect listed(tab) == ["S13", "S1"] + series(12, 3)
}

test "a look at a sample, taken back by Undo, leaves nothing in the list" {
  set_time_limit(120s)
  tab = open_files(["Keep", "A"])
  for turn in 0..20 {
    choose(tab, "Carp and lotus")
    tab.click("Undo")
    tab.type("Strength", "{10 + turn}")
  }

  tab.reload()
  expect_open(tab, "A", strength: 29)
  expect listed(tab) == ["Keep"]
}

test "a listed study that can't be read is left out, and the others still trade places" {
  set_time_limit(120s)
  tab = open_files(["A", "B", "C"])
  [b, a] = stored_list(tab).map(saved => json.encode(saved)) else panic("two should be listed")
  tab.store(:unsent, "woodblock-drawer", "[{b.replace("#ff0000", "red")},{a}]")
  tab.reload()
  expect_open(tab, "C")
  expect listed(tab) == ["A"]

  choose(tab, "A")
  tab.reload()
  expect_open(tab, "A")
  expect listed(tab) == ["C"]
}

type Step = new_file | sample | go_back | repaint | undo | redo | reload

// Undo needs some steps since the last reload, and Redo an Undo just before it.
const mix: List<Step> = Step.all + [:go_back, :go_back, :undo, :undo, :undo, :redo, :redo]

// A study's title, and the strength of its first ink. No two that are worked on have one title.
type Version = (Text, Int)

const fuji: Version = ("Fuji at dawn", 42)

// The rule, in the owner's words.
data Model { open: Version, listed: List<Version>, past: List<Version>, future: List<Version> }

fn Model.show(edit self, next: Version) {
  if next.0 != @open.0 {
    @listed.retain(other => other != next)
    if @open != fuji { @listed.insert(0, @open) }
    if @listed.size > 12 { @listed.truncate(12) }
  }

  @open = next
}

fn Model.step_to(edit self, next: Version) {
  if next == @open { return }
  @past.push(@open)
  @future.clear()
  @show(next)
}

fn kept_list(tab: BrowserTab) -> List<Version> {
  stored_list(tab).map(saved => {
    design = (saved.study() else panic("a listed study can't be read")).design
    (design.title, Int(design.inks[0].strength))
  })
}

test "the list follows a plain model, however studies are opened and gone back to" {
  set_time_limit(120s)
  (size, seed) = each((2, 1), (11, 2), (12, 3), (12, 4))
  var dice = random.new(seed)
  titles = series(size, 1)
  var model = Model { open: fuji, listed: titles.map(title => (title, 100)), past: [], future: [] }
  tab = open_tab("/")
  tab.store(:unsent, "woodblock-drawer", json.encode(titles.map(title => to_saved(titled(title)))))
  for i in 0..30 {
    before = copy model
    match if i == 0 { Step.go_back } else { mix[dice.below(mix.size)] } {
      :new_file => {
        open_file(tab, titled("New {i}"))
        model.step_to(("New {i}", 100))
      }
      :sample => {
        choose(tab, fuji.0)
        model.step_to(fuji)
      }
      :go_back => if not model.listed.is_empty() {
        position = dice.below(model.listed.size)
        choose(tab, css(".replaced button:nth-child({position + 1})"))
        model.step_to(before.listed[position])
      }
      :repaint => if model.open != fuji {
        tab.type("Strength", "{10 + i}")
        model.step_to((model.open.0, 10 + i))
      }
      :undo => if model.past.pop() is some(earlier) {
        tab.click("Undo")
        model.future.push(model.open)
        model.show(earlier)
      }
      :redo => if model.future.pop() is some(later) {
        tab.click("Redo")
        model.past.push(model.open)
        model.show(later)
      }
      :reload => {
        tab.reload()
        model = Model { ..model, past: [], future: [] }
      }
    }

    wait(1s)
    expect_open(tab, model.open.0, strength: model.open.1)
    expect kept_list(tab) == model.listed

    // Whatever the model says, going back to a listed study loses none.
    if before.listed.has(model.open) {
      kept = kept_list(tab) + [model.open, fuji]
      expect (before.listed + [before.open]).all(study => kept.has(study))
    }
  }
}
