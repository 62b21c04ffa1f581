// Going back to a replaced study, from the list or by Undo and Redo.
import json
import random
import test_tabs { BrowserTab, css, open_tab, wait }
import ./bench { choose, listed, open_file, saved_study, titled }
import ./study_file { SavedStudy, to_saved }

with test_tabs

fn open_files(titles: [Text]) -> BrowserTab {
  tab = open_tab("/")
  for title in titles { open_file(tab, titled(title)) }
  tab
}

fn expect_open(tab: BrowserTab, title: Str, strength: Int = 100) {
  expect saved_study(tab).design.title == title and tab.value("Strength") == "{strength}"
}

// From the first number down to the last.
fn series(first: Int, last: Int) -> List<Text> {
  List.filled_by(first - last + 1, i => "S{first - i}")
}

test "switching between two studies leaves no old copies, and pushes no other out" {
  set_time_limit(120s)
  tab = open_files(["Keep", "A", "B"])
  for turn in 0..20 {
    tab.type("Strength", "{10 + turn}")
    choose(tab, if turn % 2 == 0 { "A" } else { "B" })
  }

  tab.reload()
  expect_open(tab, "B", strength: 28)
  expect listed(tab) == ["A", "Keep"]
  choose(tab, "A")
  expect_open(tab, "A", strength: 29)
}

test "a look at the oldest study of a full list loses none, and a new file drops the last" {
  set_time_limit(120s)
  tab = open_files(series(13, 1).reversed())
  expect listed(tab) == series(12, 1)
  choose(tab, "S1")
  expect listed(tab) == series(13, 2)
  tab.click("Undo")
  expect_open(tab, "S13")
  expect listed(tab) == ["S1"] + series(12, 2)

  tab.click("Redo")
  tab.click("Undo")
  tab.reload()
  expect_open(tab, "S13")
  expect listed(tab) == ["S1"] + series(12, 2)
  open_file(tab, titled("S14"))
  expect listed(tab) == ["S13", "S1"] + series(12, 3)
}

test "a look at a sample, taken back by Undo, leaves nothing in the list" {
  set_time_limit(120s)
  tab = open_files(["Keep", "A"])
  for turn in 0..20 {
    choose(tab, "Carp and lotus")
    tab.click("Undo")
    tab.type("Strength", "{10 + turn}")
  }

  tab.reload()
  expect_open(tab, "A", strength: 29)
  expect listed(tab) == ["Keep"]
}

type Step = new_file | sample | go_back | repaint | undo | redo | reload

// Undo needs some steps since the last reload, and Redo an Undo just before it.
const mix: List<Step> = Step.all + [:go_back, :go_back, :undo, :undo, :undo, :redo, :redo]

// A study's title, and the strength of its first ink. No two that are worked on have one title.
type Version = (Text, Int)

const fuji: Version = ("Fuji at dawn", 42)

// The rule, in the owner's words.
data Model { open: Version, listed: List<Version>, past: List<Version>, future: List<Version> }

fn Model.show(edit self, next: Version) {
  if next.0 != @open.0 {
    @listed.retain(other => other != next)
    if @open != fuji { @listed.insert(0, @open) }
    if @listed.size > 12 { @listed.truncate(12) }
  }

  @open = next
}

fn Model.step_to(edit self, next: Version) {
  if next == @open { return }
  @past.push(@open)
  @future.clear()
  @show(next)
}

fn kept_list(tab: BrowserTab) -> List<Version> {
  text = tab.stored(:unsent, "woodblock-drawer") else panic("no list is kept")
  json.decode<List<SavedStudy>>(text).map(saved => {
    design = (saved.study() else panic("a listed study can't be read")).design
    (design.title, Int(design.inks[0].strength))
  })
}

test "the list follows a plain model, however studies are opened and gone back to" {
  set_time_limit(120s)
  (size, seed) = each((2, 1), (11, 2), (12, 3), (12, 4))
  var dice = random.new(seed)
  titles = series(size, 1)
  var model = Model { open: fuji, listed: titles.map(title => (title, 100)), past: [], future: [] }
  tab = open_tab("/")
  tab.store(:unsent, "woodblock-drawer", json.encode(titles.map(title => to_saved(titled(title)))))
  for i in 0..30 {
    before = copy model
    match if i == 0 { Step.go_back } else { mix[dice.below(mix.size)] } {
      :new_file => {
        open_file(tab, titled("New {i}"))
        model.step_to(("New {i}", 100))
      }
      :sample => {
        choose(tab, fuji.0)
        model.step_to(fuji)
      }
      :go_back => if not model.listed.is_empty() {
        position = dice.below(model.listed.size)
        choose(tab, css(".replaced button:nth-child({position + 1})"))
        model.step_to(before.listed[position])
      }
      :repaint => if model.open != fuji {
        tab.type("Strength", "{10 + i}")
        model.step_to((model.open.0, 10 + i))
      }
      :undo => if model.past.pop() is some(earlier) {
        tab.click("Undo")
        model.future.push(model.open)
        model.show(earlier)
      }
      :redo => if model.future.pop() is some(later) {
        tab.click("Redo")
        model.past.push(model.open)
        model.show(later)
      }
      :reload => {
        tab.reload()
        model = Model { ..model, past: [], future: [] }
      }
    }

    wait(1s)
    expect_open(tab, model.open.0, strength: model.open.1)
    expect kept_list(tab) == model.listed

    // Whatever the model says, going back to a listed study loses none.
    if before.listed.has(model.open) {
      kept = kept_list(tab) + [model.open, fuji]
      expect (before.listed + [before.open]).all(study => kept.has(study))
    }
  }
}
