// What the browser keeps: the study that's open, and the list of those that it replaced. No other
// file reads or writes storage.
import json
import storage
import ./drawer { to_keep, traded }
import ./history
import ./samples
import ./study { Study }
import ./study_file { SavedStudy, to_saved }

// The study with this title wasn't opened, since the open one couldn't be listed.
pub data NoRoom { title: Text }

const study_key = "woodblock-study"
const list_key = "woodblock-drawer"

// Earlier versions of the page kept the study here. It's shown until the first change is saved.
live former_slot = storage.slot(study_key, to_saved(Study(samples.fuji())), from_text: read_saved)

// `:unsent` is the area that outlasts a browser that's killed.
live study_slot = storage.slot(
  study_key,
  @former_slot.value,
  from_text: read_saved,
  area: :unsent,
  on.outside_change: history.forget(),
)

live list_slot = storage.slot(list_key, List<SavedStudy>(), area: :unsent)

pub live study = @study_slot.value.study() else panic("only a readable study gets into the slot")

pub live is_unreadable =
  @study_slot.is_unreadable or (@study_slot.found is none and @former_slot.is_unreadable)

// The replaced studies, newest first, without any that can't be read.
pub live listed = @list_slot.value.filter_map(saved => saved.study())

// Overwrites the open study with another version of itself.
pub fn save(next: Study) { @study_slot.set(to_saved(next)) }

// Opens another study, and lists the one that was open. Any write can fail for want of room, and
// the slot then shows a value that a reload would lose. In this order, that loses no stored study.
pub fn replace_with(other: Study) fails NoRoom {
  (replaced, opened) = (to_keep(@study), to_saved(other))

  // 1. List the open study. If that fails it mustn't be overwritten, unless it was never stored.
  has_study_to_lose = browser_has_study()
  if replaced is some(saved) and not add_to_list(saved) and has_study_to_lose {
    fail NoRoom { title: other.design.short_label() }
  }

  // 2. Overwrite it.
  save(other)

  // 3. Only once that's stored may any study leave the list, unless the list was never stored.
  if @study_slot.has_failed and browser_has_list() { return }
  @list_slot.change(it => it = traded(it, replaced, opened))
}

// It takes nothing out, even of a full list. It's false if the browser wouldn't store the longer
// list, which is then as it was.
fn add_to_list(saved: SavedStudy) -> Bool {
  is_added = @list_slot.change(it => {
    is_new = not it.has(saved)
    if is_new { it.insert(0, saved) }
    is_new
  })

  if not @list_slot.has_failed { return true }
  if is_added { @list_slot.change(it => it.retain(other => other != saved)) }
  false
}

// These ask the browser itself, since a slot has a value even if nothing could be stored.
fn browser_has_study() -> Bool {
  Storage.get(:unsent, study_key) is not none or Storage.get(:local, study_key) is not none
}

fn browser_has_list() -> Bool { Storage.get(:unsent, list_key) is not none }

fn read_saved(text: Str) -> SavedStudy? {
  saved = try json.try_decode<SavedStudy>(text)
  if saved.study() is none { none } else { saved }
}
