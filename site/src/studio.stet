// The study that's open, and the blocks that follow from it. The blocks are never stored, so they
// can't fall behind the painting.
import json
import storage
import extra/undo
import ./design { Ink, Inks }
import ./drawer
import ./guide { print }
import ./plan { plan_of }
import ./samples
import ./separation { Order, separate }
import ./spacing { Distance }
import ./study_file { SavedStudy, Study }
import ./survey { Survey }

// A control that makes many small changes in a row, which Undo takes back together.
pub type Control = title | distance | name(ink: Size) | pigment(ink: Size) | strength(ink: Size)

// A value that's left this long was chosen, and not just passed through.
const pause = 1s

// Earlier versions of the page kept the study here. It's shown until the first change is saved.
live former_slot =
  storage.slot("woodblock-study", Study { design: samples.fuji() }.saved(), from_text: read_saved)

// `:unsent` is the area that outlasts a browser that's killed.
live slot = storage.slot(
  "woodblock-study",
  @former_slot.value,
  from_text: read_saved,
  area: :unsent,
  on.outside_change: adopt_outside_change(),
)

pub var history = undo.History<Study>.new(max_steps: 200)
var last_control: Control? = none
var changed_at = Clock.monotonic()
var chosen_ink: Size = 0

// Counts the changes, so that a stroke can tell if the study has changed under it.
pub var revision = 0

pub live study = @slot.value.study() else panic("only a readable study gets into the slot")
pub live is_unreadable = @slot.is_unreadable or (@slot.found is none and @former_slot.is_unreadable)
pub live inks = @study.design.inks
pub live gaps = Survey(@inks)
pub live guides = separate(@gaps, @study.distance, @study.order)
pub live plan = plan_of(@guides)

// The clean sheet, and then the sheet after each impression. They're printed from the guides.
pub live impressions =
  List.filled_by(@guides.size + 1, count => design.picture_of(print(@guides[..count], @inks)))

// Undo or another tab may have taken away the ink that was chosen.
pub live selected = min(@chosen_ink, @inks.size - 1)
pub live ink = @inks[@selected]

// An unused ink is on no block.
pub fn block_of(position: Size) -> Size? { @guides.find_where(guide => guide.carries(position)) }

fn read_saved(text: Str) -> SavedStudy? {
  saved = try json.try_decode<SavedStudy>(text)
  if saved.study() is none { none } else { saved }
}

// Undo would now erase another tab's work.
fn adopt_outside_change() {
  @history.clear()
  note_change(none)
}

fn note_change(control: Control?) {
  @last_control = control
  @changed_at = Clock.monotonic()
  @revision += 1
}

fn save(next: Study, control: Control? = none) {
  @slot.set(next.saved())
  note_change(control)
}

fn change(next: Study, control: Control? = none) {
  if next == @study { return }
  is_same_control = control is not none and control == @last_control
  if not is_same_control or Clock.monotonic() - @changed_at >= pause { @history.record(@study) }
  save(next, control)
}

pub fn go_back() {
  var earlier = copy @study
  if @history.undo(edit earlier) { save(earlier) }
}

pub fn go_forward() {
  var later = copy @study
  if @history.redo(edit later) { save(later) }
}

pub fn select(position: Size) { @chosen_ink = position }

pub fn set_distance(distance: Distance) { change(Study { ..@study, distance }, :distance) }

pub fn set_order(order: Order) { change(Study { ..@study, order }) }

fn set_inks(next: Inks, control: Control? = none) {
  var changed = copy @study
  changed.design.inks = next
  change(changed, control)
}

pub fn set_ink(position: Size, next: Ink, control: Control? = none) {
  var changed = @inks
  changed[position] = next
  set_inks(changed, control)
}

pub fn add_ink(added: Ink) {
  more = Inks.of(@inks + [added]) else return
  set_inks(more)
  select(more.size - 1)
}

pub fn remove_ink(position: Size) {
  fewer = Inks.of(@inks[..position] + @inks[position + 1..]) else return
  set_inks(fewer)
}

pub fn set_title(title: Str) {
  var changed = copy @study
  changed.design.title = title
  change(changed, :title)
}

pub fn open(other: Study) {
  if other != @study { drawer.put_away(@study) }
  change(other)
  select(0)
}
