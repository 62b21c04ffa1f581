// Undo and Redo. Every change that this tab makes to the open study passes through here, and is
// saved at once.
import extra/undo
import ./saving { NoRoom }
import ./study { Study }

// A control that makes many small changes in a row, which Undo takes back together.
pub type Control = title | distance | name(ink: Size) | pigment(ink: Size) | strength(ink: Size)

pub type Direction = back | forward

// A step of Undo. `opening` goes up as each study is opened, so that going back to another study
// can be told from taking back an edit.
data Version { study: Study, opening: Int }

// A value that's left this long was chosen, and not just passed through.
const pause = 1s

var steps = undo.History<Version>.new(max_steps: 200)
var opening = 0
var last_control: Control? = none
var changed_at = Clock.monotonic()

// Counts the changes, so that a stroke can tell if the study has changed under it.
pub var revision = 0

pub live can_undo = @steps.can_undo()
pub live can_redo = @steps.can_redo()
live current = Version { study: saving.study, opening: @opening }

// Saves an edit of the open study.
pub fn change(next: Study, control: Control? = none) {
  if next == saving.study { return }
  is_same_control = control is not none and control == @last_control
  if not is_same_control or Clock.monotonic() - @changed_at >= pause { @steps.record(@current) }
  saving.save(next)
  note_change(control)
}

// Opens another study, as one step.
pub fn open(other: Study) fails NoRoom {
  if other == saving.study { return }
  before = copy @current
  switch_to(Version { study: other, opening: @opening + 1 })
  @steps.record(before)
}

// Undoes or redoes one step, if there is one. A refusal leaves the steps as they were.
pub fn go(direction: Direction) fails NoRoom {
  var version = copy @current
  if not step(direction, edit version) { return }
  switch_to(version) catch refusal {
    _ = step(if direction == :back { :forward } else { :back }, edit version)
    fail refusal
  }
}

// After another tab's change, Undo would erase that tab's work.
pub fn forget() {
  @steps.clear()
  note_change(none)
}

fn step(direction: Direction, edit version: Version) -> Bool {
  match direction {
    :back => @steps.undo(edit version)
    :forward => @steps.redo(edit version)
  }
}

// Saves this version as the open study. If it's another study, the two trade places in the list.
fn switch_to(next: Version) fails NoRoom {
  if next.opening == @opening { saving.save(next.study) } else { saving.replace_with(next.study) }
  @opening = next.opening
  note_change(none)
}

fn note_change(control: Control?) {
  @last_control = control
  @changed_at = Clock.monotonic()
  @revision += 1
}
