// The study that's open, and the blocks that follow from it. The blocks are never stored, so they
// can't fall behind the painting.
import extra/undo
import widgets/toasts
import ./design { Ink }
import ./guide { print }
import ./plan { plan_of }
import ./saving { NoRoom }
import ./separation { Order, separate }
import ./spacing { Distance }
import ./study { NothingToPrint, OffWood, Study, after_removal }
import ./survey { Survey }
import ./wood { Letter, wood_of }

// A control that makes many small changes in a row, which Undo takes back together.
pub type Control = title | distance | name(ink: Size) | pigment(ink: Size) | strength(ink: Size)

pub fn reason_for(refusal: NoRoom) -> Text {
  "{refusal.title} wasn't opened, since this browser has no room to keep the open study. Save your work as a file before you clear this site's storage."
}

// A value that's left this long was chosen, and not just passed through.
const pause = 1s

// A step of Undo. `opening` goes up as each study is opened, so that going back to another study
// can be told from taking back an edit.
pub data Version { study: Study, opening: Int }

pub var history = undo.History<Version>.new(max_steps: 200)
var opening = 0
var last_control: Control? = none
var changed_at = Clock.monotonic()
var chosen_ink: Size = 0

// Counts the changes, so that a stroke can tell if the study has changed under it.
pub var revision = 0

pub live study = saving.study
live version = Version { study: @study, opening: @opening }
pub live inks = @study.design.inks
pub live carved = @study.carved
pub live gaps = Survey(@inks)
pub live guides = separate(@gaps, @study.distance, @study.order, carved: @carved)
pub live plan = plan_of(@guides)

// The clean sheet, and then the sheet after each impression. They're printed from the guides.
pub live impressions =
  List.filled_by(@guides.size + 1, count => design.picture_of(print(@guides[..count], @inks)))

// Undo or another tab may have taken away the ink that was chosen.
pub live selected = min(@chosen_ink, @inks.size - 1)
pub live ink = @inks[@selected]

// An unused ink is on no block, unless it still has wood on a carved one.
pub fn block_of(position: Size) -> Size? {
  own = wood_of(@carved, position) else return @guides.find_where(guide => guide.carries(position))
  block_with(own.letter)
}

fn block_with(letter: Letter) -> Size {
  @guides.find_where(guide => guide.letter == letter) else panic("a carved block is in the plan")
}

// How a sentence names a carved block.
pub fn block_name(letter: Letter) -> Text {
  "block {block_with(letter) + 1} ({wood.label(letter)})"
}

// Undo would now erase another tab's work.
pub fn adopt_outside_change() {
  @history.clear()
  note_change(none)
}

fn note_change(control: Control?) {
  @last_control = control
  @changed_at = Clock.monotonic()
  @revision += 1
}

fn change(next: Study, control: Control? = none) {
  if next == @study { return }
  is_same_control = control is not none and control == @last_control
  if not is_same_control or Clock.monotonic() - @changed_at >= pause { @history.record(@version) }
  saving.save(next)
  note_change(control)
}

pub fn go_back() {
  var earlier = copy @version
  if not @history.undo(edit earlier) { return }
  show(earlier) catch refusal {
    @history.redo(edit earlier)
    toasts.show(reason_for(refusal))
  }
}

pub fn go_forward() {
  var later = copy @version
  if not @history.redo(edit later) { return }
  show(later) catch refusal {
    @history.undo(edit later)
    toasts.show(reason_for(refusal))
  }
}

fn show(next: Version) {
  if next.opening == @opening { saving.save(next.study) } else { saving.replace_with(next.study) }
  @opening = next.opening
  note_change(none)
}

pub fn select(position: Size) { @chosen_ink = position }

pub fn set_distance(distance: Distance) { change(@study.with_distance(distance), :distance) }

pub fn set_order(order: Order) { change(@study.with_order(order)) }

pub fn mark(block: Size) { change(@study.marked(block)) }

pub fn release(letter: Letter) { change(@study.released(letter)) }

pub fn finish_cuts(letter: Letter) { change(@study.with_cuts_done(letter)) }

pub fn set_ink(position: Size, next: Ink, control: Control? = none) {
  changed = @study.with_ink(position, next) catch refusal { return explain(refusal) }
  change(changed, control)
}

pub fn add_ink(added: Ink) {
  change(@study.with_new_ink(added) else return)
  select(@inks.size - 1)
}

pub fn remove_ink(position: Size) {
  fewer = @study.without_ink(position) catch refusal { return explain(refusal) }
  change(fewer else return)
}

// Gives up the ink in hand, and takes up the chosen one.
pub fn merge_into(chosen: Size) {
  given_up = @selected
  merged = @study.merged(given_up, chosen) catch refusal {
    return match refusal {
      NothingToPrint(blank) => explain(blank)
      OffWood(off) => toasts.show(
        "{@ink.label()} can't be merged into {@inks[chosen].label()}, which can only print on its own wood, on {block_name(off.letter)}. Release the block first, in Carve."
      )
    }
  }

  change(merged)
  select(after_removal(chosen, given_up) else panic("the chosen ink stays"))
}

fn explain(refusal: NothingToPrint) {
  toasts.show(
    "That would leave {block_name(refusal.letter)} with nothing to print. Release the block first, in Carve."
  )
}

pub fn set_title(title: Str) { change(@study.with_title(title), :title) }

pub fn open(other: Study) fails NoRoom {
  if other != @study {
    before = copy @version
    show(Version { study: other, opening: @opening + 1 })
    @history.record(before)
  }

  select(0)
}
