// What the controls do to the open study. Each edit is worked out by study.stet, and then recorded
// and saved by history.stet.
import widgets/toasts
import ./design { Ink }
import ./history { Control, Direction, change }
import ./printing_order { Order }
import ./refusals
import ./saving { NoRoom }
import ./spacing { Distance }
import ./studio
import ./study { NothingToPrint, OffWood, Study, after_removal }
import ./wood { Letter }

pub fn set_title(title: Str) { change(studio.study.with_title(title), :title) }

pub fn set_distance(distance: Distance) { change(studio.study.with_distance(distance), :distance) }

pub fn set_order(order: Order) { change(studio.study.with_order(order)) }

pub fn mark(block: Size) { change(studio.study.marked(block)) }

pub fn release(letter: Letter) { change(studio.study.released(letter)) }

pub fn finish_cuts(letter: Letter) { change(studio.study.with_cuts_done(letter)) }

pub fn set_ink(position: Size, next: Ink, control: Control? = none) {
  changed = studio.study.with_ink(position, next) catch blank {
    return toasts.show(refusals.nothing_to_print(blank.letter))
  }

  change(changed, control)
}

pub fn add_ink(added: Ink) {
  change(studio.study.with_new_ink(added) else return)
  studio.select(studio.inks.size - 1)
}

pub fn remove_ink(position: Size) {
  fewer = studio.study.without_ink(position) catch blank {
    return toasts.show(refusals.nothing_to_print(blank.letter))
  }

  change(fewer else return)
}

// Gives up the ink in hand, and takes up the chosen one.
pub fn merge_into(chosen: Size) {
  given_up = studio.selected
  merged = studio.study.merged(given_up, chosen) catch refusal {
    reason = match refusal {
      NothingToPrint(blank) => refusals.nothing_to_print(blank.letter)
      OffWood(off) => refusals.merge_off_wood(studio.ink, studio.inks[chosen], off.letter)
    }

    return toasts.show(reason)
  }

  change(merged)
  studio.select(after_removal(chosen, given_up) else panic("the chosen ink stays"))
}

// The dialog that calls this shows a refusal itself.
pub fn open(other: Study) fails NoRoom {
  history.open(other)
  studio.select(0)
}

pub fn undo() { go(:back) }

pub fn redo() { go(:forward) }

fn go(direction: Direction) {
  history.go(direction) catch full { toasts.show(refusals.no_room(full.title)) }
}
