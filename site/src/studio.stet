// The study that's open, and the blocks that follow from it. The blocks are never stored, so they
// can't fall behind the painting.
import widgets/toasts
import ./design { Ink }
import ./guide { print }
import ./history { Control, Direction, change }
import ./plan { plan_of }
import ./saving { NoRoom }
import ./separation { Order, separate }
import ./spacing { Distance }
import ./study { NothingToPrint, OffWood, Study, after_removal }
import ./survey { Survey }
import ./wood { Letter, wood_of }

pub fn reason_for(refusal: NoRoom) -> Text {
  "{refusal.title} wasn't opened, since this browser has no room to keep the open study. Save your work as a file before you clear this site's storage."
}

var chosen_ink: Size = 0

pub live study = saving.study
pub live inks = @study.design.inks
pub live carved = @study.carved
pub live gaps = Survey(@inks)
pub live guides = separate(@gaps, @study.distance, @study.order, carved: @carved)
pub live plan = plan_of(@guides)

// The clean sheet, and then the sheet after each impression. They're printed from the guides.
pub live impressions =
  List.filled_by(@guides.size + 1, count => design.picture_of(print(@guides[..count], @inks)))

// Undo or another tab may have taken away the ink that was chosen.
pub live selected = min(@chosen_ink, @inks.size - 1)
pub live ink = @inks[@selected]

// An unused ink is on no block, unless it still has wood on a carved one.
pub fn block_of(position: Size) -> Size? {
  own = wood_of(@carved, position) else return @guides.find_where(guide => guide.carries(position))
  block_with(own.letter)
}

fn block_with(letter: Letter) -> Size {
  @guides.find_where(guide => guide.letter == letter) else panic("a carved block is in the plan")
}

// How a sentence names a carved block.
pub fn block_name(letter: Letter) -> Text {
  "block {block_with(letter) + 1} ({wood.label(letter)})"
}

pub fn select(position: Size) { @chosen_ink = position }

pub fn set_distance(distance: Distance) { change(@study.with_distance(distance), :distance) }

pub fn set_order(order: Order) { change(@study.with_order(order)) }

pub fn mark(block: Size) { change(@study.marked(block)) }

pub fn release(letter: Letter) { change(@study.released(letter)) }

pub fn finish_cuts(letter: Letter) { change(@study.with_cuts_done(letter)) }

pub fn set_ink(position: Size, next: Ink, control: Control? = none) {
  changed = @study.with_ink(position, next) catch refusal { return explain(refusal) }
  change(changed, control)
}

pub fn add_ink(added: Ink) {
  change(@study.with_new_ink(added) else return)
  select(@inks.size - 1)
}

pub fn remove_ink(position: Size) {
  fewer = @study.without_ink(position) catch refusal { return explain(refusal) }
  change(fewer else return)
}

// Gives up the ink in hand, and takes up the chosen one.
pub fn merge_into(chosen: Size) {
  given_up = @selected
  merged = @study.merged(given_up, chosen) catch refusal {
    return match refusal {
      NothingToPrint(blank) => explain(blank)
      OffWood(off) => toasts.show(
        "{@ink.label()} can't be merged into {@inks[chosen].label()}, which can only print on its own wood, on {block_name(off.letter)}. Release the block first, in Carve."
      )
    }
  }

  change(merged)
  select(after_removal(chosen, given_up) else panic("the chosen ink stays"))
}

fn explain(refusal: NothingToPrint) {
  toasts.show(
    "That would leave {block_name(refusal.letter)} with nothing to print. Release the block first, in Carve."
  )
}

pub fn set_title(title: Str) { change(@study.with_title(title), :title) }

pub fn open(other: Study) fails NoRoom {
  history.open(other)
  select(0)
}

pub fn go(direction: Direction) {
  history.go(direction) catch refusal { toasts.show(reason_for(refusal)) }
}
