// What the views read: the study that's open, the ink in hand, and the blocks that follow from the
// study. The blocks are never stored, so they can't fall behind the painting.
import ./block_names
import ./design
import ./guide { print }
import ./plan { plan_of }
import ./saving
import ./separation { separate }
import ./survey { Survey }
import ./wood { Letter, Wood, wood_of }

var chosen_ink: Size = 0

pub live study = saving.study
pub live inks = @study.design.inks
pub live carved = @study.carved
pub live gaps = Survey(@inks)
pub live guides = separate(@gaps, @study.distance, @study.order, carved: @carved)
pub live plan = plan_of(@guides)

// The clean sheet, and then the sheet after each impression. They're printed from the guides.
pub live impressions =
  List.filled_by(@guides.size + 1, count => design.picture_of(print(@guides[..count], @inks)))

// Undo or another tab may have taken away the ink that was chosen.
pub live selected = min(@chosen_ink, @inks.size - 1)
pub live ink = @inks[@selected]

// It's none if that ink isn't carved.
pub fn wood_for(position: Size) -> Wood? { wood_of(@carved, position) }

// An unused ink is on no block, unless it still has wood on a carved one.
pub fn block_of(position: Size) -> Size? {
  own = wood_for(position) else return @guides.find_where(guide => guide.carries(position))
  block_with(own.letter)
}

fn block_with(letter: Letter) -> Size {
  @guides.find_where(guide => guide.letter == letter) else panic("a carved block is in the plan")
}

// How a sentence names a carved block.
pub fn block_name(letter: Letter) -> Text {
  block_names.in_sentence(block_with(letter), letter: letter)
}

pub fn select(position: Size) { @chosen_ink = position }
