// The tool in hand, and the stroke that's under way. A stroke only changes the study when it's
// finished, so it's one step to undo, and one that's interrupted leaves nothing behind.
import widgets/toasts
import ./design { Ink }
import ./edits
import ./grid
import ./history
import ./refusals
import ./stroke { Spot, Stroke, Tool, Width }
import ./studio
import ./study { Study }

pub type Hand = pointer(id: Int) | keyboard

data Gesture { hand: Hand, ink: Size, stroke: Stroke, revision: Int }

pub var tool = Tool.brush
pub var width: Width = 2
var begun: Gesture? = none

// A stroke is dropped if the study changes under it, since its ink may have moved or gone.
live gesture = if @begun?.revision == history.revision { @begun } else { none }
pub live is_painting = @gesture is not none
pub live is_by_keys = @gesture?.hand == Hand.keyboard

// A tool that's picked in the middle of a stroke waits for the next one.
pub live working_tool = @gesture?.stroke.tool else @tool

// The inks as they'd be if the stroke ended now.
pub live preview = with_stroke(studio.study, @gesture)

fn with_stroke(study: Study, current: Gesture?) -> List<Ink> {
  var inks: List<Ink> = study.design.inks
  if current is some(held) {
    inks[held.ink].area = study.paintable(held.ink, held.stroke.applied_to(inks[held.ink].area))
  }

  inks
}

pub fn pick_up(chosen: Tool) { @tool = chosen }
pub fn set_width(chosen: Width) { @width = chosen }

pub fn begin(hand: Hand, spot: Spot) {
  // A palm or a second finger doesn't take over.
  if @gesture is some(held) and held.hand != hand { return }
  if @tool == :move and studio.wood_for(studio.selected) is some(wood) {
    return toasts.show(refusals.cannot_move(studio.ink, wood.letter))
  }

  @begun = Gesture {
    hand,
    ink: studio.selected,
    stroke: Stroke(@tool, @width, spot, studio.inks),
    revision: history.revision,
  }
}

pub fn extend(hand: Hand, spot: Spot) {
  if edit @begun is some(held) and held.hand == hand { held.stroke.extend(spot) }
}

// Paints the stroke into the study, as the hand lifts.
pub fn finish(hand: Hand) {
  if @gesture is some(held) and held.hand == hand {
    ink = studio.inks[held.ink]
    area = held.stroke.applied_to(ink.area)
    edits.set_ink(held.ink, Ink { ..ink, area })
    if studio.wood_for(held.ink) is some(wood) and not grid.is_within(area, wood.area) {
      toasts.show(refusals.stroke_off_wood(ink, wood.letter))
    }
  }

  drop_stroke_of(hand)
}

// Another hand's stroke goes on.
pub fn drop_stroke_of(hand: Hand) {
  if @begun?.hand == hand { drop_stroke() }
}

pub fn drop_stroke() { @begun = none }
