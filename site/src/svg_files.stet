// The drawings that can be downloaded. They're sized in millimeters, so they print at full size.
import markup
import ./board { Rect }
import ./color { paper }
import ./design { Design, Ink, Picture }
import ./guide { Guide }
import ./plan { Plan }
import ./shapes

// A browser shrinks a drawing to fit its page, even at 100%, so a file asks for a page of its own
// size. That doesn't apply to a drawing inside the schedule.
const full_size_style: Html = embed "full_size_style.html"

// The areas, outlines and marks. There's no wood behind them, since they're to be traced onto it.
pub fn guide_paths(guide: Guide, inks: [Ink]) -> List<Html> {
  var parts = List<Html>()

  // Spare wood has no fill or outline of its own, so it needs no color to tell it from a face.
  if guide.has_spare() {
    parts.push("<path d='{shapes.hatch_path(guide.spare)}' stroke='black' stroke-width='0.5'/>")
  }

  for face in guide.faces {
    ink = inks[face.ink]
    parts.push("<path d='{shapes.area_path(face.area)}' fill='{ink.tint().hex()}'/>")
    parts.push(
      "<path d='{shapes.outline_path(face.area)}' stroke='black' stroke-width='0.4' stroke-linecap='square'/>"
    )
  }

  parts.push("<path d='{shapes.path(guide.marks)}' fill='black'/>")
  parts
}

pub fn guide_svg(plan: Plan, block: Size, design: Design) -> Html {
  (guide, inks) = (plan.guides[block], design.inks)
  var parts = guide_paths(guide, inks)
  parts.push(caption("Already reversed.", baseline: 7))
  parts.push(
    "<text x='74' y='7' font-size='4' font-family='sans-serif' font-weight='bold'>{plan.heading(block)}</text>"
  )

  // The title comes last on its line, so that no letters can push it over the code.
  title_left = if guide.letter is none { 168 } else { 194 }
  parts.push(caption(design.short_label(), baseline: 7, left: title_left))
  names = guide.faces.map(face => inks[face.ink].label())
  for line, three in names.chunks(3) {
    parts.push(caption(three.join(", "), baseline: 12 + 5 * line))
  }

  if guide.has_spare() {
    parts.push(caption("Cut away all that's hatched: {guide.spare_in_words()}.", baseline: 293))
  }

  parts.push(caption(size_check(guide.marks), baseline: 298))
  document(parts)
}

// A letter is at most about as wide as its size, so this ends by the picture's right edge.
fn caption(words: Str, baseline: Int, left: Int = board.margin) -> Html {
  size = min(4.0, F64(board.width - board.margin - left) / F64(words.char_count()))
  "<text x='{left}' y='{baseline}' font-size='{size.to_fixed(2)}'>{words}</text>"
}

// A printer with smaller paper may still shrink a guide, and only a ruler can tell.
fn size_check(marks: [Rect]) -> Text {
  (side, stop) = (marks[0], marks[2])
  span = side.left + side.width - stop.left
  "Measure before carving: at full size, the stop below is {stop.width} mm long, and the marks span {span} mm."
}

pub fn picture_svg(picture: Picture) -> Html {
  var parts: List<Html> = ["<path d='{shapes.path([board.sheet])}' fill='{paper.hex()}'/>"]
  for patch in shapes.picture_patches(picture) {
    parts.push(
      "<path d='{shapes.path(patch.rects)}' fill='{patch.color.hex()}' shape-rendering='crispEdges'/>"
    )
  }

  document(parts)
}

fn document(parts: [Html]) -> Html {
  (width, height) = (board.width, board.height)
  """
    <svg xmlns="http://www.w3.org/2000/svg" viewBox="0 0 {width} {height}"
      width="{width}mm" height="{height}mm">{full_size_style}{parts}</svg>
    """
}
