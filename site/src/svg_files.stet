// The drawings that can be downloaded. They're sized in millimeters, so they print at full size.
import markup
import ./board
import ./color { paper }
import ./design { Design, Ink, Picture }
import ./guide { Guide }
import ./plan { Plan }
import ./shapes

// A browser shrinks a drawing to fit its page, even at 100%, so a file asks for a page of its own
// size. That doesn't apply to a drawing inside the schedule.
const full_size_style: Html = embed "full_size_style.html"

// A guide's captions are in the board's margins. Above the picture are a heading and then the inks'
// names. Below it are two lines, which end above the marks.
const line_height = 5
const heading_baseline = 7
const first_names_baseline = heading_baseline + line_height
const spare_note_baseline = board.height - board.margin + line_height
const size_check_baseline = spare_note_baseline + line_height

// The heading has three parts. Each begins where the longest words of the one before it have ended.
const block_name_left = 74
const title_left = 168
const title_left_after_letter = 194

// The areas, outlines and marks. There's no wood behind them, since they're to be traced onto it.
pub fn guide_paths(guide: Guide, inks: [Ink]) -> List<Html> {
  var parts = List<Html>()

  // Spare wood has no fill or outline of its own, so it needs no color to tell it from a face.
  if guide.has_spare() {
    parts.push("<path d='{shapes.hatch_path(guide.spare)}' stroke='black' stroke-width='0.5'/>")
  }

  for face in guide.faces {
    ink = inks[face.ink]
    parts.push("<path d='{shapes.area_path(face.area)}' fill='{ink.tint().hex()}'/>")
    parts.push(
      "<path d='{shapes.outline_path(face.area)}' stroke='black' stroke-width='0.4' stroke-linecap='square'/>"
    )
  }

  parts.push("<path d='{shapes.path(guide.marks)}' fill='black'/>")
  parts
}

pub fn guide_svg(plan: Plan, block: Size, design: Design) -> Html {
  (guide, inks) = (plan.guides[block], design.inks)
  var parts = guide_paths(guide, inks)
  parts.push(caption("Already reversed.", baseline: heading_baseline))
  parts.push(
    "<text x='{block_name_left}' y='{heading_baseline}' font-size='4' font-family='sans-serif' font-weight='bold'>{plan.heading(block)}</text>"
  )

  // The title comes last on its line, so that no letters can push it over the code.
  left = if guide.letter is none { title_left } else { title_left_after_letter }
  parts.push(caption(design.short_label(), baseline: heading_baseline, left: left))
  names = guide.faces.map(face => inks[face.ink].label())
  for line, three in names.chunks(3) {
    parts.push(caption(three.join(", "), baseline: first_names_baseline + line_height * line))
  }

  if guide.has_spare() {
    note = "Cut away all that's hatched: {guide.spare_in_words()}."
    parts.push(caption(note, baseline: spare_note_baseline))
  }

  parts.push(caption(size_check(), baseline: size_check_baseline))
  document(parts)
}

// A letter is at most about as wide as its size, so this ends by the picture's right edge.
fn caption(words: Str, baseline: Int, left: Int = board.margin) -> Html {
  size = min(4.0, F64(board.width - board.margin - left) / F64(words.char_count()))
  "<text x='{left}' y='{baseline}' font-size='{size.to_fixed(2)}'>{words}</text>"
}

// A printer with smaller paper may still shrink a guide, and only a ruler can tell. The marks are
// measured as they lie on the print, since reversing them changes no length.
fn size_check() -> Text {
  stop = board.edge_stop
  span = stop.left + stop.width - board.corner_side.left
  "Measure before carving: at full size, the stop below is {stop.width} mm long, and the marks span {span} mm."
}

pub fn picture_svg(picture: Picture) -> Html {
  var parts: List<Html> = ["<path d='{shapes.path([board.sheet])}' fill='{paper.hex()}'/>"]
  for patch in shapes.picture_patches(picture) {
    parts.push(
      "<path d='{shapes.path(patch.rects)}' fill='{patch.color.hex()}' shape-rendering='crispEdges'/>"
    )
  }

  document(parts)
}

fn document(parts: [Html]) -> Html {
  (width, height) = (board.width, board.height)
  """
    <svg xmlns="http://www.w3.org/2000/svg" viewBox="0 0 {width} {height}"
      width="{width}mm" height="{height}mm">{full_size_style}{parts}</svg>
    """
}
