// The drawings that can be downloaded. They're sized in millimeters, so they print at full size.
import markup
import ./board
import ./color { paper }
import ./design { Ink, Picture }
import ./guide { Guide }
import ./shapes

// It has no wood behind it, since it's to be traced onto the block.
pub fn guide_svg(guide: Guide, inks: [Ink]) -> Html {
  var parts = List<Html>()
  for face in guide.faces {
    ink = inks[face.ink]
    parts.push("<path d='{shapes.area_path(face.area)}' fill='{ink.tint().hex()}'/>")
    parts.push(
      "<path d='{shapes.outline_path(face.area)}' stroke='black' stroke-width='0.4' stroke-linecap='square'/>"
    )
  }

  parts.push("<path d='{shapes.path(guide.marks)}' fill='black'/>")
  names = guide.ink_names(inks)
  parts.push("<text x='{board.margin}' y='12' font-size='4'>Already reversed. {names}</text>")
  document(parts)
}

pub fn picture_svg(picture: Picture) -> Html {
  var parts: List<Html> = ["<path d='{shapes.path([board.sheet])}' fill='{paper.hex()}'/>"]
  for patch in shapes.picture_patches(picture) {
    parts.push(
      "<path d='{shapes.path(patch.rects)}' fill='{patch.color.hex()}' shape-rendering='crispEdges'/>"
    )
  }

  document(parts)
}

fn document(parts: [Html]) -> Html {
  (width, height) = (board.width, board.height)
  """
    <svg xmlns="http://www.w3.org/2000/svg" viewBox="0 0 {width} {height}"
      width="{width}mm" height="{height}mm">{parts}</svg>
    """
}
