import ./board
import ./color { Color, paper }
import ./shapes { Patch }

// A sheet of paper with a picture on it. Its children are drawn on top, in the board's millimeters.
pub view Sheet(patches: [Patch], children: view(), ...svg) {
  edges = board.sheet

  <div class="washi">
    <svg viewBox="{edges.left} {edges.top} {edges.width} {edges.height}" ...>
      <path d={shapes.path([edges])} fill="{paper.css()}"/>
      for patch in patches {
        <path class="patch" d={shapes.path(patch.rects)} fill="{patch.color.css()}"/>
      }
      children()
    </svg>
  </div>
}

pub view Swatch(color: Color) {
  <span class="swatch" style.background-color="{color.css()}"></span>
}
