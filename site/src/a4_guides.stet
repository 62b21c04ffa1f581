// Every guide of a plan as one web page, which prints each on four sheets of A4 or US Letter.
import markup
import ./board { Rect }
import ./design { Design }
import ./plan { Plan }
import ./quarters { Quarter, crosses }
import ./svg_files { guide_paths }

const style: Html = embed "a4_guides_style.html"

pub fn a4_guides_html(plan: Plan, design: Design) -> Html {
  title = design.short_label()
  var pages = List<Html>()
  for block, guide in plan.guides {
    paths = guide_paths(guide, design.inks)
    key: Html = if guide.has_spare() { "<span>Cut away all that's hatched.</span>" } else { "" }
    for quarter in Quarter.all {
      pages.push(page(title, plan.heading(block), quarter, key, paths))
    }
  }

  """
    <!doctype html>
    <html lang="en">
    <head><meta charset="utf-8"><title>{title} - {plan.code} - guides for A4</title>{style}</head>
    <body>
    {pages}
    </body>
    </html>
    """
}

fn page(title: Str, heading: Str, quarter: Quarter, key: Html, paths: [Html]) -> Html {
  """
    <section>
    <header><span class="title">{title}</span><b>{heading}</b><b>{quarter.label}</b>{key}</header>
    {drawing(quarter.window(), paths)}
    <footer>
    <span><b>Already reversed.</b> Trim, and join at the × crosses. Don't carve them.</span>
    <span class="ruler">This line is 100 mm long.</span>
    </footer>
    </section>
    """
}

// The whole guide, cropped. The inner svg does that, since a browser crops the outer one at a whole
// pixel, and would lose an outline on the edge. White under the crosses lets them show on dark ink.
fn drawing(window: Rect, paths: [Html]) -> Html {
  Rect { left, top, width, height } = window
  diagonals = crosses.map(cross_path).join("")
  """
    <svg viewBox="0 0 {width} {height}" width="{width}mm" height="{height}mm">
    <svg viewBox="{left} {top} {width} {height}">{paths}
    <path d="{diagonals}" stroke="white" stroke-width="0.6"/>
    <path d="{diagonals}" stroke="#0050c8" stroke-width="0.15"/>
    </svg>
    </svg>
    """
}

// It's diagonal because no cut is, and because a seam runs along the sides of cells.
fn cross_path(square: Rect) -> Text {
  (left, top, side) = (square.left, square.top, square.width)
  "M{left} {top}l{side} {side}M{left + side} {top}l-{side} {side}"
}
