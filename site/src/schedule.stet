// The whole plan as one web page, to print out and pin up in the workshop.
import markup
import ./block_names
import ./design { Design, picture_of }
import ./grid { cell_mm }
import ./guide { print }
import ./plan { Plan }
import ./study { Study }
import ./svg_files { guide_svg, picture_svg }

const style: Html = embed "schedule_style.html"

pub fn schedule_html(study: Study, plan: Plan) -> Html {
  title = study.design.label()
  steps = List.filled_by(plan.guides.size, block => step(plan, block, study.design))
  """
    <!doctype html>
    <html lang="en">
    <head><meta charset="utf-8"><title>{title}</title>{style}</head>
    <body>
    <h1>{title}</h1>
    <p><b>Plan {plan.code}</b></p>
    <p>Print {plan.guides.size.with_noun("block", "blocks")} in this order. Inks that share one are at
    least {study.distance * cell_mm} mm apart. These guides aren't full size.</p>
    {steps}
    </body>
    </html>
    """
}

fn step(plan: Plan, block: Size, design: Design) -> Html {
  (guides, inks) = (plan.guides, design.inks)
  recipe = guides[block].faces.map(face => "{inks[face.ink].label()} {inks[face.ink].strength}%")
  carving = guide_svg(plan, block, design)
  spare = if guides[block].has_spare() {
    ", with {guides[block].spare_in_words()} to cut away"
  } else {
    ""
  }

  printed = picture_svg(picture_of(print(guides[..block + 1], inks)))
  """
    <section>
    <h2>{block_names.heading(block, guides[block].letter)}: {recipe.join(", ")}</h2>
    <figure>{carving}<figcaption>Carving guide, reversed{spare}</figcaption></figure>
    <figure>{printed}<figcaption>After impression {block + 1}</figcaption></figure>
    </section>
    """
}
