import ./design { Inks }
import ./plan { plan_of }
import ./separation { separate }
import ./sketches { Doodle, dots, ink, inks_of }
import ./survey { Survey }
import ./svg_files { guide_svg }
import ./tracing { Page, drawings_in, pages_in }

fn plan_for(inks: Inks) -> Plan? { plan_of(separate(Survey(inks), 3, :lightest_first)) }

fn pages_for(inks: Inks, title: Str = "Trial") -> List<Page> {
  plan = plan_for(inks) else panic("nothing is painted")
  pages_in(a4_guides_html(plan, Design { title, inks }).text())
}

fn one_cell(column: Int, row: Int) -> Inks {
  [ink("Sumi", "#000000", dots([(column - 1, row - 1)]))]
}

test "each block has four pages, which are the quarters of its single guide" (doodle: Doodle) {
  inks = inks_of(doodle)
  plan = plan_for(inks) else return
  pages = pages_for(inks)
  expect pages.size == 4 * plan.guides.size
  for block, four in pages.chunks(4) {
    single = drawings_in(guide_svg(plan, block, Design { title: "Trial", inks }).text())[0]
    expect four.map(page => page.window)
      == [(0, 0, 232, 168), (216, 0, 232, 168), (0, 152, 232, 168), (216, 152, 232, 168)]
    for i, name in ["Upper left", "Upper right", "Lower left", "Lower right"] {
      expect four[i].drawing.paths == single.paths
      expect four[i].drawing.captions == [
        "Trial",
        "Block {block + 1} of {plan.guides.size} · Plan {plan.code}",
        name,
        "Already reversed.",
        "Trim, and join at the × crosses. Don't carve them.",
        "This line is 100 mm long.",
      ]
    }
  }
}

test "pages that meet have the same crosses along their seam" {
  pages = pages_for(one_cell(1, 1))
  for (one, other) in [(0, 1), (2, 3)] {
    on_seam = pages[one].crosses.filter(((x, _)) => x == 224)
    expect on_seam.size == 3 and on_seam == pages[other].crosses.filter(((x, _)) => x == 224)
  }

  for (one, other) in [(0, 2), (1, 3)] {
    on_seam = pages[one].crosses.filter(((_, y)) => y == 160)
    expect on_seam.size == 3 and on_seam == pages[other].crosses.filter(((_, y)) => y == 160)
  }

  expect pages.all(page => page.crosses.size == 6)
}

const stop = (120, 152, 32, 8)
const corner_side = (216, 128, 8, 32)
const corner_foot = (192, 152, 24, 8)

test "the print's first cell is on the upper right page, and an empty quarter has its page" {
  expect pages_for(one_cell(1, 1)).map(page => page.solids())
    == [[], [(192, 32, 8, 8)], [stop], [corner_side, corner_foot]]
}

test "a cell in the overlap is whole on all four pages" {
  expect pages_for(one_cell(24, 16)).map(page => page.solids()) == [
    [(224, 152, 8, 8)],
    [(8, 152, 8, 8)],
    [(224, 0, 8, 8), stop],
    [(8, 0, 8, 8), corner_side, corner_foot],
  ]
}

test "a title can't break the file, and one that's too long to type is shortened" {
  (title, shown) = each(
    ("<section>Soot & glue", "<section>Soot & glue"),
    (" ", "Untitled study"),
    ("富".repeat(60), "富".repeat(60)),
    ("富".repeat(61), "{"富".repeat(59)}…"),
  )
  expect pages_for(one_cell(1, 1), title: title).map(page => page.drawing.captions[0])
    == List.filled(4, shown)
}
