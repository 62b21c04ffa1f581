// Guides are downloaded one by one, and the study may change in between. These tests tell which
// belong together as a carver has to, from what's on the guides.
import test_tabs { BrowserTab, css, open_tab }
import ./bench {
  add_ink, choose_order, code_on_screen, download, merge, open_with, paint, pick_file,
  wait_out_double_click,
}
import ./color { Color }
import ./design { Design, Ink, Inks }
import ./grid { Area }
import ./plan { plan_of }
import ./printing_order { Order }
import ./separation { separate }
import ./sketches { dots, ink }
import ./spacing { Distance }
import ./study { Study }
import ./survey { Survey }
import ./svg_files { guide_svg }
import ./tracing { Drawing, drawings_in }
import ./study_file

data Download { name: Text, drawing: Drawing }

fn download_guide(tab: BrowserTab, number: Int) -> Download {
  tab.click("Carve")
  tab.click("Block {number}")
  file = download(tab, "Download this guide")
  Download { name: file.name, drawing: drawings_in(file.text())[0] }
}

test "guides from before and after a change of order don't look like one set" with test_tabs {
  tab = open_tab("/")
  first = download_guide(tab, 2)
  choose_order(tab, "Darkest first")
  second = download_guide(tab, 4)
  for (guide, number) in [(first, 2), (second, 4)] {
    captions = guide.drawing.captions
    expect captions.has("Iron red, Ripple blue")
    expect captions.has("Fuji at dawn")
      and captions.has("Block {number} of 5 · Plan {guide.drawing.code()}")
    expect guide.name == "Fuji at dawn - {guide.drawing.code()} - block {number}.svg"
  }

  expect first.drawing.code() != second.drawing.code()
  choose_order(tab, "Lightest first")
  expect download_guide(tab, 4).drawing.code() == first.drawing.code()
}

test "the code outlasts all that isn't carved, but not the loss of one cell" with test_tabs {
  set_time_limit(120s)
  tab = open_tab("/")
  code = code_on_screen(tab)
  tab.click("Paint with Indigo")
  tab.type("Ink name", "Night")
  expect code_on_screen(tab) == code
  add_ink(tab, "Gamboge")
  expect tab.is_visible("Paint with Gamboge") and code_on_screen(tab) == code
  tab.click("Studies")
  tab.type("Title", "Fuji again")
  file = download(tab, "Save as a file")
  expect code_on_screen(tab) == code

  fresh = open_with(bench.four_inks(), browser: "fresh")
  fresh.click("Studies")
  pick_file(fresh, "again.json", file.text())
  wait_out_double_click()
  expect code_on_screen(fresh) == code
  fresh.click("Paint with Night")
  fresh.click("Eraser")
  paint(fresh, (0, 0), (0, 0))
  expect code_on_screen(fresh) != code
  fresh.click("Undo")
  expect code_on_screen(fresh) == code
}

// Three inks on a few spots, so that they often overlap, share a block or trade places.
type Spot = Int where 0 <= it < 6
type Slot = Int where 0 <= it < 3

type Edit =
  | order(Order)
  | distance(Distance)
  | recolor(Slot, Color)
  | rename(Slot)
  | toggle(Slot, Spot)
  | merge(Slot, Slot)
  | swap(Slot, Slot)
  | add_unused

type Edits = List<Edit> where 1 <= it.size <= 4

fn spot_area(spot: Spot) -> Area { dots([(spot % 3 * 5, spot / 3 * 31)]) }

fn edited(study: Study, step: Edit) -> Study {
  var inks: List<Ink> = study.design.inks
  var order = study.order, distance = study.distance
  match step {
    :order(chosen) => order = chosen
    :distance(chosen) => distance = chosen
    :recolor(slot, pigment) => inks[slot].pigment = pigment
    :rename(slot) => inks[slot].name.add(" too")
    :toggle(slot, spot) => {
      toggled = spot_area(spot)
      inks[slot].area = grid.area_where(cell => inks[slot].area[cell] != toggled[cell])
    }
    :merge(from, into) => {
      merged = grid.area_where(cell => inks[from].area[cell] or inks[into].area[cell])
      inks[from].area = dots([])
      inks[into].area = merged
    }
    :swap(one, other) => inks.swap(one, other)
    :add_unused => inks.insert(0, ink("Unused", "#123456", dots([])))
  }

  Study(Design { title: "{study.design.title}'", inks }, distance: distance, order: order)
}

// A study as it began, and after each edit.
fn versions(spots: (Spot, Spot, Spot), edits: [Edit]) -> List<Study> {
  inks: Inks = [
    ink("Yellow", "#ffff00", spot_area(spots.0)),
    ink("Red", "#ff0000", spot_area(spots.1)),
    ink("Blue", "#0000ff", spot_area(spots.2)),
  ]
  var studies: List<Study> = [Study(Design { title: "Trial", inks })]
  for i, step in edits { studies.push(edited(studies[i], step)) }

  studies
}

// The areas that a guide prints, in no particular order.
fn printed_areas(guide: Drawing) -> List<Area> {
  guide.faces().map(face => face.printed().area).sorted()
}

// `sets` has all the guides of each study.
fn expect_safe_to_mix(studies: [Study], sets: [List<Drawing>]) {
  carvings = sets.map(guides => guides.map(printed_areas))
  for i, guides in sets {
    design = studies[i].design
    painted = design.inks.filter(used => used.area.has(true)).map(used => used.area)
    expect carvings[i].flat_map(areas => areas).sorted() == painted.sorted()
    for block, guide in guides {
      expect guide.captions.has("Block {block + 1} of {guides.size} · Plan {guides[0].code()}")
      expect guide.captions.has(design.title)
    }

    // Two sets have one code just when each guide could stand in for the other's of that number.
    for j, earlier in sets[..i] {
      expect (guides.first()?.code() == earlier.first()?.code()) == (carvings[i] == carvings[j])
    }
  }
}

test "whatever is edited, guides with one code rebuild the design" (
  spots: (Spot, Spot, Spot),
  edits: Edits,
) {
  studies = versions(spots, edits)
  sets = studies.map(study => {
    guides = separate(Survey(study.design.inks), study.distance, study.order)
    plan = plan_of(guides) else return List<Drawing>()
    List.filled_by(
      guides.size,
      block => drawings_in(guide_svg(plan, block, study.design).text())[0],
    )
  })

  expect_safe_to_mix(studies, sets)
}

test "so do the page's downloads, with each kind of edit in between" with test_tabs {
  set_time_limit(120s)
  studies = versions((0, 1, 5), [
    :swap(0, 2),
    :distance(5),
    :order(:darkest_first),
    :rename(1),
    :recolor(2, Color { red: 0, green: 0, blue: 0 }),
    :toggle(0, 1),
    :merge(0, 1),
    :add_unused,
  ])

  tab = open_with(studies[0].design.inks)
  sets = studies.map(study => {
    tab.store(:unsent, "woodblock-study", study_file.write(study))
    guides =
      List.filled_by(tab.count(css(".blocks li")), block => download_guide(tab, block + 1).drawing)
    expect code_on_screen(tab) == guides[0].code()
    guides
  })

  expect_safe_to_mix(studies, sets)
}
