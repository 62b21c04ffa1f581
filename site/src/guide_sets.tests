// Guides are downloaded one by one, and the study may change in between. These tests tell which
// belong together as a carver has to, from what's on the guides.
import test_tabs { BrowserTab, css, open_tab, wait }
import ./bench { open_with }
import ./color { Color }
import ./design { Design, Ink, Inks }
import ./grid { Area }
import ./separation { Order }
import ./sketches { dots, ink }
import ./spacing { Distance }
import ./study_file { Study }
import ./tracing { Drawing, drawings_in }

with test_tabs

data Download { name: Text, drawing: Drawing }

fn download_guide(tab: BrowserTab, number: Int) -> Download {
  tab.click("Carve")
  tab.click("Block {number}")
  wait(1s)  // Chromium drops any download after the tenth in one second.
  earlier = tab.downloads().size
  tab.click("Download this guide")
  file = tab.downloads()[earlier]
  Download { name: file.name, drawing: drawings_in(file.text())[0] }
}

fn choose_order(tab: BrowserTab, order: Str) {
  tab.click("Print")
  tab.type("Order", order)
}

test "guides from before and after a change of order don't look like one set" {
  tab = open_tab("/")
  first = download_guide(tab, 2)
  choose_order(tab, "Darkest first")
  second = download_guide(tab, 4)
  for (guide, number) in [(first, 2), (second, 4)] {
    captions = guide.drawing.captions
    expect captions.has("Iron red, Ripple blue")
    expect captions.has("Fuji at dawn") and captions.has("Block {number} of 5")
    expect guide.name == "Fuji at dawn - {guide.drawing.code()} - block {number}.svg"
  }

  expect first.drawing.code() != second.drawing.code()
  choose_order(tab, "Lightest first")
  expect download_guide(tab, 4).drawing.code() == first.drawing.code()
}

// Three inks on a few spots, so that they often overlap, share a block or trade places.
type Spot = Int where 0 <= it < 6
type Slot = Int where 0 <= it < 3

type Edit =
  | order(Order)
  | distance(Distance)
  | recolor(Slot, Color)
  | rename(Slot)
  | toggle(Slot, Spot)
  | merge(Slot, Slot)
  | swap(Slot, Slot)
  | add_unused

type Edits = List<Edit> where 1 <= it.size <= 4

fn spot_area(spot: Spot) -> Area { dots([(spot % 3 * 5, spot / 3 * 31)]) }

fn edited(take study: Study, step: Edit) -> Study {
  var inks: List<Ink> = study.design.inks
  match step {
    :order(order) => study.order = order
    :distance(distance) => study.distance = distance
    :recolor(slot, pigment) => inks[slot].pigment = pigment
    :rename(slot) => inks[slot].name.add(" too")
    :toggle(slot, spot) => {
      toggled = spot_area(spot)
      inks[slot].area = grid.area_where(cell => inks[slot].area[cell] != toggled[cell])
    }
    :merge(from, into) => {
      merged = grid.area_where(cell => inks[from].area[cell] or inks[into].area[cell])
      inks[from].area = dots([])
      inks[into].area = merged
    }
    :swap(one, other) => inks.swap(one, other)
    :add_unused => inks.insert(0, ink("Unused", "#123456", dots([])))
  }

  Study { ..study, design: Design { title: "{study.design.title}'", inks } }
}

// The areas that a guide prints, in no particular order.
fn printed_areas(guide: Drawing) -> List<Area> {
  guide.faces().map(face => face.printed().area).sorted()
}

test "whatever changes between downloads, guides with one code rebuild the design" (
  spots: (Spot, Spot, Spot),
  edits: Edits,
) {
  set_time_limit(120s)
  inks: Inks = [
    ink("Yellow", "#ffff00", spot_area(spots.0)),
    ink("Red", "#ff0000", spot_area(spots.1)),
    ink("Blue", "#0000ff", spot_area(spots.2)),
  ]
  var studies: List<Study> = [Study { design: Design { title: "Trial", inks } }]
  for i, step in edits { studies.push(edited(studies[i], step)) }

  tab = open_with(inks)
  var sets = List<List<Drawing>>()
  for study in studies {
    tab.store(:unsent, "woodblock-study", study_file.write(study))
    count = tab.count(css(".blocks li"))
    guides = List.filled_by(count, block => download_guide(tab, block + 1).drawing)
    painted = study.design.inks.filter(used => used.area.has(true)).map(used => used.area)
    expect guides.flat_map(printed_areas).sorted() == painted.sorted()
    for block, guide in guides {
      expect guide.code() == guides[0].code()
      expect guide.captions.has("Block {block + 1} of {count}")
        and guide.captions.has(study.design.title)
    }

    if count > 0 { sets.push(guides) }
  }

  // Two sets have one code just when each guide could stand in for the other's of that number.
  for i, guides in sets {
    for earlier in sets[..i] {
      expect (guides[0].code() == earlier[0].code())
        == (guides.map(printed_areas) == earlier.map(printed_areas))
    }
  }
}
