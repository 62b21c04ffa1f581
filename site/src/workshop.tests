// Does the workshop's job from just what the page shows and downloads, and checks the spec's rules
// on that. The proofs stop at the values that these are drawn from.
import test_tabs { BrowserTab, css }
import ./bench {
  choose_order, code_on_screen, download, open_with, picture_on_screen, stacked_inks,
}
import ./design { Ink, Inks, picture_of }
import ./samples
import ./sketches { box }
import ./spacing { leaves_room, narrowest_gap }
import ./tracing { Traced, cells_inside, drawings_in, expect_reversed_marks, pages_in, trace_face }

with test_tabs

// Each study, with a distance and an order to choose on the page.
fn each_job() -> (Inks, Int, Text) {
  match each(0..3) {
    0 => (stacked_inks(), 12, "Darkest first")
    1 => (samples.fuji().inks, 4, "Lightest first")
    else => (samples.all()[1].inks, 1, "Smallest area first")
  }
}

fn open_job(inks: Inks, distance: Int, order: Str) -> BrowserTab {
  tab = open_with(inks)
  choose_order(tab, order)
  tab.type("Distance", "{distance}")
  tab
}

// The faces of each block, carved from its downloaded guide.
fn carve_blocks(tab: BrowserTab) -> List<List<Traced>> {
  tab.click("Carve")
  List.filled_by(tab.count(css(".blocks li")), block => {
    tab.click("Block {block + 1}")
    drawings_in(download(tab, "Download this guide").text())[0].faces()
  })
}

// The picture that these blocks print. The printer knows a face's ink by its color.
fn pull_print(blocks: [List<Traced>], inks: [Ink]) -> List<Text> {
  faces = blocks.flat_map(block => block)
  landed = inks.map(brushed => {
    face = faces.first_where(carved => carved.fill == brushed.tint().hex())
    Ink {
      ..brushed,
      area: if face is some(carved) { carved.printed().area } else { box(0, 0, 0, 0) },
    }
  })

  picture_of(landed).map(color => color.hex())
}

// An attribute of each of a drawing's paths that has this class.
fn of_each(tab: BrowserTab, svg: Str, class: Str, name: Str) -> List<Text> {
  var values = List<Text>()
  for child in 1..=tab.count(css("{svg} > *")) {
    path = css("{svg} > .{class}:nth-child({child})")
    if tab.count(path) == 1 {
      values.push(tab.attribute(path, name) else panic("it's missing"))
    }
  }

  values
}

fn guide_on_screen(tab: BrowserTab, svg: Str) -> List<Traced> {
  expect_reversed_marks(of_each(tab, svg, "marks", "d").join(""))
  (fills, shapes) = (of_each(tab, svg, "face", "fill"), of_each(tab, svg, "face", "d"))
  outlines = of_each(tab, svg, "cut", "d")
  expect outlines.size == shapes.size
  List.filled_by(shapes.size, i => trace_face(bench.opaque(fills[i]), shapes[i], outlines[i]))
}

test "blocks carved from the downloads keep the distance, and print each ink once, as painted" {
  set_time_limit(120s)
  (inks, distance, order) = each_job()
  blocks = carve_blocks(open_job(inks, distance, order))
  expect blocks.any(faces => faces.size > 1)
  for faces in blocks {
    for i, face in faces {
      for other in faces[..i] {
        expect leaves_room(narrowest_gap(face.area, other.area), distance)
      }
    }
  }

  printed = blocks.flat_map(faces => faces.map(face => face.printed()))
  painted = inks
    .filter(used => used.area.has(true))
    .map(used => Traced { fill: used.tint().hex(), area: used.area })
  expect printed.sorted_by(face => face.fill) == painted.sorted_by(face => face.fill)
}

test "the guides on the screen and in the schedule are those that are downloaded" {
  set_time_limit(120s)
  (inks, distance, order) = each_job()
  tab = open_job(inks, distance, order)
  schedule = drawings_in(download(tab, "Download the schedule").text())
  blocks = carve_blocks(tab)
  expect schedule.size == 2 * blocks.size
  for i, faces in blocks {
    tab.click("Block {i + 1}")
    expect guide_on_screen(tab, "#guide") == faces
    expect guide_on_screen(tab, ".blocks li:nth-child({i + 1}) svg") == faces
    expect schedule[2 * i].faces() == faces
    expect picture_on_screen(tab, ".proof svg") == pull_print([faces], inks)

    rooms = of_each(tab, "#guide", "brush-room", "d").map(outline => cells_inside(outline))
    expect rooms == if faces.size > 1 { faces.map(face => face.area) } else { [] }
  }
}

test "so are those in the file for A4, which has the code that the panel shows" {
  set_time_limit(120s)
  (inks, distance, order) = each_job()
  tab = open_job(inks, distance, order)
  blocks = carve_blocks(tab)
  file = download(tab, "Download all guides for A4")
  code = code_on_screen(tab)
  expect file.name == "Trial - {code} - guides for A4.html"
  pages = pages_in(file.text())
  expect pages.size == 4 * blocks.size
  for i, page in pages {
    expect page.drawing.faces() == blocks[i / 4] and page.drawing.code() == code
  }
}

test "every picture after an impression is what the blocks so far would print" {
  set_time_limit(120s)
  (inks, distance, order) = each_job()
  tab = open_job(inks, distance, order)
  schedule = drawings_in(download(tab, "Download the schedule").text())
  blocks = carve_blocks(tab)
  tab.click("Print")
  for count in 1..=blocks.size {
    pulled = pull_print(blocks[..count], inks)
    tab.click("After impression {count}")
    expect picture_on_screen(tab, ".work > .washi svg") == pulled
    expect picture_on_screen(tab, ".strip button:nth-child({count}) svg") == pulled
    expect drawings_in(download(tab, "Download this picture").text())[0].colors() == pulled
    expect schedule[2 * count - 1].colors() == pulled
  }

  tab.click("Paint")
  expect picture_on_screen(tab, ".easel") == pull_print(blocks, inks)
}
