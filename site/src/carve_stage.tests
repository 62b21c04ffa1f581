import test_tabs { BrowserTab, css, open_tab, role }
import ./bench { blocks, code_on_screen, download, four_inks, open_file, open_with }
import ./design { Design, Inks }
import ./samples
import ./sketches { dots, ink }
import ./study { Study }
import ./tracing { drawings_in }

with test_tabs

// Gray is in the two leftmost columns, so it's carved in the two rightmost.
const gray_face = "M400 64h16v8h-16z"
const gray_outline = "M400 64h8M400 72h8M400 64v8M408 64h8M408 72h8M416 64v8"
const reversed_marks = "M432 280h8v32h-8zM408 304h24v8h-24zM120 304h32v8h-32z"

test "a guide is reversed, marks and all, on the screen and in its file" {
  tab = open_with(four_inks())
  tab.click("Carve")
  tab.click("Block 2")
  expect tab.attribute(css("main .face"), "d") == gray_face
  expect tab.attribute(css("main .face"), "fill") == "#7e7b73ff"
  expect tab.attribute(css("main .cut"), "d") == gray_outline
  expect tab.attribute(css("main .marks"), "d") == reversed_marks
  expect tab.has_text(css(".caption"), "Leave 2 of 1,536 cells standing.")

  file = download(tab, "Download this guide")
  expect file.name == "Trial - {code_on_screen(tab)} - block 2.svg"
  for part in [
    gray_face,
    gray_outline,
    "#7e7b73",
    reversed_marks,
    `width="448mm"`,
    ">Already reversed.<",
    ">Gray<",
  ] {
    expect file.body.contains(part)
  }
}

// Where the browser has put each match, in millimeters from the guide's top left corner.
fn places_on(tab: BrowserTab, svg: Str, selector: Str) -> List<List<Int>> {
  wood = tab.bounding_box(css(svg))
  tab.bounding_boxes(css("{svg} {selector}")).map(found => {
    [found.x - wood.x, found.y - wood.y, found.width, found.height].map(
      pixels => (pixels * 448.0 / wood.width).round().to_int_clamped(-999, 999)
    )
  })
}

// A style could turn a guide back again, and leave its paths as they are.
test "a guide is still reversed once it's laid out" {
  set_time_limit(120s)
  tab = open_with(four_inks())
  tab.resize(each(360, 1280), 800)
  tab.click("Carve")
  tab.click("Block 3")
  for svg in ["#guide", ".blocks li:nth-child(3) svg"] {
    expect places_on(tab, svg, ".face") == [[296, 48, 8, 16], [336, 48, 48, 16]]
    expect places_on(tab, svg, ".marks") == [[120, 280, 320, 32]]
  }

  expect places_on(tab, "#guide", ".sheet-edge") == [[16, 16, 416, 288]]
}

test "an ink's name can't break its guide's file" {
  tab = open_with(four_inks()[..1])
  tab.type("Ink name", "<b>Soot & glue")
  tab.click("Carve")
  expect download(tab, "Download this guide").body.contains("&lt;b&gt;Soot &amp; glue")
}

// XML forbids these, and a viewer would show an error in place of the guide.
test "nor can a control character that's pasted into the name" {
  tab = open_with(four_inks()[..1])
  tab.type("Ink name", "")
  tab.paste("Ink name", "Soot\u{b}glue")
  tab.click("Carve")
  expect download(tab, "Download this guide").text().contains(">Soot\u{fffd}glue<")
}

test "a blank title or name has a stand-in, in the guide's caption and its file's name" {
  inks: Inks = [ink("  ", "#ffff00", dots([(0, 0)])), ink("Blue", "#0000ff", dots([(4, 0)]))]
  tab = open_tab("/")
  open_file(tab, Study(Design { title: "  ", inks }))
  tab.click("Carve")
  file = download(tab, "Download this guide")
  expect blocks(tab).size == 1 and file.name == "Untitled study - TJ3RCHM9 - block 1.svg"
  expect drawings_in(file.text())[0].captions[2..4] == ["Untitled study", "Unnamed ink, Blue"]
}

test "if the block on show is regrouped away, the last one is shown" {
  tab = open_with(four_inks())
  tab.click("Carve")
  tab.click("Block 3")
  tab.type("Distance", "2")
  expect tab.is_visible(role(:img, "Carving guide for block 2"))
  expect tab.count(css(".brush-room[stroke-width='16']")) == 3
  expect tab.has_text(css(".caption"), "Leave 16 of")
}

test "with nothing painted, the page leads back to the sheet" {
  tab = open_with(samples.blank().inks)
  tab.click("Carve")
  tab.click("Go and paint")
  expect tab.is_visible("Painting sheet")
}
