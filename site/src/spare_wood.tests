// Spare wood, from the erasing that makes it to the cuts that clear it.
import test_tabs { BrowserTab, css, open_tab, role }
import ./bench {
  blocks, code_on_screen, download, erase, mark, open_carved_pair, open_with, pick_file,
  picture_on_screen, press_for_block, remove_ink,
}
import ./design { picture_of }
import ./grid { Area, size_of }
import ./samples
import ./sketches { dots }
import ./tracing { cells_hatched, drawings_in, pages_in }

with test_tabs

fn hatched_on(tab: BrowserTab, svg: Str) -> Area {
  hatch = css("{svg} .spare")
  cells_hatched(
    if tab.count(hatch) == 0 { "" } else { tab.attribute(hatch, "d") else panic("no path") }
  )
}

fn greatest_distance(tab: BrowserTab) -> Int { tab.count(css(".bars button:enabled")) }

fn fuji_without_yellow() -> BrowserTab {
  tab = open_tab("/")
  mark(tab, 4)
  remove_ink(tab, "Dawn yellow")
  tab
}

test "a removed ink's wood is hatched and counted on every guide, and is in no picture" {
  set_time_limit(120s)
  tab = fuji_without_yellow()
  expect blocks(tab).size == 5
  expect blocks(tab)[3] == "Block 4 Carved A Indigo Reed green Spare wood to cut away"
  inks = samples.fuji().inks
  spare: Area = List.filled_by(48 * 32, cell => inks[0].area[cell + 47 - cell % 48 * 2])
  finished = picture_of(inks[1..]).map(color => color.hex())
  expect size_of(spare) == 278 and picture_on_screen(tab, ".easel") == finished

  tab.click("Carve")
  expect tab.has_text(css(".caption"), "Leave 159 of")
  expect tab.has_text(css(".spare-note"), "hatched: 278 cells of spare wood.")
  expect hatched_on(tab, "#guide") == spare and hatched_on(tab, ".blocks li:nth-child(4)") == spare
  expect picture_on_screen(tab, ".proof svg")
    == picture_of([inks[2], inks[8]]).map(color => color.hex())
  single = drawings_in(download(tab, "Download this guide").text())[0]
  expect single.spare() == spare and single.faces().sum(face => size_of(face.area)) == 159
  expect single.captions.has("Cut away all that's hatched: 278 cells of spare wood.")
  for i, page in pages_in(download(tab, "Download all guides for A4").text()) {
    expect page.drawing.spare() == if i / 4 == 3 { spare } else { dots([]) }
    expect page.drawing.captions.has("Cut away all that's hatched.") == (i / 4 == 3)
  }

  tab.click("Print")
  schedule = download(tab, "Download the schedule").text()
  expect schedule.contains("Carving guide, reversed, with 278 cells of spare wood to cut away")
  expect drawings_in(schedule)[6].spare() == spare and drawings_in(schedule)[9].colors() == finished
  expect picture_on_screen(tab, ".work > .washi svg") == finished

  tab.click("Slip")
  tab.click("Block 4 · Carved A")
  tab.type("Across", "0")
  tab.type("Up or down", "0")
  expect picture_on_screen(tab, ".misprint") == finished
}

test "it limits the distance until the cuts are done, which leaves the code and the letter" {
  set_time_limit(120s)
  tab = fuji_without_yellow()
  code = code_on_screen(tab)
  expect greatest_distance(tab) == 3
  press_for_block(tab, 4, "Cuts are done")
  expect blocks(tab)[3] == "Block 4 Carved A Indigo Reed green" and code_on_screen(tab) == code
  expect tab.count(css(".spare, .spare-note")) == 0 and tab.is_disabled("Cuts are done")
  expect greatest_distance(tab) == 12
  tab.click("Undo")
  expect size_of(hatched_on(tab, "#guide")) == 278 and greatest_distance(tab) == 3
  tab.click("Redo")

  expect blocks(tab)[4] == "Block 5 Sumi black"
  mark(tab, 5)
  before = tab.stored(:unsent, "woodblock-study")
  remove_ink(tab, "Sumi black")
  expect tab.is_visible(
    "That would leave block 5 (Carved B) with nothing to print. Release the block first, in Carve."
  )
  expect before is not none and tab.stored(:unsent, "woodblock-study") == before
  tab.click("Undo")
  expect blocks(tab)[4] == "Block 5 Sumi black"
}

test "one erased cell is spare, second from the guide's right, and holds the distance at 3" {
  set_time_limit(120s)
  tab = open_carved_pair()
  erase(tab, 1, 0)
  expect greatest_distance(tab) == 3
  tab.click("Carve")
  expect tab.has_text(css(".spare-note"), "hatched: 1 cell of spare wood.")
  single = drawings_in(download(tab, "Download this guide").text())[0]
  upper_right = pages_in(download(tab, "Download all guides for A4").text())[1]
  expect upper_right.window == (216, 0, 232, 168)
  for guide in [single, upper_right.drawing] {
    expect guide.spare() == dots([(46, 0)])
    expect guide.faces().map(face => face.area) == [dots([(47, 0)]), dots([(42, 0)])]
  }

  tab.click("Cuts are done")
  tab.type("Distance", "5")
  expect greatest_distance(tab) == 4 and tab.is_visible("4 cells · 32 mm")
}

test "a file takes it to a fresh browser, unless the file was edited to break a rule" {
  set_time_limit(120s)
  tab = open_tab("/")
  mark(tab, 2)
  tab.click("Paint")
  tab.click("Paint with Iron red")
  tab.type("Width", "1")
  erase(tab, 24, 14)
  tab.click("Studies")
  file = download(tab, "Save as a file").text()

  // The first row of Iron red that has any of it, which comes before the same row of its wood.
  row = "........................#...#..#................"
  (head, some(tail)) = file.cut_text(row) else panic("there's no such row")
  fresh = open_with(bench.four_inks(), browser: "fresh")
  fresh.click("Studies")
  for (name, edited) in [
    ("far.json", file.replace(`"distance": 3`, `"distance": 4`)),
    ("astray.json", "{head}#{row[1..]}{tail}"),
  ] {
    pick_file(fresh, name, edited)
    expect fresh.has_text(role(:alert), "{name} isn't a study") and blocks(fresh).size == 3
  }

  pick_file(fresh, "good.json", file)
  expect blocks(fresh)[1] == "Block 2 Carved A Iron red Ripple blue Spare wood to cut away"
  expect hatched_on(fresh, ".blocks li:nth-child(2)") == dots([(23, 14)])
}
