import ./samples
import ./sketches { Doodle, dots, ink, inks_of }

test "a study reads back as it was written" {
  study = Study(samples.all()[each(0..3)], distance: 7, order: :smallest_first)
  expect parse(write(study)) == study
}

test "so does any design, whatever it's called" (
  doodle: Doodle,
  name: Text,
  distance: Distance,
  order: Order,
) {
  inks = inks_of(doodle).map(ink => Ink { ..ink, name: name + ink.name })
  study = Study(Design { title: name, inks }, distance: distance, order: order)
  expect parse(write(study)) == study
}

test "a damaged file is refused whole" {
  (good, bad) = each(
    (`"distance":3`, `"distance":0`),
    (`"strength":70`, `"strength":101`),
    ("#e8482b", "red"),
    ("lightest_first", "sideways"),
    (`["...`, `["..`),
    (`["...`, `["..x`),
  )
  text = json.encode(to_saved(Study(samples.blank())))
  expect parse(text) is not none
  expect parse(text.replace(good, bad)) is none
}

test "a file has from 1 to 12 inks" {
  (count, is_valid) = each((0, false), (1, true), (12, true), (13, false))
  saved = to_saved(Study(samples.blank()))
  text = json.encode(SavedStudy { ..saved, inks: List.filled(count, saved.inks[0]) })
  expect (parse(text) is not none) == is_valid
}

// Red and Blue are Carved A, with the spare wood of a third ink between them. Green is free.
fn carved_trial() -> SavedStudy {
  inks = [
    ink("Gone", "#ffff00", dots([(4, 0)])),
    ink("Red", "#ff0000", dots([(0, 0)])),
    ink("Blue", "#0000ff", dots([(9, 0)])),
  ]
  marked = Study(Design { title: "Trial", inks }).marked(0)
  fewer = marked.without_ink(0) else panic("it's the only ink")
  to_saved(fewer.with_new_ink(ink("Green", "#00ff00", dots([(47, 31)]))) else panic("no room"))
}

test "a file has each carved ink's block and wood" {
  saved = carved_trial()
  expect saved.carved.map(wood => (wood.block, wood.ink, wood.rows[0].find('#')))
    == [("A", none, 4), ("A", 0, 0), ("A", 1, 9)]
  expect parse(json.encode(saved)).map(to_saved) == saved
}

test "a file whose records break a rule is refused whole" {
  var saved = carved_trial()
  match each(0..13) {
    0 => saved.distance = 4  // Only the spare wood is that near to Red.
    1 => saved.inks[0].rows = save_area(dots([(0, 0), (0, 1)]))
    2 => saved.inks[0].rows = save_area(dots([(0, 0), (4, 0)]))  // That's another ink's wood.
    3 => saved.carved[0].block = "B"                             // It would have nothing to print.
    4 => for i in 0..2 { saved.inks[i].rows = save_area(dots([])) }
    5 => saved.carved.push(SavedWood { ..saved.carved[1], block: "B" })
    6 => saved.carved[0].rows = save_area(dots([]))
    7 => saved.carved[0].rows = saved.carved[1].rows
    8 => saved.carved[0].ink = 3
    9 => saved.carved[0].ink = -1
    10 => saved.carved[0].ink = 2  // Green isn't painted there.
    11 => for edit wood in saved.carved { wood.block = "M" }
    else => for edit wood in saved.carved { wood.block = "AA" }
  }

  expect parse(json.encode(saved)) is none
}

test "a block has the wood of up to 12 inks" {
  (count, is_valid) = each((12, true), (13, false))
  var saved = carved_trial()
  for i in 3..count {
    saved.carved.push(SavedWood { block: "A", ink: none, rows: save_area(dots([(4 * i - 12, 9)])) })
  }

  expect (parse(json.encode(saved)) is not none) == is_valid
}
