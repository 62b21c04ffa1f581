import ./samples
import ./sketches { Doodle, inks_of }

test "a study reads back as it was written" {
  study = Study(samples.all()[each(0..3)], distance: 7, order: :smallest_first)
  expect parse(write(study)) == study
}

test "so does any design, whatever it's called" (
  doodle: Doodle,
  name: Text,
  distance: Distance,
  order: Order,
) {
  inks = inks_of(doodle).map(ink => Ink { ..ink, name: name + ink.name })
  study = Study(Design { title: name, inks }, distance: distance, order: order)
  expect parse(write(study)) == study
}

test "a damaged file is refused whole" {
  (good, bad) = each(
    (`"distance":3`, `"distance":0`),
    (`"strength":70`, `"strength":101`),
    ("#e8482b", "red"),
    ("lightest_first", "sideways"),
    (`["...`, `["..`),
    (`["...`, `["..x`),
  )
  text = json.encode(to_saved(Study(samples.blank())))
  expect parse(text) is not none
  expect parse(text.replace(good, bad)) is none
}

test "a file has from 1 to 12 inks" {
  (count, is_valid) = each((0, false), (1, true), (12, true), (13, false))
  saved = to_saved(Study(samples.blank()))
  text = json.encode(SavedStudy { ..saved, inks: List.filled(count, saved.inks[0]) })
  expect (parse(text) is not none) == is_valid
}
