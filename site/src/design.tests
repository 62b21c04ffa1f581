import ./sketches { box, ink }

test "two inks make a third color just where they overlap" {
  inks = [ink("Yellow", "#ffff00", box(0, 0, 2, 1)), ink("Cyan", "#00ffff", box(1, 0, 2, 1))]
  first_cells = picture_of(inks)[..4].map(color => color.hex())
  expect first_cells == ["#faf400", "#00f400", "#00f4e4", "#faf4e4"]
}

test "a third and a fourth ink change the color too" {
  inks = [
    ink("Yellow", "#ffff00", box(0, 0, 4, 1)),
    ink("Cyan", "#00ffff", box(0, 0, 3, 1)),
    Ink { ..ink("Magenta", "#ff00ff", box(0, 0, 2, 1)), strength: 50 },
    Ink { ..ink("Black", "#000000", box(0, 0, 1, 1)), strength: 50 },
  ]
  first_cells = picture_of(inks)[..4].map(color => color.hex())
  expect first_cells == ["#003d00", "#007a00", "#00f400", "#faf400"]
}

type Coats = List<(Color, Strength)> where it.size <= max_inks

test "inks mix as colored filters do" (coats: Coats) {
  spot = box(0, 0, 1, 1)
  inks = coats.map(((pigment, strength)) => Ink { name: "Wash", pigment, strength, area: spot })
  mixed = channels(mix(inks, inks_at(inks, 0)))
  for channel in 0..3 {
    var light = channels(paper)[channel]
    for (pigment, strength) in coats {
      share = F64(strength) / 100.0
      light *= 1.0 - share + share * channels(pigment)[channel] / 255.0
    }

    // Each coat is rounded to a whole number.
    expect (mixed[channel] - light).abs() <= F64(coats.size)
  }
}

fn channels(color: Color) -> List<F64> { [F64(color.red), F64(color.green), F64(color.blue)] }

expect ink("  ", "#000000", box(0, 0, 1, 1)).label() == "Unnamed ink"
