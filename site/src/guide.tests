import ./sketches { dots, ink }

fn two_inks() -> List<Ink> {
  [ink("Red", "#ff0000", dots([(1, 2)])), ink("Blue", "#0000ff", dots([(40, 9), (41, 9)]))]
}

test "a guide has its own inks, reversed" {
  guide = guide_for(two_inks(), [false, true])
  expect guide.faces == [Face { ink: 1, area: dots([(7, 9), (6, 9)]) }]
}

test "the corner mark is at a block's lower right, as a carver expects" {
  marks = guide_for(two_inks(), [true, false]).marks
  expect marks.map(mark => (mark.left, mark.top)) == [(432, 280), (408, 304), (120, 304)]
}

test "printing goes by what's carved, and not by what was painted" {
  miscut = Guide { faces: [Face { ink: 0, area: dots([(0, 5)]) }], marks: [] }
  expect print([miscut], two_inks()).map(printed => printed.area) == [dots([(47, 5)]), dots([])]
}
