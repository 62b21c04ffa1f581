const yellow = Color { red: 255, green: 255, blue: 0 }
const cyan = Color { red: 0, green: 255, blue: 255 }

expect paper.under(yellow, 50) == Color { red: 250, green: 244, blue: 114 }
expect paper.under(yellow, 100).under(cyan, 100) == Color { red: 0, green: 244, blue: 0 }
expect Color.parse(each("", "#fff", "ffffff", "#gggggg", "#ffffffff")) is none

test "a color reads back from its hex" (color: Color) { expect Color.parse(color.hex()) == color }
