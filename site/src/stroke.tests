import ./sketches { box, dots, ink }

// Drags a tool through these places, on a design whose one ink has this area.
fn drag(tool: Tool, places: [(Int, Int)], area: Area, width: Width = 1) -> Area {
  spots = places.map(((column, row)) => Spot { column, row })
  var stroke = Stroke(tool, width, spots[0], [ink("Black", "#000000", area)])
  for spot in spots[1..] { stroke.extend(spot) }
  stroke.applied_to(area)
}

test "a quick brush leaves no holes" {
  expect drag(:brush, [(3, 3), (0, 0), (2, 0)], dots([]))
    == dots([(3, 3), (2, 2), (1, 1), (0, 0), (1, 0), (2, 0)])
}

test "a wide brush is round, and stops at the edge" {
  expect grid.size_of(drag(:brush, [(9, 9)], dots([]), width: 5)) == 21
  expect drag(:brush, [(0, 5)], dots([]), width: 3) == box(0, 4, 2, 3)
}

expect drag(:eraser, [(-5, 0), (60, 0)], box(0, 0, 3, 2)) == box(0, 1, 3, 1)

test "a shape goes by where the drag ends, whichever way it went" {
  expect drag(:box, [(5, 5), (20, 20), (3, 4)], dots([])) == box(3, 4, 3, 2)
  oval = drag(:oval, [(3, 3), (0, 0)], dots([]))
  expect grid.size_of(oval) == 12 and not covers(oval, 0, 0) and covers(oval, 1, 0)
}

test "a fill doesn't leak through a diagonal" {
  fence = [(2, 0), (1, 1), (0, 2)]
  expect drag(:fill, [(0, 0)], dots(fence))
    == dots([(0, 0), (1, 0), (0, 1), (2, 0), (1, 1), (0, 2)])
  expect drag(:fill, [(-1, 0)], dots(fence)) == dots(fence)
}

test "a fill stops at the edge of any ink" {
  inks = [
    ink("Black", "#000000", dots([])),
    ink("Red", "#ff0000", box(0, 0, 9, 2)),
    ink("Blue", "#0000ff", box(4, 0, 1, 2)),
  ]
  expect Stroke(:fill, 1, Spot { column: 8, row: 1 }, inks).applied_to(dots([])) == box(5, 0, 4, 2)
}

test "a move loses only what's off the grid when it ends" {
  expect drag(:move, [(9, 9), (-30, 9), (8, 11)], box(0, 0, 3, 1)) == box(0, 2, 2, 1)
}
