import ./guide { guide_for }
import ./sketches { Doodle, box, ink, inks_of }

// The bare, altered and stray areas when the first ink slips and the second doesn't.
fn flaws(moving: grid.Area, steady: grid.Area, slip: Slip) -> List<Int> {
  inks = [ink("Red", "#ff0000", moving), ink("Blue", "#0000ff", steady)]
  pieces = misprint(inks, guide_for(inks, [true, false]), slip)
  Flaw.all.map(flaw => flawed_area(pieces, flaw))
}

expect flaws(box(5, 5, 1, 1), box(6, 5, 1, 1), Slip { right: 0, down: 0 }) == [0, 0, 0]

test "an ink that slips toward its neighbor bares paper behind it" {
  expect flaws(box(5, 5, 1, 1), box(6, 5, 1, 1), Slip { right: 2, down: 0 }) == [16, 16, 0]
  expect flaws(box(5, 5, 1, 1), box(6, 5, 1, 1), Slip { right: -2, down: 0 }) == [16, 0, 16]
}

test "an ink that's printed over another bares no paper" {
  expect flaws(box(5, 5, 1, 1), box(4, 4, 3, 3), Slip { right: 1, down: -3 }) == [0, 58, 0]
}

test "ink slips into the margin on every side" {
  slip = Slip { right: each(-6, 6), down: each(-6, 6) }
  expect flaws(box(0, 0, 48, 32), box(0, 0, 0, 0), slip) == [3804, 0, 3804]
}

type Small = Int where 0 <= it <= 3
data Patch { left: Small, top: Small, width: Small, height: Small }

fn Patch.area(self) -> grid.Area { box(@left, @top, @width, @height) }

fn Patch.has_mm(self, x: Int, y: Int) -> Bool {
  @left * 8 <= x < (@left + @width) * 8 and @top * 8 <= y < (@top + @height) * 8
}

test "the areas match a count of every square millimeter" (
  moving: Patch,
  steady: Patch,
  slip: Slip,
) {
  var bare = 0, altered = 0, stray = 0
  for y in -8..56 {
    for x in -8..56 {
      (meant, got) = (moving.has_mm(x, y), moving.has_mm(x - slip.right, y - slip.down))
      if meant == got { continue }
      if steady.has_mm(x, y) { altered += 1 } else if meant { bare += 1 } else { stray += 1 }
    }
  }

  expect flaws(moving.area(), steady.area(), slip) == [bare, altered, stray]
}

fn is_painted_at(painted: Ink, x: Int, y: Int) -> Bool {
  32 <= x < 416 and 32 <= y < 288 and painted.area[(y - 32) / 8 * 48 + (x - 32) / 8]
}

test "all of a block's inks land out of place together, and no others do" (
  doodle: Doodle,
  slip: Slip,
) {
  inks = inks_of(doodle)
  pieces = misprint(inks, guide_for(inks, List.filled_by(inks.size, i => i % 2 == 0)), slip)
  expect pieces.sum(piece => piece.rect.width * piece.rect.height) == 400 * 272
  for piece in pieces {
    Rect { left, top, width, height } = piece.rect
    var meant = List<Size>()
    for i, painted in inks {
      if is_painted_at(painted, left, top) { meant.push(i) }
      (x, y) = if i % 2 == 0 { (left - slip.right, top - slip.down) } else { (left, top) }
      expect piece.inks.has(i) == is_painted_at(painted, x, y)
      expect piece.inks.has(i) == is_painted_at(painted, x + width - 1, y + height - 1)
    }

    expect (piece.flaw is none) == (piece.inks == meant)
  }
}
