// Reads drawings back as a carver would, with a ruler. It has its own measurements, and shares no
// code with what draws them. It refuses what it doesn't know, since that could move or hide a
// shape.
import html { Tag }
import ./grid { Area }

// One shape to leave standing, with the color that it's filled with.
pub data Traced { fill: Text, area: Area }

pub data Drawing { paths: List<Tag> = [], captions: List<Text> = [] }

// Each is a left, a top, a width and a height.
const reversed_marks = [(432, 280, 8, 32), (408, 304, 24, 8), (120, 304, 32, 8)]
const whole_sheet = [(16, 16, 416, 288)]

const page_style = `@page board { size: 448mm 320mm; margin: 0; } svg:root { page: board; }`

// Every SVG in a file. Each has to be full size, with one unit to the millimeter.
pub fn drawings_in(source: Str) -> List<Drawing> {
  var finished = List<Drawing>()
  var open: Drawing? = none
  var last_tag = ""
  for token in html.tokens(source) {
    if token == :end("svg") {
      finished.push(open.take() else panic("an svg ends twice"))
    } else if edit open is some(drawing) {
      if token is :start(tag) {
        last_tag = tag.name
        if tag.name != "text" and tag.name != "style" { drawing.paths.push(tag) }
      } else if token is :text(words) and not words.is_blank() {
        if last_tag == "style" {
          expect words.words().list().join(" ") == page_style
        } else {
          drawing.captions.push(words)
        }
      }
    } else if token is :start(tag) and tag.name == "svg" {
      expect attributes(tag)
        == "svg xmlns=http://www.w3.org/2000/svg viewbox=0 0 448 320 width=448mm height=320mm"
      open = Drawing {}
    }
  }

  finished
}

// One page of the file for A4. Its window and the middles of its crosses are measured on the guide.
pub data Page { window: (Int, Int, Int, Int), crosses: List<(Int, Int)>, drawing: Drawing }

pub fn pages_in(source: Str) -> List<Page> {
  source.split_text("<section>").list()[1..].map(read_page)
}

fn read_page(source: Str) -> Page {
  var shapes = List<Tag>(), captions = List<Text>()
  for token in html.tokens(source) {
    match token {
      :start(tag) if not ["header", "footer", "span", "b"].has(tag.name) => shapes.push(tag)
      :text(words) if not words.is_blank() => captions.push(words.trim())
      else => {}
    }
  }

  expect attributes(shapes[0]) == "svg viewbox=0 0 232 168 width=232mm height=168mm"
  expect attributes(shapes[1], except: ["viewbox"]) == "svg"
  [left, top, width, height] = numbers_in(value_of(shapes[1], "viewbox")) else panic("not a window")

  last = shapes.size - 1
  diagonals = value_of(shapes[last], "d")
  expect attributes(shapes[last - 1]) == "path d={diagonals} stroke=white stroke-width=0.6"
  expect attributes(shapes[last], except: ["d"]) == "path stroke=#0050c8 stroke-width=0.15"
  Page {
    window: (left, top, width, height),
    crosses: crosses_in(diagonals)
      .filter(((x, y)) => left < x < left + width and top < y < top + height),
    drawing: Drawing { paths: shapes[2..last - 1], captions },
  }
}

fn crosses_in(path: Str) -> List<(Int, Int)> {
  var middles = List<(Int, Int)>()
  for strokes in moves_in(path).chunks(2) {
    [left, top, _, _] = numbers_in(strokes[0].replace("l", " ")) else panic("not a line")
    expect strokes == ["{left} {top}l6 6", "{left + 6} {top}l-6 6"]
    middles.push((left + 3, top + 3))
  }

  middles
}

// The areas and marks that fall in a page's window, measured from its own top left corner.
pub fn Page.solids(self) -> List<(Int, Int, Int, Int)> {
  filled = @drawing.paths.filter(tag => tag.get("fill") is not none)
  filled.flat_map(tag => rects_in(value_of(tag, "d"))).filter_map(((x, y, across, down)) => {
    (left, top) = (max(x - @window.0, 0), max(y - @window.1, 0))
    right = min(x + across - @window.0, @window.2)
    bottom = min(y + down - @window.1, @window.3)
    if left < right and top < bottom { (left, top, right - left, bottom - top) } else { none }
  })
}

fn attributes(tag: Tag, except: [Str] = []) -> Text {
  kept = tag.attributes.filter(((name, _)) => not except.has(name))
  "{tag.name} {kept.map(((name, value)) => "{name}={value}").join(" ")}".trim()
}

fn value_of(tag: Tag, name: Str) -> Text { tag.get(name) else panic("an attribute is missing") }

// The shapes of a guide, which has to have an outline round each one, and then the reversed marks.
pub fn Drawing.faces(self) -> List<Traced> {
  marks = @paths[@paths.size - 1]
  expect attributes(marks, except: ["d"]) == "path fill=black"
  expect_reversed_marks(value_of(marks, "d"))

  var faces = List<Traced>()
  for i in (if @hatch() is none { 0 } else { 1 })..@paths.size - 1 by 2 {
    (shape, outline) = (@paths[i], @paths[i + 1])
    expect attributes(shape, except: ["d", "fill"]) == "path"
    expect attributes(outline, except: ["d"])
      == "path stroke=black stroke-width=0.4 stroke-linecap=square"
    faces.push(trace_face(value_of(shape, "fill"), value_of(shape, "d"), value_of(outline, "d")))
  }

  faces
}

// The cells that a guide has hatched, to be cut away.
pub fn Drawing.spare(self) -> Area { cells_hatched(@hatch() else "") }

fn Drawing.hatch(self) -> Text? {
  if attributes(@paths[0], except: ["d"]) != "path stroke=black stroke-width=0.5" { return none }
  value_of(@paths[0], "d")
}

// The code of the plan that a guide says it's from.
pub fn Drawing.code(self) -> Text {
  [code] = @captions.filter_map(caption => caption.cut_text(" · Plan ").1) else {
    panic("it doesn't name one plan")
  }

  code
}

// The color of each cell of a picture.
pub fn Drawing.colors(self) -> List<Text> {
  for tag in @paths {
    expect attributes(tag, except: ["d", "fill", "shape-rendering"]) == "path"
  }

  trace_picture(@paths.map(tag => (value_of(tag, "fill"), value_of(tag, "d"))))
}

pub fn expect_reversed_marks(path: Str) { expect rects_in(path) == reversed_marks }

pub fn trace_face(fill: Str, shape: Str, outline: Str) -> Traced {
  area = cells_under(shape)
  expect cells_inside(outline) == area
  Traced { fill, area }
}

// Each layer is a fill and a path, and the first is the paper.
pub fn trace_picture(layers: [(Text, Text)]) -> List<Text> {
  expect rects_in(layers[0].1) == whole_sheet
  var colors = List.filled(48 * 32, layers[0].0)
  for (fill, path) in layers[1..] {
    for cell, is_covered in cells_under(path) {
      if is_covered { colors[cell] = fill }
    }
  }

  colors
}

// What a block prints, once the paper has been lifted off it and turned over.
pub fn Traced.printed(self) -> Traced {
  Traced { fill: @fill, area: List.filled_by(48 * 32, cell => @area[cell + 47 - cell % 48 * 2]) }
}

fn rects_in(path: Str) -> List<(Int, Int, Int, Int)> {
  moves_in(path).map(move => {
    [left, top, width, height, _] = numbers_in(move) else panic("not a rectangle")
    expect move == "{left} {top}h{width}v{height}h{-width}z"
    (left, top, width, height)
  })
}

fn cells_under(path: Str) -> Area {
  var area = List.filled(48 * 32, false)
  for (left, top, width, height) in rects_in(path) {
    for row in line_at(top, 32)..line_at(top + height, 32) {
      for column in line_at(left, 48)..line_at(left + width, 48) { area[row * 48 + column] = true }
    }
  }

  area
}

// A cell is inside if an odd number of cuts lie to its left. If the outline is closed, counting
// those above it gives the same answer, and nothing past the last column or row is inside.
pub fn cells_inside(outline: Str) -> Area {
  var from_left = List.filled(49 * 33, false), from_above = List.filled(49 * 33, false)
  for move in moves_in(outline) {
    [left, top, _] = numbers_in(move) else panic("not a cut")
    corner = line_at(top, 32) * 49 + line_at(left, 48)
    if move == "{left} {top}v8" {
      for at in corner..corner / 49 * 49 + 49 { from_left[at] = not from_left[at] }
    } else {
      expect move == "{left} {top}h8"
      for at in corner..49 * 33 by 49 { from_above[at] = not from_above[at] }
    }
  }

  expect from_left == from_above
  List.filled_by(48 * 32, cell => from_left[cell / 48 * 49 + cell % 48])
}

// The cells that have three slanting lines across them.
pub fn cells_hatched(path: Str) -> Area {
  var area = List.filled(48 * 32, false)
  for strokes in moves_in(path).chunks(3) {
    [left, bottom, _, _] = numbers_in(strokes[1].replace("l", " ")) else panic("not a line")
    expect strokes
      == ["{left} {bottom - 4}l4 -4", "{left} {bottom}l8 -8", "{left + 4} {bottom}l4 -4"]
    area[line_at(bottom - 8, 31) * 48 + line_at(left, 47)] = true
  }

  area
}

// Which of the grid's lines is this far from the board's edge.
fn line_at(mm: Int, last: Int) -> Int {
  expect mm % 8 == 0 and 32 <= mm <= 32 + last * 8
  (mm - 32) / 8
}

fn moves_in(path: Str) -> List<Str> {
  parts = path.split('M').list()
  expect parts[0] == ""
  parts[1..]
}

fn numbers_in(move: Str) -> List<Int> {
  spaced = move.replace("h", " ").replace("v", " ").replace("z", "")
  spaced.split(' ').list().map(word => word.to_int() else panic("not a number"))
}
