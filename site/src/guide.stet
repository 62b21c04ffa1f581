// A carving guide says what to leave standing on one block. The paper is laid on the block face
// down, so everything on a guide is reversed.
import ./board { Rect }
import ./design { Ink }
import ./grid { Area, Cell }
import ./wood { Letter }

// The raised wood that's brushed with one ink.
pub data Face { key ink: Size, area: Area }

// A block that's already carved has a letter, and may have spare wood that's still to be cut away.
pub data Guide {
  faces: List<Face>,
  marks: List<Rect>,
  letter: Letter? = none,
  spare: Area = grid.empty_area(),
}

pub fn Guide.carries(self, ink: Int) -> Bool { @faces.any(face => face.ink == ink) }

pub fn Guide.raised_cell_count(self) -> Int { @faces.sum(face => grid.size_of(face.area)) }

pub fn Guide.has_spare(self) -> Bool { @spare.has(true) }

// Such as "278 cells of spare wood".
pub fn Guide.spare_in_words(self) -> Text {
  count = grid.size_of(@spare)
  "{count.with_commas()} {if count == 1 { "cell" } else { "cells" }} of spare wood"
}

pub fn Guide.ink_names(self, inks: [Ink]) -> Text {
  @faces.map(face => inks[face.ink].label()).join(", ")
}

// Each face is its ink's mirror image, and so is each alignment mark.
pub spec fn is_reversed(guide: Guide, inks: [Ink]) -> Bool {
  has_reversed_faces = every face in guide.faces {
    face.ink < inks.size and grid.is_mirror_image(face.area, inks[face.ink].area)
  }

  has_reversed_faces
    and guide.marks.size == board.marks.size
    and every i in 0..guide.marks.size { board.is_mirror_image(guide.marks[i], board.marks[i]) }
}

// It has one face for each of its inks, in the order of their list, and none for an unused ink.
pub spec fn lists_used_inks(guide: Guide, inks: [Ink]) -> Bool {
  every i, face in guide.faces {
    face.ink < inks.size
      and inks[face.ink].is_used()
      and every earlier in 0..i { guide.faces[earlier].ink < face.ink }
  }
}

// The guide for a block with the inks that `is_on_block` picks. An unused ink needs no wood.
pub fn guide_for(inks: [Ink], is_on_block: [Bool]) -> Guide {
  require is_on_block.size == inks.size
  claim is_reversed(result, inks) and lists_used_inks(result, inks)
  claim every face in result.faces { is_on_block[face.ink] }
  claim every ink in 0..inks.size {
    result.carries(ink) == (is_on_block[ink] and inks[ink].is_used())
  }

  claim every ink in 0..inks.size { result.faces.count(face => face.ink == ink) <= 1 }

  var faces = List<Face>()
  for position, ink in inks {
    if is_on_block[position] and ink.is_used() {
      faces.push(Face { ink: position, area: grid.mirrored(ink.area) })
    }
  }

  Guide { faces, marks: board.marks.map(mark => mark.mirrored()) }
}

// Prints the guides in order on a clean sheet, and returns each ink with the area where it landed.
// Only the names and colors are taken from `inks`.
pub fn print(guides: [Guide], inks: [Ink]) -> List<Ink> {
  claim result.size == inks.size

  // Ink lands wherever there's raised wood under it, and nowhere else.
  claim every ink in 0..inks.size {
    every cell: Cell {
      result[ink].area[cell] == any guide in guides { leaves(guide.faces, ink, cell) }
    }
  }

  // So with true guides, each ink is either printed as it was painted, or not yet printed at all.
  claim if every guide in guides { is_reversed(guide, inks) } {
    every ink in 0..inks.size {
      result[ink]
        == if guides.any(guide => guide.carries(ink)) { inks[ink] } else { inks[ink].wiped() }
    }
  }

  List.filled_by(inks.size, ink => Ink { ..inks[ink], area: printed_area(guides, ink) })
}

fn printed_area(guides: [Guide], ink: Size) -> Area {
  claim every cell: Cell {
    result[cell] == any guide in guides { leaves(guide.faces, ink, cell) }
  }

  var inked: Area = grid.empty_area()
  for guide in guides { press(edit inked, guide.faces, ink) }

  inked
}

// Adds one impression to the area that an ink has covered so far.
fn press(edit inked: Area, faces: [Face], ink: Size) {
  claim every cell: Cell {
    inked[cell] == ((old inked)[cell] or leaves(faces, ink, cell))
  }

  for face in faces {
    if face.ink == ink {
      inked = grid.area_where(cell => inked[cell] or face.area[grid.opposite(cell)])
    }
  }
}

// Whether these faces leave this ink on this cell of the sheet.
pub spec fn leaves(faces: [Face], ink: Size, cell: Cell) -> Bool {
  any face in faces { face.ink == ink and face.area[grid.opposite(cell)] }
}
