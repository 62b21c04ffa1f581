import ./block_names
import ./board
import ./guide { Guide }
import ./shapes
import ./sheet { Swatch }
import ./studio
import ./wood { Letter }

// A carved block with its inks brushed on. Its children are drawn on the bare wood.
pub view Block(guide: Guide, children: view(), ...svg) {
  <svg class="block" viewBox="0 0 {board.width} {board.height}" ...>
    children()
    if guide.has_spare() { <path class="spare" d={shapes.hatch_path(guide.spare)}/> }
    for face in guide.faces {
      <path
        class="face"
        d={shapes.area_path(face.area)}
        fill="{studio.inks[face.ink].tint().css()}"
      />
      <path class="cut" d={shapes.outline_path(face.area)}/>
    }
    <path class="marks" d={shapes.path(guide.marks)}/>
  </svg>
}

pub view InkNames(guide: Guide) {
  <span class="ink-names">
    if guide.letter is some(letter) { <CarvedBadge letter={letter}/> }
    for face in guide.faces {
      ink = studio.inks[face.ink]
      <span><Swatch color={ink.tint()}/>{ink.label()}</span>
    }
  </span>
}

pub view CarvedBadge(letter: Letter) {
  <b class="carved">{block_names.lettered(letter)}</b>
}

// A button for each block, in printing order.
pub view BlockChoices(chosen: Size?, on.choose: Size) {
  for i, guide in studio.guides key i {
    <button
      class="plain"
      aria-label={block_names.heading(i, guide.letter)}
      aria-pressed={chosen == i}
      on.click={on.choose(i)}
    >
      <b class="numeral">"{i + 1}"</b>
      <InkNames guide={guide}/>
    </button>
  }
}
