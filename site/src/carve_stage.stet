import icons { Icon }
import ./block { Block, BlockChoices }
import ./block_names
import ./board
import ./design { picture_of }
import ./downloads
import ./edits
import ./grid { cell_count, cell_mm }
import ./guide { Guide, print }
import ./shapes
import ./sheet { Sheet }
import ./stages
import ./studio
import ./wood

pub view CarveStage() {
  var shows_brushes = true
  live shown = min(stages.chosen_guide, studio.guides.size - 1)
  live guide = studio.guides[@shown]
  live is_shared = @guide.faces.size > 1

  <section class="panel">
    <h2>"Carving guides"</h2>
    <div class="choices"><BlockChoices chosen={@shown} on.choose={stages.show_guide(value)}/></div>
    <small>
      "Paper goes on the block face down, so each guide is reversed. Leave the outlined areas standing, and clear the rest."
    </small>
    <small>
      "The two dark notches are the kentō, which align the sheet on the dashed line. They're reversed with the picture."
    </small>
    <figure class="proof">
      <Sheet
        patches={shapes.picture_patches(picture_of(print([@guide], studio.inks)))}
        aria-hidden="true"
      />
      <figcaption class="caption">
        "What {block_names.in_sentence(@shown)} prints by itself"
      </figcaption>
    </figure>
  </section>
  <div class="work">
    <div class="spread">
      if @is_shared {
        <label>
          <input type="checkbox" role="switch" checked={edit @shows_brushes}/>
          "Show each brush's room"
        </label>
      } else {
        <span class="muted">"This block has one ink."</span>
      }
      <div class="row">
        <button on.click={downloads.save_a4_guides()}>
          <Icon name={icons.download}/>"Download all guides for A4"
        </button>
        <button class="primary" on.click={downloads.save_guide(@shown)}>
          <Icon name={icons.download}/>"Download this guide"
        </button>
      </div>
    </div>
    <Block
      guide={@guide}
      id="guide"
      role="img"
      aria-label="Carving guide for {block_names.in_sentence(@shown)}"
    >
      <path class="sheet-edge" d={shapes.path([board.sheet])}/>
      if @is_shared and @shows_brushes {
        // Each band reaches half the distance, so two of them can meet but never cross.
        for face in @guide.faces {
          <path
            class="brush-room"
            d={shapes.outline_path(face.area)}
            stroke="{studio.inks[face.ink].pigment.css()}"
            stroke-width={studio.study.distance * cell_mm}
          />
        }
      }
    </Block>
    <p class="caption">
      "Leave {@guide.raised_cell_count().with_commas()} of {cell_count.with_commas()} cells standing. "
      "Both downloads are full size: {board.width} × {board.height} mm, or four pages of A4 or US Letter to a block."
    </p>
    <Record block={@shown} guide={@guide}/>
  </div>
}

// Whether the block on show has been carved, and the buttons that change that.
view Record(block: Size, guide: Guide) {
  fn toggle() {
    if guide.letter is some(letter) { edits.release(letter) } else { edits.mark(block) }
  }

  <section class="record" aria-label="Carving">
    <div class="spread">
      <h2>{block_names.heading(block, guide.letter)}</h2>
      <div class="row">
        if guide.letter is some(letter) {
          <button disabled={not guide.has_spare()} on.click={edits.finish_cuts(letter)}>
            "Cuts are done"
          </button>
        }
        <button on.click={toggle()}>
          if guide.letter is none { "Mark as carved" } else { "Release" }
        </button>
      </div>
    </div>
    if guide.has_spare() {
      <p class="spare-note">
        "Cut away all that's hatched: {guide.spare_in_words()}. Once the cuts are done, it can't be painted back."
      </p>
    }
    <small>
      if guide.letter is some(letter) {
        "Write {wood.letter_name(letter)} on the wood, since its number can change. Releasing it forgets its wood, and sorts its inks afresh."
      } else {
        "Once it's carved, mark it. It then keeps its inks, and the other blocks are planned around it."
      }
    </small>
  </section>
}
