import ./block { BlockChoices }
import ./board { Rect }
import ./design
import ./shapes
import ./sheet { Sheet }
import ./slip { Flaw, Offset, Piece, Slip, flawed_area, max_mm, misprint }
import ./slip_table { SlipTable }
import ./studio

// Where the sheet was taken hold of, and the slip at that time.
data Grip { pointer: Int, x: F64, y: F64, before: Slip }

// These outlast the stage, so that a designer can mend the study and come back to the same slip.
var chosen: Size = 0
var shift = Slip { right: 2, down: 1 }
var picks_out_flaws = false

pub view SlipStage() {
  live slipped = min(@chosen, studio.guides.size - 1)
  live pieces = misprint(studio.inks, studio.guides[@slipped], @shift)

  <section class="panel">
    <h2>"If the paper slips"</h2>
    <small>"Choose the impression that goes astray."</small>
    <div class="choices"><BlockChoices chosen={@slipped} on.choose={@chosen = value}/></div>
    <OffsetField label="Across" less="left" more="right" offset={edit @shift.right}/>
    <OffsetField label="Up or down" less="up" more="down" offset={edit @shift.down}/>
    <small>
      "Bare paper opens where two inks only meet. To close it, paint the lighter one a cell under the darker."
    </small>
  </section>
  <div class="work">
    <div class="spread">
      <label>
        <input type="checkbox" role="switch" checked={edit @picks_out_flaws}/>"Pick out the flaws"
      </label>
      <dl class="totals">
        for flaw in Flaw.all {
          <div class="flaw-{flaw.name}">
            <dt>{flaw.label}</dt>
            <dd>"{flawed_area(@pieces, flaw).with_commas()} mm²"</dd>
          </div>
        }
      </dl>
    </div>
    <Misprint pieces={@pieces}/>
    <p class="caption">"Drag the picture to move impression {@slipped + 1} out of its place."</p>
    <SlipTable shift={@shift}/>
  </div>
}

view OffsetField(label: Str, less: Str, more: Str, edit offset: Offset) {
  <div class="offset">
    <div class="spread">
      <span>{label}</span>
      <output>
        if @offset == 0 {
          "in place"
        } else {
          "{@offset.abs()} mm {if @offset < 0 { less } else { more }}"
        }
      </output>
    </div>
    <input type="range" aria-label={label} min={-max_mm} max={max_mm} value={edit @offset}/>
  </div>
}

view Misprint(pieces: [Piece]) {
  var grip: Grip? = none
  live patches =
    shapes.patches(pieces.map(piece => (design.mix(studio.inks, piece.inks), piece.rect)))

  fn take_hold(event: PointerEvent) {
    if event.button == 0 {
      @grip = Grip { pointer: event.id, x: event.x, y: event.y, before: @shift }
    }
  }

  <Sheet
    patches={@patches}
    class="misprint"
    role="img"
    aria-label="The print with one impression out of place"
    on.pointerdown={take_hold(event)}
    on.pointermove={
      if @grip is some(held) and held.pointer == event.id { @shift = held.dragged_to(event) }
    }
    on.pointerup={@grip = none}
    on.pointercancel={@grip = none}
  >
    if @picks_out_flaws {
      <path class="veil" d={shapes.path([board.sheet])}/>
      for flaw in Flaw.all {
        <path class="flaw flaw-{flaw.name}" d={flaw_path(pieces, flaw)}/>
      }
    }
  </Sheet>
}

fn Grip.dragged_to(self, event: PointerEvent) -> Slip {
  mm_per_pixel = F64(board.sheet.width) / event.width
  Slip {
    right: nudged(@before.right, (event.x - @x) * mm_per_pixel),
    down: nudged(@before.down, (event.y - @y) * mm_per_pixel),
  }
}

fn nudged(offset: Offset, mm: F64) -> Offset {
  (F64(offset) + mm).round().to_int_clamped(-max_mm, max_mm)
}

fn flaw_path(pieces: [Piece], flaw: Flaw) -> Text {
  var rects = List<Rect>()
  for piece in pieces {
    if piece.flaw == flaw { shapes.add_rect(edit rects, piece.rect) }
  }

  shapes.path(rects)
}
