// The sheet that's painted on, by a pointer or by the keys.
import ./board { margin, rect_of }
import ./design
import ./grid { Cell, cell_mm, column_of, columns, row_of, rows }
import ./painter
import ./shapes
import ./sheet { Sheet }
import ./stroke { Spot }
import ./studio
import ./wood { Wood, spare_wood }

const hint = "Drag to paint, or hold Space and use the arrow keys. Overlap inks to make new colors."

pub view Easel(children: view()) {
  var cursor: Spot? = none
  live patches = shapes.picture_patches(design.picture_of(painter.preview))
  live own_wood = studio.wood_for(studio.selected)

  // The keys go on from the cursor, so a pointer mustn't move it in the middle of their stroke.
  fn point_at(spot: Spot?) {
    if not painter.is_by_keys { @cursor = spot }
  }

  fn follow(event: PointerEvent) {
    point_at(spot_under(event))
    painter.extend(:pointer(event.id), spot_under(event))
  }

  fn step(across: Int, down: Int) -> Spot {
    from = @cursor else Spot { column: columns / 2, row: rows / 2 }
    to = Spot {
      column: (from.column + across).clamp(0, columns - 1),
      row: (from.row + down).clamp(0, rows - 1),
    }

    @cursor = to
    to
  }

  <Sheet
    patches={@patches}
    class="easel"
    role="application"
    tabindex="0"
    aria-label="Painting sheet"
    aria-describedby="readout"
    on.pointerdown={if event.button == 0 { painter.begin(:pointer(event.id), spot_under(event)) }}
    on.pointermove={follow(event)}
    on.pointerup={painter.finish(:pointer(event.id))}
    on.pointercancel={painter.drop_stroke_of(:pointer(event.id))}
    on.pointerleave={point_at(none)}
    on.contextmenu={if painter.is_painting { event.prevent_default() }}
    on.keydown.left.prevent={painter.extend(:keyboard, step(-1, 0))}
    on.keydown.right.prevent={painter.extend(:keyboard, step(1, 0))}
    on.keydown.up.prevent={painter.extend(:keyboard, step(0, -1))}
    on.keydown.down.prevent={painter.extend(:keyboard, step(0, 1))}
    on.keydown.space.prevent={if not event.repeat { painter.begin(:keyboard, step(0, 0)) }}
    on.keyup={if event.key == " " { painter.finish(:keyboard) }}
    on.blur={painter.drop_stroke_of(:keyboard)}
  >
    <path class="ruling" d={ruling()}/>
    children()
    if @own_wood is some(wood) { <WoodOutline wood={wood}/> }
    if @cursor is some(spot) and spot.cell() is some(cell) {
      <path class="cursor" d={shapes.path([rect_of(cell)])}/>
    }
  </Sheet>
  <p id="readout" class="caption" class.in-stroke={painter.is_painting} data-hint={hint}>
    <span>
      if @cursor is some(spot) and spot.cell() is some(cell) { {describe(cell)} } else { {hint} }
    </span>
  </p>
  if @own_wood is some(wood) {
    <p class="caption wood-note">
      "{studio.ink.label()} is cut in {studio.block_name(wood.letter)}. The dashed line goes round its wood, which is hatched where it's spare."
    </p>
  }
}

// Where the carved ink in hand can be painted.
view WoodOutline(wood: Wood) {
  live outline = shapes.outline_path(wood.area)
  live spare = spare_wood([wood], painter.preview, wood.letter)

  <g class="wood">
    <path class="hatch" d={shapes.hatch_path(@spare)}/>
    <path class="halo" d={@outline}/>
    <path class="dashes" d={@outline}/>
  </g>
}

fn spot_under(event: PointerEvent) -> Spot {
  mm_per_pixel = F64(board.sheet.width) / event.width
  Spot {
    column: line_at(event.x * mm_per_pixel + F64(board.sheet.left)),
    row: line_at(event.y * mm_per_pixel + F64(board.sheet.top)),
  }
}

// The column or row that's this far from the board's edge. It's only limited far off the sheet.
fn line_at(mm: F64) -> Int {
  ((mm - F64(margin)) / F64(cell_mm)).floor().to_int_clamped(-999, 999)
}

fn ruling() -> Text {
  var lines = ""
  for column in 0..=columns {
    lines.add("M{margin + column * cell_mm} {margin}v{rows * cell_mm}")
  }

  for row in 0..=rows {
    lines.add("M{margin} {margin + row * cell_mm}h{columns * cell_mm}")
  }

  lines
}

fn describe(cell: Cell) -> Text {
  names = design.inks_at(painter.preview, cell).map(ink => painter.preview[ink].label())
  inks = if names.is_empty() { "bare paper" } else { names.join(" + ") }
  "Column {column_of(cell) + 1}, row {row_of(cell) + 1}: {inks}"
}
