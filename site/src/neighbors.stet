// Explains the grouping, by showing how near the ink in hand comes to each of the others.
import ./board { Rect, rect_of }
import ./grid { cell_mm }
import ./painter
import ./shapes
import ./sheet { Swatch }
import ./spacing { Gap, leaves_room }
import ./studio
import ./wood { Letter }

data Neighbor { key ink: Size, gap: Gap }

// `on.point` says which ink the pointer or the focus is on.
pub view Neighbors(on.point: Size?) {
  live all = nearest_first()
  live near = @all.filter(other => not leaves_room(other.gap, studio.study.distance))
  live distant = @all.filter(other => leaves_room(other.gap, studio.study.distance))
  live far = @distant.filter(other => letter_of(other.ink) == letter_of(studio.selected))
  live parted = @distant.filter(other => letter_of(other.ink) != letter_of(studio.selected))

  <section class="panel" aria-label="Gaps">
    <h2>"What {studio.ink.label()} can share a block with"</h2>
    if not studio.ink.is_used() {
      <p class="muted">"Paint with it, and its gap to each other ink is measured here."</p>
    } else if @all.is_empty() {
      <p class="muted">"It's the only ink on the sheet so far."</p>
    } else {
      <dl>
        <dt class="success">"Far enough"</dt>
        <dd class="far"><Chips neighbors={@far} on.point={on.point(value)}/></dd>
        <dt class="danger">"Too close"</dt>
        <dd class="near"><Chips neighbors={@near} on.point={on.point(value)}/></dd>
        if not @parted.is_empty() {
          <dt class="muted">"Parted by carving"</dt>
          <dd class="parted"><Chips neighbors={@parted} on.point={on.point(value)}/></dd>
        }
      </dl>
    }
  </section>
}

view Chips(neighbors: [Neighbor], on.point: Size?) {
  if neighbors.is_empty() { <span class="muted">"None"</span> }
  for neighbor in neighbors {
    ink = studio.inks[neighbor.ink]
    <span
      class="neighbor"
      tabindex="0"
      on.pointerenter={on.point(neighbor.ink)}
      on.pointerleave={on.point(none)}
      on.focus={on.point(neighbor.ink)}
      on.blur={on.point(none)}
    >
      <Swatch color={ink.tint()}/>"{ink.label()} "<small>{describe(neighbor)}</small>
    </span>
  }
}

// No ink joins or leaves a carved block, however far away it is.
fn letter_of(ink: Size) -> Letter? { studio.wood_for(ink)?.letter }

fn nearest_first() -> List<Neighbor> {
  var found = List<Neighbor>()
  for ink in 0..studio.inks.size {
    if studio.gaps.gap(studio.selected, ink) is some(gap) { found.push(Neighbor { ink, gap }) }
  }

  found.sorted_by(neighbor => neighbor.gap.squared)
}

fn describe(neighbor: Neighbor) -> Text {
  if neighbor.gap.squared > 0 { return "{neighbor.gap.width().to_fixed(1)} cells" }
  both = grid.area_where(cell => studio.ink.area[cell] and studio.inks[neighbor.ink].area[cell])
  if both.has(true) { "overlaps" } else { "touches" }
}

// Shades all that's within the distance of the ink in hand. A round pen that follows its outline
// covers exactly that.
pub view Clearance() {
  live area = painter.preview[studio.selected].area

  <g class="clearance">
    <path d={shapes.area_path(@area)}/>
    <path
      class="reach"
      d={shapes.outline_path(@area)}
      stroke-width={2 * studio.study.distance * cell_mm}
    />
  </g>
  <path class="edge" d={shapes.outline_path(@area)}/>
}

// Fades all but two inks, and marks the cells where they come closest.
pub view GapMarker(other: Size) {
  if other < studio.inks.size and studio.gaps.gap(studio.selected, other) is some(gap) {
    from = rect_of(gap.from)
    to = rect_of(gap.to)
    <path class="veil" d={shapes.path([board.sheet])}/>
    for position in [studio.selected, other] {
      ink = studio.inks[position]
      <path class="lit" d={shapes.area_path(ink.area)} fill="{ink.tint().css()}"/>
    }
    <path class="gap" d="M{middle(from)}L{middle(to)}"/>
    <path class="ends" d={shapes.path([from, to])}/>
  }
}

fn middle(rect: Rect) -> Text { "{rect.left + rect.width / 2} {rect.top + rect.height / 2}" }
