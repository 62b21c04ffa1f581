// The list of inks, and the fields that change the one in hand.
import icons { Icon }
import widgets/menus
import ./block { CarvedBadge }
import ./block_names
import ./color { Color, Strength }
import ./design { Ink, max_inks }
import ./edits
import ./pigments { Pigment }
import ./sheet { Swatch }
import ./shield
import ./studio

pub view InksPanel() {
  <section class="panel" aria-label="Inks">
    <div class="spread"><h2>"Inks"</h2><AddInk/></div>
    <div class="choices inks">
      for position, ink in studio.inks key position {
        <button
          class="plain"
          aria-label="Paint with {ink.label()}"
          aria-pressed={position == studio.selected}
          on.click={studio.select(position)}
        >
          <Swatch color={ink.tint()}/>
          <span class="name">{ink.label()}</span>
          <Whereabouts block={studio.block_of(position)}/>
        </button>
      }
    </div>
    <InkFields key={studio.selected}/>
    <MergeInk/>
  </section>
}

view Whereabouts(block: Size?) {
  if block is some(number) {
    letter = studio.guides[number].letter
    <small class.lettered={letter is not none}>
      <span>{block_names.numbered(number)}</span>
      if letter is some(written) { <CarvedBadge letter={written}/> }
    </small>
  } else {
    <small>"unused"</small>
  }
}

view AddInk() {
  if studio.inks.size == max_inks {
    <small>"A study can have {max_inks}."</small>
  } else {
    <menus.Menu class="small">
      view label() { <Icon name={icons.plus}/>"Add ink" }
      for pigment in Pigment.all {
        <menus.MenuItem on.click={edits.add_ink(pigment.ink(studio.inks))}>
          <Swatch color={pigment.color()}/>{pigment.label}
        </menus.MenuItem>
      }
    </menus.Menu>
  }
}

view InkFields() {
  <div class="fields">
    <div class="identity">
      <input
        type="color"
        aria-label="Pigment"
        value={studio.ink.pigment.hex()}
        on.input={set_pigment(value)}
      />
      <input aria-label="Ink name" maxlength="24" value={studio.ink.name} on.input={rename(value)}/>
      <button
        class="ghost icon"
        aria-label="Remove this ink"
        data-tip="Remove this ink"
        disabled={studio.inks.size == 1}
        on.click={remove(event)}
      >
        <Icon name={icons.trash_2}/>
      </button>
    </div>
    <div class="spread">
      <label for="strength">"Strength"</label>
      <output for="strength">"{studio.ink.strength}%"</output>
    </div>
    <input
      id="strength"
      type="range"
      min="5"
      max="100"
      value={studio.ink.strength}
      on.input={set_strength(value)}
    />
  </div>
}

// It's outside the fields, which start over with each ink, so that it keeps the focus.
view MergeInk() {
  <menus.Menu class="small" disabled={studio.inks.size == 1}>
    view label() { <Icon name={icons.merge}/>"Merge into…" }
    for position, ink in studio.inks key position {
      if position == studio.selected { continue }
      <menus.MenuItem on.click={edits.merge_into(position)}>
        <Swatch color={ink.tint()}/><span class="choice">{ink.label()}</span>
      </menus.MenuItem>
    }
  </menus.Menu>
}

// The second half of a double click would remove the next ink too, and neither guard is enough
// alone. The count knows a double click that's slower than the shield's half second, as a system's
// settings may allow. The shield also stops a second tap that the browser counts as a first, and a
// press on any other control. It has to be asked, since this button may stay just as it was.
fn remove(click: PointerEvent) {
  if click.click_count <= 1 { edits.remove_ink(studio.selected) }
  shield.cover_last_click()
}

fn rename(name: Str) {
  edits.set_ink(studio.selected, Ink { ..studio.ink, name }, :name(studio.selected))
}

fn set_pigment(hex: Str) {
  pigment = Color.parse(hex) else return
  edits.set_ink(studio.selected, Ink { ..studio.ink, pigment }, :pigment(studio.selected))
}

fn set_strength(strength: Strength) {
  edits.set_ink(studio.selected, Ink { ..studio.ink, strength }, :strength(studio.selected))
}
