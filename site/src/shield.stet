// When a click takes its own control away, the second half of a double click would fall on whatever
// is behind it, such as the sheet. So that spot is covered for a moment.

var last_press: (F64, F64)? = none
var covered: (F64, F64)? = none

// The page calls this, and so does a dialog, since a press there doesn't reach the page.
pub fn note(press: PointerEvent) { @last_press = (press.client_x, press.client_y) }

pub action raise() {
  restart if running

  @covered = @last_press
  await sleep(500ms)
  @covered = none
}

pub view Shield() {
  if @covered is some((x, y)) {
    <div class="shield" style.left="{x}px" style.top="{y}px"></div>
  }
}
