// When a click moves its own control, takes it away or gives it another job, the second half of a
// double click would work whatever is there then. So that spot is covered for a moment. Every click
// is watched for this, in dialogs, menus and toasts too.
import browser

const double_click_time = 500ms

// A control, as it looks now. Its middle stays put while a button shrinks under a press.
data Look { control: Element, words: Text?, x: F64, y: F64 }
data Click { before: Look, x: F64, y: F64 }

var pressed: Look? = none
var click: Click? = none
var covered: (F64, F64)? = none

pub view Shield() {
  <div on.mount={listen()}>
    if @covered is some((x, y)) {
      <div
        class="shield"
        popover="manual"
        style.left="{x}px"
        style.top="{y}px"
        on.mount={Window.show_above_modals(element)}
        on.mousedown.prevent={}
      ></div>
    }
  </div>
}

// A control calls this if it may look just the same after its click, but act on something else.
pub fn raise() {
  if @click.take() is some(last) { cover(last.x, last.y) }
}

// These listen on the way down, since dialogs, menus and toasts keep their clicks to themselves.
fn listen() {
  document.on_pointerdown(press => note(press.target_element), capture: true)
  document.on_click(
    event => if @pressed.take() is some(before) {
      watch(Click { before, x: event.client_x, y: event.client_y })
    },
    capture: true,
  )

  // This is told of a change before the browser takes the next press, even if that's waiting.
  MutationObserver(_ => check())
    .observe(document.document_element, subtree: true, child_list: true, character_data: true)
}

fn note(target: Element?) {
  part = target else return
  if part.matches(".shield") { return }

  // A press anywhere else begins afresh.
  @pressed = look_at(part.closest("button") else part)
  @click = none
  @covered = none
}

fn look_at(control: Element) -> Look {
  box = control.get_bounding_client_rect()
  (x, y) = (box.x + box.width / 2.0, box.y + box.height / 2.0)
  Look { control, words: control.text_content, x, y }
}

fn check() {
  before = @click?.before else return
  now = look_at(before.control)
  has_moved = (now.x - before.x).abs() + (now.y - before.y).abs() >= 1.0
  if has_moved or now.words != before.words or not before.control.is_connected { raise() }
}

// The change can come late: a toast fades before it goes, and a scroll waits for the next frame.
action watch(latest: Click) {
  restart if running

  @click = latest
  _ = await Window.next_frame()
  check()
  await sleep(double_click_time)
  @click = none
}

action cover(x: F64, y: F64) {
  restart if running

  @covered = (x, y)
  await sleep(double_click_time)
  @covered = none
}
