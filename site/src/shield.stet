// When a click moves its own control, takes it away or gives it another job, the second half of a
// double click would work whatever is there then. So that spot is covered for a moment. Every click
// is watched for this, in dialogs, menus and toasts too:
//
// 1. At the press, `remember_press` notes how the control looks.
// 2. At the click, `watch_click` keeps that look and the spot for as long as a double click takes.
// 3. Whenever the page changes meanwhile, `cover_if_changed` looks at the control again.
// 4. If it's different, `cover` has `Shield` draw a patch on the spot, which takes the next press.
import browser

const double_click_time = 500ms

// A control, as it looks now. Its middle stays put while a button shrinks under a press.
data Look { control: Element, words: Text?, x: F64, y: F64 }
data Click { before: Look, x: F64, y: F64 }

var pressed: Look? = none
var watched: Click? = none
var covered: (F64, F64)? = none

pub view Shield() {
  <div on.mount={listen()}>
    if @covered is some((x, y)) {
      <div
        class="shield"
        popover="manual"
        style.left="{x}px"
        style.top="{y}px"
        on.mount={Window.show_above_modals(element)}
        on.mousedown.prevent={}
      ></div>
    }
  </div>
}

// A control calls this itself if it may look just the same after its click, but act on something
// else.
pub fn cover_last_click() {
  if @watched.take() is some(last) { cover(last.x, last.y) }
}

// These listen on the way down, since dialogs, menus and toasts keep their clicks to themselves.
fn listen() {
  document.on_pointerdown(press => remember_press(press.target_element), capture: true)
  document.on_click(
    event => if @pressed.take() is some(before) {
      watch_click(Click { before, x: event.client_x, y: event.client_y })
    },
    capture: true,
  )

  // This is told of a change before the browser takes the next press, even if that's waiting.
  MutationObserver(_ => cover_if_changed())
    .observe(document.document_element, subtree: true, child_list: true, character_data: true)
}

fn remember_press(target: Element?) {
  part = target else return
  if part.matches(".shield") { return }

  // A press anywhere else begins afresh.
  @pressed = look_at(part.closest("button") else part)
  @watched = none
  @covered = none
}

fn look_at(control: Element) -> Look {
  box = control.get_bounding_client_rect()
  (x, y) = (box.x + box.width / 2.0, box.y + box.height / 2.0)
  Look { control, words: control.text_content, x, y }
}

fn cover_if_changed() {
  before = @watched?.before else return
  now = look_at(before.control)
  has_moved = (now.x - before.x).abs() + (now.y - before.y).abs() >= 1.0
  if has_moved or now.words != before.words or not before.control.is_connected {
    cover_last_click()
  }
}

// The change can come late: a toast fades before it goes, and a scroll waits for the next frame.
action watch_click(latest: Click) {
  restart if running

  @watched = latest
  _ = await Window.next_frame()
  cover_if_changed()
  await sleep(double_click_time)
  @watched = none
}

action cover(x: F64, y: F64) {
  restart if running

  @covered = (x, y)
  await sleep(double_click_time)
  @covered = none
}
