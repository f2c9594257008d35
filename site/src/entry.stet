// Takes the number from "How many" to its strand. A press takes the focus from that field well
// before it's a click, and a new number moves buttons and enables Undo. So the number waits until
// the browser knows what was clicked, and goes in just ahead of what the click does.
import browser
import ./design { Copies }
import ./studio

data Entry { id: Int, copies: Copies }

var waiting: Entry? = none
var is_pressed = false

pub fn submit(id: Int, copies: Copies) {
  @waiting = Entry { id, copies }
  if not @is_pressed { finish() }
}

// Whatever acts on a press without waiting for a click has to call this first.
pub fn finish() {
  @is_pressed = false
  Entry { id, copies } = @waiting.take() else return
  studio.set_copies(id, copies)
}

// Not every press ends in a click, and a finger's comes a moment after it has lifted.
action finish_soon() {
  restart if running

  await sleep(100ms)
  finish()
}

fn begin_press() {
  finish_soon.stop()
  @is_pressed = true
}

pub fn follow_presses() {
  window.on_pointerdown(_ => begin_press(), capture: true)
  window.on_pointerup(_ => finish_soon(), capture: true)
  window.on_pointercancel(_ => finish_soon(), capture: true)
  window.on_click(_ => finish(), capture: true)
  window.on_contextmenu(_ => finish(), capture: true)
  window.on_keydown(event => if not event.repeat { finish() }, capture: true)
}
