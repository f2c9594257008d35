// Takes the number from "How many" to its strand, or tells her why not.
//
// A press takes the focus from that field well before it's a click. Meanwhile a new number would
// move buttons and enable Undo, and a notice could cover them. So both wait until the browser knows
// what was clicked, and come just ahead of what the click does.
import browser
import widgets/toasts
import ./design { Copies }
import ./studio

pub const reason = "It has to be a whole number from 1 to 12."

// `copies` is none if what she typed isn't a number of copies.
pub data Entry { id: Int, strand_name: Text, copies: Copies? }

var waiting: Entry? = none
var is_pressed = false

pub fn submit(take entry: Entry) {
  @waiting = entry
  if not @is_pressed { apply_typed_number() }
}

// Sends any number that's waiting to its strand. Whatever acts on a press without waiting for a
// click has to call this first.
pub fn apply_typed_number() {
  @is_pressed = false
  entry = @waiting.take() else return
  copies = entry.copies else return entry.refuse(reason)
  if not studio.set_copies(entry.id, copies) { entry.refuse("Another tab has unstrung it.") }
}

// This lasts longer than most notices, since she's already looking at something else.
fn Entry.refuse(self, why: Str) {
  toasts.show("{@strand_name}: “How many” wasn't changed. {why}", duration: 10s)
}

// Not every press ends in a click, and a finger's comes a moment after it has lifted.
action apply_soon() {
  restart if running

  await sleep(100ms)
  apply_typed_number()
}

fn begin_press() {
  apply_soon.stop()
  @is_pressed = true
}

pub fn follow_presses() {
  window.on_pointerdown(_ => begin_press(), capture: true)
  window.on_pointerup(_ => apply_soon(), capture: true)
  window.on_pointercancel(_ => apply_soon(), capture: true)
  window.on_click(_ => apply_typed_number(), capture: true)
  window.on_contextmenu(_ => apply_typed_number(), capture: true)
  window.on_keydown(event => if not event.repeat { apply_typed_number() }, capture: true)
}
