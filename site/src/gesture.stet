// A press on the board, from when it comes down until it's let go. This alone decides whether it's
// a tap or a stroke.
import ./board { Dot, Row }
import ./curve { Point }
import ./draft { Draft }

// Any pointer wobbles as it taps, by up to this many millimeters of board.
const tap_wobble = 2.5

// A finger also rolls, by up to this many pixels however large the board is.
const finger_roll = 12.0

// Where a pointer is, in millimeters on the board and in pixels in the window.
pub data Position { on_board: Point, in_window: Point }

// A press is a tap until it has outgrown both of its allowances, each of which is then none for
// good. `wobble` is how far it may go from the draft's end. `landing` is where a finger came down,
// and may roll from.
pub type Gesture { draft: Draft, wobble: F64?, landing: Position? }

// A press within `reach` of the end of the loose beads draws onward from them, once it leaves
// there.
pub fn Gesture.new(press: Position, is_finger: Bool, loose: Row?, reach: F64) -> Gesture {
  landing = if is_finger { some(press) } else { none }
  if loose is some(row) and press.on_board.distance(row.to) <= reach {
    return Gesture { draft: Draft([Dot.near(row.from), Dot.near(row.to)]), wobble: reach, landing }
  }

  Gesture { draft: Draft([Dot.near(press.on_board)]), wobble: tap_wobble, landing }
}

pub fn Gesture.follow(edit self, pointer: Position) {
  if @wobble is some(wobble) and @draft.step_to(pointer.on_board) > wobble { @wobble = none }
  if @landing is some(landing) and pixels_between(landing, pointer) > finger_roll {
    @landing = none
  }

  // The draft follows a finger that's only rolling too, so that it draws just what a mouse would.
  if @wobble is none { @draft.follow(pointer.on_board) }
}

// This is rounded, since the browser's own rounding could take a whole number just past itself.
fn pixels_between(from: Position, to: Position) -> F64 {
  to.in_window.distance(from.in_window).round_to(2)
}

// What the press has drawn, or none for as long as it's a tap.
pub fn Gesture.drawn(self) -> read Draft? {
  if @wobble is none and @landing is none { @draft } else { none }
}

// A finger that has only rolled taps where it landed, and any other pointer where it's let go.
pub fn Gesture.tapped_at(self, release: Position) -> Point { (@landing else release).on_board }
