// The room that any marker needs, and a simple search for it. Its lengths are in millimeters.
import math { pi, tau }
import ./board
import ./marker_shape { Marker, radius }

// A marker whose center is any nearer to another's could cover its numeral.
const spacing = 6.0

// Any further from its strand, a marker wouldn't be taken for that strand's.
pub const farthest = 30

const directions = 12

// `slack` lets a marker off by that much, for a search that asks about all the places around it.
pub fn is_on_board(marker: Marker, slack: F64 = 0.0) -> Bool {
  inset = radius - slack
  inset <= marker.center.x <= board.width - inset
    and inset <= marker.center.y <= board.height - inset
}

// It's on the board, and spaced apart from the other markers. It may still lie on beads.
pub fn has_room(marker: Marker, others: [Marker], slack: F64 = 0.0) -> Bool {
  is_on_board(marker, slack: slack)
    and others.all(other => other.center.distance(marker.center) >= spacing - slack)
}

// Tries places on ever wider circles around `home`, each from behind it, and gives the first that
// suits. It never tries `home` itself.
pub fn first_around(home: Marker, suits: fn(Marker) -> Bool) -> Marker? {
  for distance in 1..=farthest {
    for turn in 0..directions {
      marker = home.moved(F64(distance), pi + tau * F64(turn) / F64(directions))
      if suits(marker) { return marker }
    }
  }

  none
}
