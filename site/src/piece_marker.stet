// Where a piece's marker goes. Its usual place only heeds its own piece and the earlier markers. It
// leaves that for the nearest clear place, which heeds every strand.
import ./clear_place
import ./marker_room { first_around, has_room, is_on_board }
import ./marker_shape { Marker, radius, tip }
import ./plan { Planned }

// How many millimeters a clasp or a knot reaches from the thread.
const fastening_reach = 4.5

pub fn place(number: Int, strands: [Planned], earlier: [Marker]) -> Marker {
  usual = usual_place(number, strands[number - 1], earlier)
  clear_place.nearest_to(usual, strands, earlier) else usual
}

// A ring has no end for a marker to lie beyond, so its usual place is beside the first bead. It
// would sooner cover another marker than one of its own beads.
pub fn usual_place(number: Int, piece: Planned, earlier: [Marker]) -> Marker {
  start = if piece.slots().is_empty() { 0.0 } else { piece.fit().before }
  home = Marker.along(number, piece.curve, start + tip)
  first_around(home, it => has_room(it, earlier) and is_off_piece(it, piece))
    else first_around(home, it => is_on_board(it) and is_off_piece(it, piece))
    else panic("there's room inside a ring, or else outside it")
}

// Whichever way it points, the marker covers none of the piece's beads, nor its clasp or knot.
fn is_off_piece(marker: Marker, piece: Planned) -> Bool {
  centers = piece.fit().centers
  for i, slot in piece.slots() {
    if marker.center.distance(centers[i]) < tip + slot.used.radius() { return false }
  }

  piece.curve.distance_from(marker.center) >= radius + fastening_reach
}
