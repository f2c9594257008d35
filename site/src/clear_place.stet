// Finds a clear place for a piece's marker. There it covers no bead and no earlier marker, and
// every other strand's thread is at least 3 mm further from it than its own. Lengths are in
// millimeters.
import ./bead { widest }
import ./curve { Curve, Point }
import ./marker_room { farthest, has_room }
import ./marker_shape { Marker, tip }
import ./plan { Planned }

// This is those 3 mm, and a little for measuring to a curve's points and not between them.
const lead = 3.05

// This leaves room for a marker's dark outline, between it and what it mustn't cover.
const least_gap = 0.25

// The search tries places that are no further apart than this.
const finest_step = 0.125

// A part of the board to search. `half` is half of its side, and nothing in it is nearer than
// `nearest` to the marker's usual place.
data Square { center: Point, half: F64, nearest: F64 }

fn is_nearer(a: Square, b: Square) -> Bool { a.nearest < b.nearest }

// The usual place if that's clear, or else the nearest to it that's within reach of the piece's
// first bead. It quarters the nearest square that could hold one, and so never looks closely at
// those that can't.
pub fn nearest_to(usual: Marker, strands: [Planned], earlier: [Marker]) -> Marker? {
  piece = strands[usual.number - 1]
  thread = piece.thread()
  if could_be_clear(usual, thread, strands, earlier, 0.0) { return usual }
  first_bead = piece.fit().centers.first() else piece.curve.at(0.0)

  var squares = Heap<Square>()
  squares.push(Square { center: first_bead, half: F64(farthest), nearest: 0.0 }, is_nearer)
  while squares.pop(is_nearer) is some(square) {
    marker = Marker { ..usual, center: square.center }
    is_finest = 2.0 * square.half <= finest_step
    slack = if is_finest { 0.0 } else { square.half.hypot(square.half) }
    if square.center.distance(first_bead) > F64(farthest) + slack { continue }
    if not could_be_clear(marker, thread, strands, earlier, slack) { continue }
    if is_finest { return marker }

    half = square.half / 2.0
    for (x, y) in [(-half, -half), (half, -half), (-half, half), (half, half)] {
      center = square.center.moved(Point { x, y })
      nearest = center.distance(usual.center) - half.hypot(half)
      squares.push(Square { center, half, nearest }, is_nearer)
    }
  }

  none
}

// With no slack, this is whether the marker is in a clear place. With some, it's only false if no
// place within that distance is clear. Later markers keep their own distance from this one.
fn could_be_clear(
  marker: Marker,
  own_thread: Curve,
  strands: [Planned],
  earlier: [Marker],
  slack: F64,
) -> Bool {
  if not has_room(marker, earlier, slack: slack) { return false }
  if earlier.any(other => touches(marker, other, slack)) { return false }

  // Moving toward its own thread can also take it away from another, so the slack counts twice.
  too_near = own_thread.distance_from(marker.center) + lead - 2.0 * slack
  for i, planned in strands {
    if i + 1 != marker.number and planned.curve.comes_within(marker.center, too_near) {
      return false
    }
  }

  not strands.any(planned => covers_a_bead(marker, planned, slack))
}

// Markers whose centers are spaced apart can only touch by a tip.
fn touches(marker: Marker, other: Marker, slack: F64) -> Bool {
  if marker.center.distance(other.center) >= 2.0 * tip + least_gap { return false }
  marker.comes_within(other.tip_point(), least_gap - slack)
    or other.comes_within(marker.tip_point(), least_gap - slack)
}

fn covers_a_bead(marker: Marker, planned: Planned, slack: F64) -> Bool {
  if not planned.curve.comes_within(marker.center, tip + F64(widest)) { return false }
  centers = planned.fit().centers
  for i, slot in planned.slots() {
    if marker.comes_within(centers[i], slot.used.radius() + least_gap - slack) { return true }
  }

  false
}
