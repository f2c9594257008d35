// Finds where beads lie along a curve. Round beads touch in a straight line from center to center,
// so they take up more thread on a bend than on a straight.
import ./bead { Bead }
import ./curve { Curve, Point }

// In a hairpin, a bead can bump into one that's this many places away.
const crowding = 4

// Lengths that differ by less than this many millimeters count as equal.
const tolerance = 0.01

// Puts the middle of the beads at the middle of the curve, and works outward. It returns each
// bead's center, or none if they don't all fit.
pub fn fit_centered(curve: Curve, beads: [Bead]) -> List<Point>? {
  claim if result is some(centers) { centers.size == beads.size }

  if beads.is_empty() { return [] }
  (middle, offset) = find_middle(beads)
  anchor = Seat { distance: curve.length / 2.0 + offset, radius: beads[middle].radius() }
  if not anchor.is_on(curve) { return none }

  var seats: List<Seat> = [anchor]
  for bead in beads[middle + 1..] { seats.push(try next_seat(curve, seats, bead, 1.0)) }
  seats.reverse()
  for bead in reverse beads[..middle] { seats.push(try next_seat(curve, seats, bead, -1.0)) }
  seats.reversed().map(seat => curve.at(seat.distance))
}

// Lays beads from the start of the curve, and returns the centers of as many as fit.
pub fn fit_from_start(curve: Curve, beads: [Bead]) -> List<Point> {
  first = beads.first() else return []
  anchor = Seat { distance: first.radius(), radius: first.radius() }
  if not anchor.is_on(curve) { return [] }

  var seats: List<Seat> = [anchor]
  for bead in beads[1..] { seats.push(next_seat(curve, seats, bead, 1.0) else break) }
  seats.map(seat => curve.at(seat.distance))
}

// A bead whose center is this far along the curve.
data Seat { distance: F64, radius: F64 }

fn Seat.is_on(self, curve: Curve) -> Bool {
  @radius - tolerance <= @distance <= curve.length - @radius + tolerance
}

// The bead that's halfway along the string, and how far its center is past the halfway mark.
fn find_middle(beads: [Bead]) -> (Int, F64) {
  var ahead = beads.sum(bead => bead.radius())
  for i, bead in beads {
    if ahead <= F64(bead.width) { return (i, bead.radius() - ahead) }
    ahead -= F64(bead.width)
  }

  panic("half of the string is shorter than all of it")
}

// Slides a bead away from the last one, until it's clear of those that it could touch.
fn next_seat(curve: Curve, seats: [Seat], bead: Bead, direction: F64) -> Seat? {
  last = seats[seats.size - 1]
  var seat = Seat {
    distance: last.distance + direction * (last.radius + bead.radius()),
    radius: bead.radius(),
  }

  while seat.is_on(curve) {
    overlap = deepest_overlap(curve, seat, seats.last_items(crowding))
    if overlap < tolerance { return seat }
    seat.distance += direction * overlap
  }

  none
}

fn deepest_overlap(curve: Curve, seat: Seat, others: [Seat]) -> F64 {
  center = curve.at(seat.distance)
  var deepest = 0.0
  for other in others {
    deepest = max(deepest, seat.radius + other.radius - center.distance(curve.at(other.distance)))
  }

  deepest
}
