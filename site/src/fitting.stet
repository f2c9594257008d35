// Finds where beads lie along a curve. Round beads touch in a straight line from center to center,
// so they take up more thread on a bend than on a straight.
import ./bead { Bead, widest }
import ./curve { Curve, Point }

// In a hairpin, a bead can bump into one that's this many places away.
const crowding = 4

// A bend counts as a hairpin if a pair has to go this many millimeters up it to lie side by side.
const hairpin = 30.0

// Lengths that differ by less than this many millimeters count as equal.
const tolerance = 0.01

// Ends that differ by less than this many millimeters of bare thread look even.
const evenness = 1.0
const most_slides = 6

// Each bead's center, and how much thread is bare before the first bead and after the last.
pub data Fit { centers: List<Point>, before: F64, after: F64 }

pub fn Fit.empty(curve: Curve) -> Fit {
  Fit { centers: [], before: curve.length / 2.0, after: curve.length / 2.0 }
}

pub fn Fit.bare(self) -> F64 { @before + @after }

// The upper limit, a kilometer, is only there to bound the rounding.
pub spec fn holds_any_bead(curve: Curve) -> Bool { F64(widest) <= curve.length <= 1e6 }

// Puts the middle of the beads at the middle of the curve, and works outward. It returns none if
// they don't all fit.
pub fn fit_centered(curve: Curve, beads: [Bead]) -> Fit? {
  claim if result is some(fit) { fit.centers.size == beads.size }

  if beads.is_empty() { return Fit.empty(curve) }
  (middle, offset) = find_middle(beads)
  fit_around(curve, beads, middle, curve.length / 2.0 + offset)
}

// The same for beads that read alike from both ends, so that they lie alike on a symmetrical curve.
// A hairpin has no room for a pair side by side, so there one side has to give way to the other.
pub fn fit_mirrored(curve: Curve, beads: [Bead]) -> Fit? {
  claim if result is some(fit) { fit.centers.size == beads.size }

  if beads.is_empty() { return Fit.empty(curve) }
  var start = beads.size / 2, seats = List<Seat>()
  if beads.size % 2 == 1 {
    seats.push(Seat { distance: curve.length / 2.0, radius: beads[start].radius() })
  }

  // Only the pairs near the turn can bump into each other.
  while start > 0 and seats.size < crowding {
    start -= 1
    (left, right) = next_pair(curve, seats, beads[start]) else return fit_centered(curve, beads)
    seats = [left] + seats + [right]
  }

  fit_outward(curve, beads, start, seats)
}

// If one half of the curve bends more than the other it holds fewer beads, and so some may fit from
// the start of the curve that don't from its middle.
pub fn fit_anywhere(curve: Curve, beads: [Bead]) -> Fit? {
  claim if result is some(fit) { fit.centers.size == beads.size }
  claim if beads.size == 1 and holds_any_bead(curve) { result is not none }

  first = beads.first() else return Fit.empty(curve)
  if F64(beads.sum(bead => Int(bead.width))) > curve.length + 2.0 * tolerance { return none }
  fit_centered(curve, beads) else fit_around(curve, beads, 0, first.radius())
}

// Slides the beads until both ends share the bare thread. A slide can push a bead into a bend, so
// it's only kept if it helps.
pub fn Fit.evened(take self, curve: Curve, beads: [Bead]) -> Fit {
  claim if @centers.size == beads.size { result.centers.size == beads.size }

  first = beads.first() else return self
  var best = self, share = 0.5
  for _ in 0..most_slides {
    if best.lean().abs() < evenness { break }
    distance = best.before + share * best.lean() + first.radius()
    if fit_around(curve, beads, 0, distance) is some(fit) and fit.lean().abs() < best.lean().abs() {
      best = fit
    } else {
      share /= 2.0
    }
  }

  best
}

fn Fit.lean(self) -> F64 { @after - @before }

// Puts the bead at `anchor` this far along the curve, and works outward from it.
fn fit_around(curve: Curve, beads: [Bead], anchor: Size, distance: F64) -> Fit? {
  claim if result is some(fit) { fit.centers.size == beads.size }

  fit_outward(curve, beads, anchor, [Seat { distance, radius: beads[anchor].radius() }])
}

// Some beads from `start` on have their seats already, and the others go on either side of them.
fn fit_outward(curve: Curve, beads: [Bead], start: Size, seated: [Seat]) -> Fit? {
  claim if result is some(fit) { fit.centers.size == beads.size }

  if not seated.all(seat => seat.is_on(curve)) { return none }
  var seats = seated.list()
  for bead in beads[start + seated.size..] { seats.push(try next_seat(curve, seats, bead, 1.0)) }
  seats.reverse()
  for bead in reverse beads[..start] { seats.push(try next_seat(curve, seats, bead, -1.0)) }
  seats.reverse()

  (first, last) = (seats[0], seats[seats.size - 1])
  Fit {
    centers: seats.map(seat => curve.at(seat.distance)),
    before: first.distance - first.radius,
    after: curve.length - last.distance - last.radius,
  }
}

// Lays beads from the start of the curve, and returns the centers of as many as fit.
pub fn fit_from_start(curve: Curve, beads: [Bead]) -> List<Point> {
  first = beads.first() else return []
  anchor = Seat { distance: first.radius(), radius: first.radius() }
  if not anchor.is_on(curve) { return [] }

  var seats: List<Seat> = [anchor]
  for bead in beads[1..] { seats.push(next_seat(curve, seats, bead, 1.0) else break) }
  seats.map(seat => curve.at(seat.distance))
}

// A bead whose center is this far along the curve.
data Seat { distance: F64, radius: F64 }

fn Seat.is_on(self, curve: Curve) -> Bool {
  @radius - tolerance <= @distance <= curve.length - @radius + tolerance
}

// The bead that's halfway along the string, and how far its center is past the halfway mark.
fn find_middle(beads: [Bead]) -> (Int, F64) {
  var ahead = beads.sum(bead => bead.radius())
  for i, bead in beads {
    if ahead <= F64(bead.width) { return (i, bead.radius() - ahead) }
    ahead -= F64(bead.width)
  }

  panic("half of the string is shorter than all of it")
}

// Slides a bead away from the last one, until it's clear of those that it could touch.
fn next_seat(curve: Curve, seats: [Seat], bead: Bead, direction: F64) -> Seat? {
  last = seats[seats.size - 1]
  var seat = Seat {
    distance: last.distance + direction * (last.radius + bead.radius()),
    radius: bead.radius(),
  }

  while seat.is_on(curve) {
    overlap = deepest_overlap(curve, seat, seats.last_items(crowding))
    if overlap < tolerance { return seat }
    seat.distance += direction * overlap
  }

  none
}

// Slides a pair away from the seats between them, until they're clear of those and of each other.
// That may be off the curve. It returns none in a hairpin.
fn next_pair(curve: Curve, seats: [Seat], bead: Bead) -> (Seat, Seat)? {
  (middle, radius) = (curve.length / 2.0, bead.radius())
  from = seats.first().map(seat => seat.distance - seat.radius) else middle
  to = seats.last().map(seat => seat.distance + seat.radius) else middle
  var left = Seat { distance: from - radius, radius }
  var right = Seat { distance: to + radius, radius }
  while from - left.distance < hairpin and right.distance - to < hairpin {
    (back, on) = (deepest_overlap(curve, left, seats), deepest_overlap(curve, right, seats))
    apart = deepest_overlap(curve, left, [right])
    if max(apart, max(back, on)) < tolerance { return (left, right) }
    left.distance -= max(back, apart / 2.0)
    right.distance += max(on, apart / 2.0)
  }

  none
}

fn deepest_overlap(curve: Curve, seat: Seat, others: [Seat]) -> F64 {
  center = curve.at(seat.distance)
  var deepest = 0.0
  for other in others {
    deepest = max(deepest, seat.radius + other.radius - center.distance(curve.at(other.distance)))
  }

  deepest
}
