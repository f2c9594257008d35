// Lays a piece's beads around a ring, or around an oval where a ring wouldn't fit on the board.
import math { pi, tau }
import ./bead { Bead }
import ./board { Dot, Stroke }
import ./curve { Curve, Point }
import ./fitting { Fit }

const largest_radius = board.height / 2.0 - board.margin
const trace_steps = 360

// This many places along a ring are enough to tell whether it has room.
const rough_steps = 24

// This many tries bring beads to within a fiftieth of a millimeter of touching, though a tight ring
// of mixed beads can take more to close.
const tries = 6
const most_tries = 20
const near_enough = 0.02

// The curve runs clockwise from the top, and `reach` is how far it goes across and down from its
// center. That's at the origin, until the ring is placed.
pub data Ring { curve: Curve, fit: Fit, reach: Point }

// Round beads take up more of a bend than of a straight, so the ring is tried until they close it.
// If it has to be `at_least` some length, the rest is bare thread at the top.
pub fn Ring.new(beads: [Bead], has_bead_at_knot: Bool, clasp: F64, at_least: F64) -> Ring {
  claim result.fit.centers.size == beads.size

  if beads.is_empty() { return Ring.bare(at_least) }
  (first, last) = (beads[0], beads[beads.size - 1])
  last_paired = beads.size - (if has_bead_at_knot { 2 } else { 1 })
  var length = max(at_least, clasp + F64(beads.sum(bead => Int(bead.width))))
  var ring = Ring.bare(length), seats = seat(ring.curve, beads, clasp / 2.0 + first.radius())
  for tried in 0..most_tries {
    // The first bead comes round again past the clasp, or where it touches the last.
    end = seats[seats.size - 1]
    again =
      max(end + last.radius() + clasp + first.radius(), next_seat(ring.curve, end, last, first))
    span = seats[last_paired] + beads[last_paired].radius() - seats[0] + first.radius()
    missing = max(at_least, again - seats[0]) - ring.curve.length
    if tried >= tries and missing.abs() < near_enough { break }

    // A curve gains a point with each millimeter, and whole steps can swing across that forever.
    length += if tried < tries { missing } else { missing / 2.0 }
    ring = Ring.bare(length)
    seats = seat(ring.curve, beads, (ring.curve.length - span) / 2.0 + first.radius())
  }

  ring.fit = Fit {
    centers: seats.map(distance => ring.curve.around(distance)),
    before: seats[0] - first.radius(),
    after: ring.curve.length - seats[seats.size - 1] - last.radius(),
  }

  ring
}

pub fn Ring.bare(length: F64) -> Ring {
  reach = reach_for(length)
  curve = Curve.through(List.filled_by(trace_steps + 1, i => {
    angle = tau * F64(i) / F64(trace_steps)
    Point { x: reach.x * angle.sin(), y: -reach.y * angle.cos() }
  }))

  Ring { curve, fit: Fit.empty(curve), reach }
}

// An oval's width comes from Ramanujan's formula for the length of an ellipse.
fn reach_for(length: F64) -> Point {
  if length <= tau * largest_radius { return Point { x: length / tau, y: length / tau } }
  (p, y) = (length / pi, largest_radius)
  Point { x: (3.0 * p - 4.0 * y + (3.0 * p * p + 12.0 * p * y - 20.0 * y * y).sqrt()) / 6.0, y }
}

// How far along the curve each bead's center is, if the first is at `start`.
fn seat(curve: Curve, beads: [Bead], start: F64) -> List<F64> {
  require beads.size > 0
  claim result.size == beads.size

  var seats: List<F64> = [start]
  for i in 1..beads.size {
    seats.push(next_seat(curve, seats[i - 1], beads[i - 1], beads[i]))
  }

  seats
}

// Slides a bead away from the one before it, until they only touch.
fn next_seat(curve: Curve, from: F64, before: Bead, bead: Bead) -> F64 {
  (center, apart) = (curve.around(from), before.radius() + bead.radius())
  var distance = from + apart
  for _ in 0..tries { distance += apart - center.distance(curve.around(distance)) }
  distance
}

pub fn Ring.roomiest_center(self, others: [Stroke]) -> Dot {
  outline = List.filled_by(rough_steps, i => @curve.at(@curve.length * F64(i) / F64(rough_steps)))
  Dot.near(board.roomiest_center(others, @reach, outline))
}

// Moves the ring from the origin to this center, or as near to it as keeps it on the board.
pub fn Ring.placed(self, center: Dot) -> Ring {
  claim result.fit.centers.size == @fit.centers.size

  (across, down) = (board.margin + @reach.x, board.margin + @reach.y)
  offset = Dot.near(Point {
    x: center.point().x.clamp(across, board.width - across),
    y: center.point().y.clamp(down, board.height - down),
  }).point()

  Ring {
    curve: @curve.moved(offset),
    fit: Fit { ..@fit, centers: @fit.centers.map(it => it.moved(offset)) },
    reach: @reach,
  }
}
