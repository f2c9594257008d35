// Lays a piece's beads around a ring, or around an oval where a ring wouldn't fit on the board.
import math { pi, tau }
import ./bead { Bead }
import ./board { Dot, Stroke }
import ./curve { Curve, Point }
import ./fitting { Fit }

const largest_radius = board.height / 2.0 - board.margin
const trace_steps = 360

// This many places along a ring are enough to tell whether it has room.
const rough_steps = 24

// Beads count as touching within this many millimeters.
const near_enough = 0.02

// A ring is resized by its whole shortfall this many times, which closes nearly every ring.
const whole_steps = 6

// A tight ring of mixed beads can still be open, and gets up to this many steps of half as much.
const most_half_steps = 14

// This many slides bring a bead near enough to touching the one before it.
const slides = 6

// The curve runs clockwise from the top, and `reach` is how far it goes across and down from its
// center. That's at the origin, until the ring is placed.
pub data Ring { curve: Curve, fit: Fit, reach: Point }

// Round beads take up more of a bend than of a straight, so the ring is tried until they close it.
// If it has to be `at_least` some length, the rest is bare thread at the top.
pub fn Ring.new(beads: [Bead], has_bead_at_knot: Bool, clasp: F64, at_least: F64) -> Ring {
  claim result.fit.centers.size == beads.size

  if beads.is_empty() { return Ring.bare(at_least) }
  load = Load { beads, has_bead_at_knot, clasp, at_least }
  var trial = Trial(load)
  for _ in 0..whole_steps { trial = trial.lengthened(load, trial.shortfall(load)) }

  // A curve gains a point with each millimeter, and whole steps can swing across that forever.
  for _ in 0..most_half_steps {
    shortfall = trial.shortfall(load)
    if shortfall.abs() < near_enough { break }
    trial = trial.lengthened(load, shortfall / 2.0)
  }

  trial.into_ring(load)
}

pub fn Ring.bare(length: F64) -> Ring {
  reach = reach_for(length)
  curve = Curve.through(List.filled_by(trace_steps + 1, i => {
    angle = tau * F64(i) / F64(trace_steps)
    Point { x: reach.x * angle.sin(), y: -reach.y * angle.cos() }
  }))

  Ring { curve, fit: Fit.empty(curve), reach }
}

// An oval's width comes from Ramanujan's formula for the length of an ellipse.
fn reach_for(length: F64) -> Point {
  if length <= tau * largest_radius { return Point { x: length / tau, y: length / tau } }
  (p, y) = (length / pi, largest_radius)
  Point { x: (3.0 * p - 4.0 * y + (3.0 * p * p + 12.0 * p * y - 20.0 * y * y).sqrt()) / 6.0, y }
}

pub fn Ring.roomiest_center(self, others: [Stroke]) -> Dot {
  outline = List.filled_by(rough_steps, i => @curve.at(@curve.length * F64(i) / F64(rough_steps)))
  Dot.near(board.roomiest_center(others, @reach, outline))
}

// Moves the ring from the origin to this center, or as near to it as keeps it on the board.
pub fn Ring.placed(self, center: Dot) -> Ring {
  claim result.fit.centers.size == @fit.centers.size

  (across, down) = (board.margin + @reach.x, board.margin + @reach.y)
  offset = Dot.near(Point {
    x: center.point().x.clamp(across, board.width - across),
    y: center.point().y.clamp(down, board.height - down),
  }).point()

  Ring {
    curve: @curve.moved(offset),
    fit: Fit { ..@fit, centers: @fit.centers.map(it => it.moved(offset)) },
    reach: @reach,
  }
}

// What a ring has to hold.
data Load { beads: [Bead], has_bead_at_knot: Bool, clasp: F64, at_least: F64 } where beads.size > 0

fn Load.first(self) -> Bead { @beads[0] }

fn Load.last(self) -> Bead { @beads[@beads.size - 1] }

// A ring that was traced for this `length`, and how far along its curve each bead's center is.
data Trial { length: F64, ring: Ring, seats: List<F64> }

// The first guess is what the beads and the clasp would measure on a straight thread.
fn Trial.new(load: Load) -> Trial {
  length = max(load.at_least, load.clasp + F64(load.beads.sum(bead => Int(bead.width))))
  ring = Ring.bare(length)
  seats = seat(ring.curve, load.beads, load.clasp / 2.0 + load.first().radius())
  Trial { length, ring, seats }
}

// How much longer the curve has to be. It's negative if the beads leave a gap.
fn Trial.shortfall(self, load: Load) -> F64 {
  (first, last, last_seat) = (load.first(), load.last(), @seats[@seats.size - 1])

  // One lap on, the first bead has to be both past the clasp and clear of the last bead.
  past_clasp = last_seat + last.radius() + load.clasp + first.radius()
  clear_of_last = next_seat(@ring.curve, last_seat, last, first)
  lap = max(past_clasp, clear_of_last) - @seats[0]
  max(load.at_least, lap) - @ring.curve.length
}

// The next trial, with the beads centered at its foot.
fn Trial.lengthened(self, load: Load, extra: F64) -> Trial {
  length = @length + extra
  ring = Ring.bare(length)
  start = (ring.curve.length - @centered_stretch(load)) / 2.0 + load.first().radius()
  seats = seat(ring.curve, load.beads, start)
  Trial { length, ring, seats }
}

// How much thread the beads take up, edge to edge. A bead at the knot has no partner, so it's left
// out, and lies beyond the others.
fn Trial.centered_stretch(self, load: Load) -> F64 {
  end = load.beads.size - (if load.has_bead_at_knot { 2 } else { 1 })
  @seats[end] + load.beads[end].radius() - @seats[0] + load.first().radius()
}

fn Trial.into_ring(take self, load: Load) -> Ring {
  @ring.fit = Fit {
    centers: @seats.map(distance => @ring.curve.around(distance)),
    before: @seats[0] - load.first().radius(),
    after: @ring.curve.length - @seats[@seats.size - 1] - load.last().radius(),
  }

  take @ring
}

// How far along the curve each bead's center is, if the first is at `start`.
fn seat(curve: Curve, beads: [Bead], start: F64) -> List<F64> {
  require beads.size > 0
  claim result.size == beads.size

  var seats: List<F64> = [start]
  for i in 1..beads.size {
    seats.push(next_seat(curve, seats[i - 1], beads[i - 1], beads[i]))
  }

  seats
}

// Slides a bead away from the one before it, until they only touch.
fn next_seat(curve: Curve, from: F64, before: Bead, bead: Bead) -> F64 {
  (center, apart) = (curve.around(from), before.radius() + bead.radius())
  var distance = from + apart
  for _ in 0..slides { distance += apart - center.distance(curve.around(distance)) }
  distance
}
