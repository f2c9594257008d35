// The numbered markers that tie each strand in the finished picture to its threading order.
import math { pi, tau }
import ./bead { widest }
import ./board
import ./curve { Curve, Point }
import ./plan { Planned }

// `heading` is the angle at which the marker points along its thread.
pub data Marker { number: Int, center: Point, heading: F64 }

// In millimeters. A marker that's any nearer to another could cover its numeral.
const clearance = 6.0
pub const radius = 2.4

// How far a marker's tip is from its center, and how far a clasp or a knot reaches from the thread.
pub const tip = 4.0
const fastening_reach = 4.5

// Further than this many millimeters from its strand, a marker wouldn't be taken for that strand's.
const farthest = 30
const directions = 12

// In a clear place, every other thread is 3 mm further from a marker than its own. The rest allows
// for measuring to a curve's points, and not between them.
const lead = 3.05

// This leaves room for a marker's dark outline, between it and what it mustn't cover.
const least_gap = 0.25

// The search for a clear place tries places that are no further apart than this.
const finest_step = 0.125

pub fn markers_for(strands: [Planned]) -> List<Marker> {
  // Each strand has the number that it has in the threading order, placed by its own rule.
  claim result.size == strands.size
  claim every i, marker in result {
    marker.number == i + 1 and identical(marker, place(i + 1, strands, result[..i]))
  }

  var markers = List<Marker>()
  for i in 0..strands.size { markers.push(place(i + 1, strands, markers)) }
  markers
}

fn place(number: Int, strands: [Planned], earlier: [Marker]) -> Marker {
  planned = strands[number - 1]
  match planned.strand.form {
    :drawn(_) => place_on_stroke(number, planned.curve, earlier)
    :piece(_) => {
      usual = place_beside_piece(number, planned, earlier)
      usual.nearest_clear(strands, earlier) else usual
    }
  }
}

// A marker goes just short of its strand's start, or if that's taken, a little way along. If all of
// the strand is taken, it goes in the nearest free place around the start.
fn place_on_stroke(number: Int, curve: Curve, earlier: [Marker]) -> Marker {
  for distance in 0..=curve.length.to_int_clamped() {
    marker = marker_at(number, curve, F64(distance))
    if marker.is_free(earlier) { return marker }
  }

  home = marker_at(number, curve, 0.0)
  home.nearest_where(it => it.is_free(earlier)) else home
}

// A ring has no end for a marker to lie beyond, so its usual place is beside the first bead. It
// would sooner cover another marker than one of its own beads.
fn place_beside_piece(number: Int, planned: Planned, earlier: [Marker]) -> Marker {
  start = if planned.slots().is_empty() { 0.0 } else { planned.fit().before }
  home = marker_at(number, planned.curve, start + tip)
  if home.nearest_where(it => it.is_free(earlier) and it.is_clear_of(planned)) is some(marker) {
    return marker
  }

  home.nearest_where(it => it.is_free([]) and it.is_clear_of(planned))
    else panic("there's room inside a ring, or else outside it")
}

fn Marker.nearest_where(self, suits: fn(Marker) -> Bool) -> Marker? {
  for distance in 1..=farthest {
    for turn in 0..directions {
      marker = @moved(F64(distance), pi + tau * F64(turn) / F64(directions))
      if suits(marker) { return marker }
    }
  }

  none
}

// A part of the board to search. `half` is half of its side, and nothing in it is nearer than
// `nearest` to the marker's usual place.
data Square { center: Point, half: F64, nearest: F64 }

// The nearest clear place, if this one is or there's one within reach of the piece's first bead. It
// quarters the nearest square that could hold one, and so never looks closely at those that can't.
fn Marker.nearest_clear(self, strands: [Planned], earlier: [Marker]) -> Marker? {
  planned = strands[@number - 1]
  thread = planned.thread()
  if @could_be_clear(thread, strands, earlier, 0.0) { return self }
  first_bead = planned.fit().centers.first() else planned.curve.at(0.0)

  var squares = Heap<Square>()
  squares.push(Square { center: first_bead, half: F64(farthest), nearest: 0.0 }, is_nearer)
  while squares.pop(is_nearer) is some(square) {
    marker = Marker { ..self, center: square.center }
    is_finest = 2.0 * square.half <= finest_step
    slack = if is_finest { 0.0 } else { square.half.hypot(square.half) }
    if square.center.distance(first_bead) > F64(farthest) + slack { continue }
    if not marker.could_be_clear(thread, strands, earlier, slack) { continue }
    if is_finest { return marker }

    half = square.half / 2.0
    for (x, y) in [(-half, -half), (half, -half), (-half, half), (half, half)] {
      center = square.center.moved(Point { x, y })
      nearest = center.distance(@center) - half.hypot(half)
      squares.push(Square { center, half, nearest }, is_nearer)
    }
  }

  none
}

fn is_nearer(a: Square, b: Square) -> Bool { a.nearest < b.nearest }

// With no slack, this is whether the marker is in a clear place. With some, it's only false if no
// place within that many millimeters is clear. Later markers keep their own distance from this one.
fn Marker.could_be_clear(
  self,
  thread: Curve,
  strands: [Planned],
  earlier: [Marker],
  slack: F64,
) -> Bool {
  if not @is_free(earlier, slack: slack) { return false }
  if earlier.any(other => @touches(other, slack)) { return false }

  // Moving toward its own thread can also take it away from another, so the slack counts twice.
  too_near = thread.distance_from(@center) + lead - 2.0 * slack
  for i, planned in strands {
    if i + 1 != @number and planned.curve.comes_within(@center, too_near) { return false }
  }

  not strands.any(planned => @covers_a_bead(planned, slack))
}

fn Marker.covers_a_bead(self, planned: Planned, slack: F64) -> Bool {
  if not planned.curve.comes_within(@center, tip + F64(widest)) { return false }
  for i, slot in planned.slots() {
    if @is_within(slot.used.radius() + least_gap - slack, planned.fit().centers[i]) { return true }
  }

  false
}

// Markers whose centers are far enough apart can only touch by a tip.
fn Marker.touches(self, other: Marker, slack: F64) -> Bool {
  if @center.distance(other.center) >= 2.0 * tip + least_gap { return false }
  @is_within(least_gap - slack, other.moved(tip, 0.0).center)
    or other.is_within(least_gap - slack, @moved(tip, 0.0).center)
}

// Whether a point is less than `gap` outside the marker, which is a disk with two straight sides
// that meet at its tip.
fn Marker.is_within(self, gap: F64, point: Point) -> Bool {
  (x, y) = (point.x - @center.x, point.y - @center.y)
  if max(x.abs(), y.abs()) >= tip + gap { return false }
  ahead = x * @heading.cos() + y * @heading.sin()
  aside = (y * @heading.cos() - x * @heading.sin()).abs()
  side = (tip * tip - radius * radius).sqrt()
  along_side = (ahead * side - aside * radius) / tip
  if along_side < 0.0 { return ahead.hypot(aside) < radius + gap }
  if along_side > side { return (ahead - tip).hypot(aside) < gap }
  (ahead * radius + aside * side) / tip < radius + gap
}

fn Marker.is_clear_of(self, planned: Planned) -> Bool {
  for i, slot in planned.slots() {
    if @center.distance(planned.fit().centers[i]) < tip + slot.used.radius() { return false }
  }

  planned.curve.distance_from(@center) >= radius + fastening_reach
}

fn Marker.is_free(self, others: [Marker], slack: F64 = 0.0) -> Bool {
  inset = radius - slack
  inset <= @center.x <= board.width - inset
    and inset <= @center.y <= board.height - inset
    and others.all(it => it.center.distance(@center) >= clearance - slack)
}

// The angle is measured from the way that the marker points, which doesn't change.
fn Marker.moved(self, distance: F64, angle: F64) -> Marker {
  (across, down) = ((@heading + angle).cos(), (@heading + angle).sin())
  Marker {
    ..self,
    center: Point { x: @center.x + distance * across, y: @center.y + distance * down },
  }
}

fn marker_at(number: Int, curve: Curve, distance: F64) -> Marker {
  (from, ahead) = (curve.at(distance), curve.at(distance + 3.0))
  heading = (ahead.y - from.y).atan2(ahead.x - from.x)
  center = Point { x: from.x - 2.5 * heading.cos(), y: from.y - 2.5 * heading.sin() }
  Marker { number, center, heading }
}
