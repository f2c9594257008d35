// The numbered markers that tie each strand in the finished picture to its threading order.
import math { pi, tau }
import ./board
import ./curve { Curve, Point }
import ./plan { Planned }

// `heading` is the angle at which the marker points along its thread.
pub data Marker { number: Int, center: Point, heading: F64 }

// In millimeters. A marker that's any nearer to another could cover its numeral.
const clearance = 6.0
pub const radius = 2.4

// How far a marker's tip is from its center, and how far a clasp or a knot reaches from the thread.
pub const tip = 4.0
const fastening_reach = 4.5

// Further than this many millimeters from its strand, a marker wouldn't be taken for that strand's.
const farthest = 30
const directions = 12

pub fn markers_for(strands: [Planned]) -> List<Marker> {
  // Each strand has the number that it has in the threading order, placed by its own curve.
  claim result.size == strands.size
  claim every i, marker in result {
    marker.number == i + 1 and identical(marker, place(i + 1, strands[i], result[..i]))
  }

  var markers = List<Marker>()
  for i, planned in strands { markers.push(place(i + 1, planned, markers)) }
  markers
}

fn place(number: Int, planned: Planned, earlier: [Marker]) -> Marker {
  match planned.strand.form {
    :drawn(_) => place_on_stroke(number, planned.curve, earlier)
    :piece(_) => place_beside_piece(number, planned, earlier)
  }
}

// A marker goes just short of its strand's start, or if that's taken, a little way along. If all of
// the strand is taken, it goes in the nearest free place around the start.
fn place_on_stroke(number: Int, curve: Curve, earlier: [Marker]) -> Marker {
  for distance in 0..=curve.length.to_int_clamped() {
    marker = marker_at(number, curve, F64(distance))
    if marker.is_free(earlier) { return marker }
  }

  home = marker_at(number, curve, 0.0)
  home.nearest_where(it => it.is_free(earlier)) else home
}

// A ring has no end for a marker to lie beyond, so it goes beside the first bead. It would sooner
// cover another marker than one of its own beads.
fn place_beside_piece(number: Int, planned: Planned, earlier: [Marker]) -> Marker {
  start = if planned.slots().is_empty() { 0.0 } else { planned.strung.fit.before }
  home = marker_at(number, planned.curve, start + tip)
  if home.nearest_where(it => it.is_free(earlier) and it.is_clear_of(planned)) is some(marker) {
    return marker
  }

  home.nearest_where(it => it.is_free([]) and it.is_clear_of(planned))
    else panic("there's room inside a ring, or else outside it")
}

fn Marker.nearest_where(self, suits: fn(Marker) -> Bool) -> Marker? {
  for distance in 1..=farthest {
    for turn in 0..directions {
      marker = @moved(F64(distance), pi + tau * F64(turn) / F64(directions))
      if suits(marker) { return marker }
    }
  }

  none
}

fn Marker.is_clear_of(self, planned: Planned) -> Bool {
  for i, slot in planned.slots() {
    if @center.distance(planned.strung.fit.centers[i]) < tip + slot.used.radius() { return false }
  }

  planned.curve.distance_from(@center) >= radius + fastening_reach
}

fn Marker.is_free(self, others: [Marker]) -> Bool {
  radius <= @center.x <= board.width - radius
    and radius <= @center.y <= board.height - radius
    and others.all(it => it.center.distance(@center) >= clearance)
}

// The angle is measured from the way that the marker points, which doesn't change.
fn Marker.moved(self, distance: F64, angle: F64) -> Marker {
  (across, down) = ((@heading + angle).cos(), (@heading + angle).sin())
  Marker {
    ..self,
    center: Point { x: @center.x + distance * across, y: @center.y + distance * down },
  }
}

fn marker_at(number: Int, curve: Curve, distance: F64) -> Marker {
  (from, ahead) = (curve.at(distance), curve.at(distance + 3.0))
  heading = (ahead.y - from.y).atan2(ahead.x - from.x)
  center = Point { x: from.x - 2.5 * heading.cos(), y: from.y - 2.5 * heading.sin() }
  Marker { number, center, heading }
}
