// The numbered markers that tie each strand in the finished picture to its threading order.
import ./curve { Curve, Point }
import ./plan { Planned }

// `heading` is the angle at which the marker points along its thread.
pub data Marker { number: Int, center: Point, heading: F64 }

// In millimeters. A marker that's any nearer to another could cover its numeral.
const clearance = 6.0

pub fn markers_for(strands: [Planned]) -> List<Marker> {
  // Each strand has the number that it has in the threading order, on its own curve.
  claim result.size == strands.size
  claim every i, marker in result {
    marker.number == i + 1 and identical(marker, place(i + 1, strands[i].curve, result[..i]))
  }

  var markers = List<Marker>()
  for i, planned in strands { markers.push(place(i + 1, planned.curve, markers)) }
  markers
}

// A marker goes just short of its strand's start, or if that's taken, a little way along.
fn place(number: Int, curve: Curve, earlier: [Marker]) -> Marker {
  for distance in 0..curve.length.to_int_clamped() {
    marker = marker_at(number, curve, F64(distance))
    if earlier.all(it => it.center.distance(marker.center) >= clearance) { return marker }
  }

  marker_at(number, curve, 0.0)
}

fn marker_at(number: Int, curve: Curve, distance: F64) -> Marker {
  (from, ahead) = (curve.at(distance), curve.at(distance + 3.0))
  heading = (ahead.y - from.y).atan2(ahead.x - from.x)
  center = Point { x: from.x - 2.5 * heading.cos(), y: from.y - 2.5 * heading.sin() }
  Marker { number, center, heading }
}
