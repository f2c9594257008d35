// A marker is a drop: a disk that holds its numeral, with two straight sides that meet at a tip.
// Its lengths are in millimeters, and its angles in radians.
import ./curve { Curve, Point }

// `heading` is the angle at which the marker points along its thread.
pub data Marker { number: Int, center: Point, heading: F64 }

// Both are measured from the center of the disk.
pub const radius = 2.4
pub const tip = 4.0

// The painted sides leave the disk at this angle to the heading. Sides that only graze it, which
// `comes_within` measures to, leave at 0.927. The two differ by a thousandth of a millimeter.
pub const shoulder = 0.9

// A marker's center is this far short of the place that it points from, so its disk is just off it.
const setback = 2.5

// It's aimed at the thread this much further on.
const aim_ahead = 3.0

// A marker that points onward from the place that's this far along a curve.
pub fn Marker.along(number: Int, curve: Curve, distance: F64) -> Marker {
  (from, ahead) = (curve.at(distance), curve.at(distance + aim_ahead))
  heading = (ahead.y - from.y).atan2(ahead.x - from.x)
  center = Point { x: from.x - setback * heading.cos(), y: from.y - setback * heading.sin() }
  Marker { number, center, heading }
}

// The angle is measured from the way that the marker points, which doesn't change.
pub fn Marker.moved(self, distance: F64, angle: F64) -> Marker {
  (across, down) = ((@heading + angle).cos(), (@heading + angle).sin())
  Marker {
    ..self,
    center: Point { x: @center.x + distance * across, y: @center.y + distance * down },
  }
}

pub fn Marker.tip_point(self) -> Point { @moved(tip, 0.0).center }

// Whether a point is less than `gap` outside the drop.
pub fn Marker.comes_within(self, point: Point, gap: F64) -> Bool {
  (x, y) = (point.x - @center.x, point.y - @center.y)
  if max(x.abs(), y.abs()) >= tip + gap { return false }
  ahead = x * @heading.cos() + y * @heading.sin()
  aside = (y * @heading.cos() - x * @heading.sin()).abs()

  // The point is nearest to the disk, the tip or a side, by where it lies along that side.
  side = (tip * tip - radius * radius).sqrt()
  along_side = (ahead * side - aside * radius) / tip
  if along_side < 0.0 { return ahead.hypot(aside) < radius + gap }
  if along_side > side { return (ahead - tip).hypot(aside) < gap }
  (ahead * radius + aside * side) / tip < radius + gap
}
