// Strokes that come from a formula.
import math { pi, tau }
import ./board { Dot, Stroke }
import ./curve { Point }

const trace_steps = 160

// Follows a point as its argument goes from 0 to 1.
pub fn trace(point_at: fn(F64) -> Point) -> Stroke {
  List.filled_by(trace_steps + 1, i => Dot.near(point_at(F64(i) / F64(trace_steps))))
}

// The upper half of an ellipse, from left to right.
pub fn arch(center: Point, half_width: F64, height: F64) -> Stroke {
  trace(t => Point {
    x: center.x - half_width * (pi * t).cos(),
    y: center.y - height * (pi * t).sin(),
  })
}

// A line that swings to either side by `sway`, this many times.
pub fn wave(from: Point, to: Point, sway: F64, swings: F64) -> Stroke {
  length = from.distance(to)
  trace(t => {
    along = from.toward(to, t)
    aside = sway * (tau * swings * t).sin() / length
    Point { x: along.x + aside * (from.y - to.y), y: along.y + aside * (to.x - from.x) }
  })
}

// Ready-made strokes, for a steadier line than a hand can draw, or for someone with only a
// keyboard.
pub table Shape | label: Str {
  swag          | "Swag"
  wave          | "Wave"
  ring          | "Ring"
  heart         | "Heart"
  spiral        | "Spiral"
}

// Every shape fits in a square that reaches this far from its center.
const reach = 36.0

// This many steps along a shape are enough to tell whether it has room.
const rough_steps = 24

// The shape, in the emptiest part of the board.
pub fn Shape.stroke(self, others: [Stroke]) -> Stroke {
  origin = Point { x: 0.0, y: 0.0 }
  outline = List.filled_by(rough_steps + 1, i => @point_at(F64(i) / F64(rough_steps), origin))
  center = board.roomiest_center(others, Point { x: reach, y: reach }, outline)
  trace(t => @point_at(t, center))
}

fn Shape.point_at(self, t: F64, center: Point) -> Point {
  (x, y) = @outline(t)
  Point { x: center.x + reach * x, y: center.y + reach * y }
}

// Both coordinates are from -1 to 1. A closed shape opens at the top, so a mirror centers at its
// foot.
fn Shape.outline(self, t: F64) -> (F64, F64) {
  angle = tau * t
  match self {
    :swag => (-(pi * t).cos(), 1.2 * (pi * t).sin() - 0.6)
    :wave => (2.0 * t - 1.0, 0.3 * (1.5 * angle).sin())
    :ring => (angle.sin(), -angle.cos())
    :heart => heart(notch_gap + (tau - 2.0 * notch_gap) * t)
    :spiral => {
      radius = 0.18 + 0.82 * t
      (radius * (2.5 * angle).sin(), radius * (2.5 * angle).cos())
    }
  }
}

// A whole heart's ends would run side by side, with no room for their beads, so each stops short by
// this angle.
const notch_gap = 0.42

fn heart(angle: F64) -> (F64, F64) {
  rise =
    13.0 * angle.cos() - 5.0 * (2.0 * angle).cos() - 2.0 * (3.0 * angle).cos() - (4.0 * angle).cos()
  (angle.sin().powi(3), -(rise + 2.5) / 16.0)
}
