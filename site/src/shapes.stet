// Strokes that come from a formula.
import math { pi, tau }
import ./board { Dot, Stroke }
import ./curve { Point }

const trace_steps = 160

// Follows a point as its argument goes from 0 to 1.
pub fn trace(point_at: fn(F64) -> Point) -> Stroke {
  List.filled_by(trace_steps + 1, i => Dot.near(point_at(F64(i) / F64(trace_steps))))
}

// The upper half of an ellipse, from left to right.
pub fn arch(center: Point, half_width: F64, height: F64) -> Stroke {
  trace(t => Point {
    x: center.x - half_width * (pi * t).cos(),
    y: center.y - height * (pi * t).sin(),
  })
}

// A line that swings to either side by `sway`, this many times.
pub fn wave(from: Point, to: Point, sway: F64, swings: F64) -> Stroke {
  length = from.distance(to)
  trace(t => {
    along = from.toward(to, t)
    aside = sway * (tau * swings * t).sin() / length
    Point { x: along.x + aside * (from.y - to.y), y: along.y + aside * (to.x - from.x) }
  })
}
