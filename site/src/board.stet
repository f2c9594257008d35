// The board that the picture lies on, and the places on it. Its lengths are in millimeters.
import ./bead { Bead }
import ./curve { Curve, Point }

pub const width = 240.0
pub const height = 160.0

// Strokes stay this far from the edge, so that the widest bead is still on the board.
pub const margin = 7.0

// A place on the board in tenths of a millimeter, which is compact to save.
pub data Dot { x: Int, y: Int } where 0 <= x <= 2400 and 0 <= y <= 1600

// The nearest place to a point that a bead can lie on.
pub fn Dot.near(point: Point) -> Dot {
  Dot {
    x: tenths(point.x.clamp(margin, width - margin)),
    y: tenths(point.y.clamp(margin, height - margin)),
  }
}

pub fn Dot.point(self) -> Point { Point { x: F64(@x) / 10.0, y: F64(@y) / 10.0 } }

fn tenths(millimeters: F64) -> Int { (millimeters * 10.0).round().to_int_clamped() }

pub type Stroke = List<Dot> where it.size > 0

pub fn curve_of(stroke: Stroke) -> Curve { Curve(stroke.map(dot => dot.point())) }

pub fn stroke_of(curve: Curve) -> Stroke { curve.points.map(point => Dot.near(point)) }

// Loose beads lie in a row that runs to the right, and a stroke carries on from its end.
pub data Row { from: Point, to: Point }

// The row shifts to the left if it would otherwise run off the board.
pub fn row_at(dot: Dot, beads: [Bead]) -> Row {
  length = F64(beads.sum(bead => Int(bead.width)))
  room_to_draw = 12.0
  x = max(margin, min(dot.point().x, width - margin - room_to_draw - length))
  Row { from: Point { x, y: dot.point().y }, to: Point { x: x + length, y: dot.point().y } }
}

// Where a new row of beads would be clear of the strokes. On an empty board, that's the left.
pub fn clear_spot(strokes: [Stroke]) -> Dot {
  var middles = List<Point>()
  for x in 50..=200 by 15 {
    for y in [80, 60, 100, 40, 120, 20, 140] { middles.push(Point { x: F64(x), y: F64(y) }) }
  }

  middle = first_clear(middles, [Point { x: 0.0, y: 0.0 }], strokes, 35.0)
  Dot.near(Point { x: middle.x - 20.0, y: middle.y })
}

// Where a shape that reaches this far across and down would have the most room along its outline,
// whose points are measured from its center. On an empty board, that's the middle.
pub fn roomiest_center(strokes: [Stroke], reach: Point, outline: [Point]) -> Point {
  inset = Point { x: margin + reach.x, y: margin + reach.y }
  var centers = List<Point>()
  for across in [0.5, 0.25, 0.75, 0.0, 1.0] {
    for down in [0.5, 0.0, 1.0, 0.25, 0.75] {
      centers.push(Point {
        x: inset.x + across * (width - 2.0 * inset.x),
        y: inset.y + down * (height - 2.0 * inset.y),
      })
    }
  }

  first_clear(centers, outline, strokes, 12.0)
}

// The first center that has enough room around every point of the outline, or else the one with the
// most.
fn first_clear(centers: [Point], outline: [Point], strokes: [Stroke], enough: F64) -> Point {
  centers.min_by(center => -outline.sum(offset => {
    min(enough, clearance(Point { x: center.x + offset.x, y: center.y + offset.y }, strokes))
  })) else panic("there are centers")
}

fn clearance(point: Point, strokes: [Stroke]) -> F64 {
  var nearest = F64.infinity()
  for stroke in strokes {
    for dot in stroke { nearest = min(nearest, point.distance(dot.point())) }
  }

  nearest
}
