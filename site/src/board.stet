// The board that the picture lies on, and the places on it. Its lengths are in millimeters.
import ./bead { Bead }
import ./curve { Curve, Point }

pub const width = 240.0
pub const height = 160.0

// Strokes stay this far from the edge, so that the widest bead is still on the board.
const margin = 7.0

// A place on the board in tenths of a millimeter, which is compact to save.
pub data Dot { x: Int, y: Int } where 0 <= x <= 2400 and 0 <= y <= 1600

// The nearest place to a point that a bead can lie on.
pub fn Dot.near(point: Point) -> Dot {
  Dot {
    x: tenths(point.x.clamp(margin, width - margin)),
    y: tenths(point.y.clamp(margin, height - margin)),
  }
}

pub fn Dot.point(self) -> Point { Point { x: F64(@x) / 10.0, y: F64(@y) / 10.0 } }

fn tenths(millimeters: F64) -> Int { (millimeters * 10.0).round().to_int_clamped() }

pub type Stroke = List<Dot> where it.size > 0

pub fn curve_of(stroke: Stroke) -> Curve { Curve(stroke.map(dot => dot.point())) }

// Loose beads lie in a row that runs to the right, and a stroke carries on from its end.
pub data Row { from: Point, to: Point }

// The row shifts to the left if it would otherwise run off the board.
pub fn row_at(dot: Dot, beads: [Bead]) -> Row {
  length = F64(beads.sum(bead => Int(bead.width)))
  room_to_draw = 12.0
  x = max(margin, min(dot.point().x, width - margin - room_to_draw - length))
  Row { from: Point { x, y: dot.point().y }, to: Point { x: x + length, y: dot.point().y } }
}

// Where a new row of beads would be furthest from the strokes. On an empty board, that's the left.
pub fn clear_spot(strokes: [Stroke]) -> Dot {
  var spots = List<Point>()
  for x in 30..=180 by 15 {
    for y in [80, 60, 100, 40, 120, 20, 140] { spots.push(Point { x: F64(x), y: F64(y) }) }
  }

  // Past 25 mm, more room makes no difference, so the earlier spot wins.
  Dot.near(spots.min_by(spot => -min(25.0, clearance(spot, strokes))) else panic("there are spots"))
}

fn clearance(spot: Point, strokes: [Stroke]) -> F64 {
  usual_row = 40.0
  var nearest = F64.infinity()
  for stroke in strokes {
    for dot in stroke {
      point = dot.point()
      on_row = Point { x: point.x.clamp(spot.x, spot.x + usual_row), y: spot.y }
      nearest = min(nearest, point.distance(on_row))
    }
  }

  nearest
}
