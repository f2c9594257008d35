// A smooth line across the board. Every length is in millimeters.

pub data Point { x: F64, y: F64 }

pub fn Point.distance(self, other: Point) -> F64 { (@x - other.x).hypot(@y - other.y) }

pub fn Point.moved(self, offset: Point) -> Point { Point { x: @x + offset.x, y: @y + offset.y } }

pub fn Point.toward(self, other: Point, share: F64) -> Point {
  Point { x: @x + (other.x - @x) * share, y: @y + (other.y - @y) * share }
}

// The points are evenly spaced, so that the one at any distance can be found without a search.
pub type Curve { pub readonly points: List<Point>, pub readonly length: F64 } where points.size >= 2

const spacing = 1.0

// The spacing is stretched so that a whole number of gaps fill the curve, but never beyond this.
const widest_spacing = 1.5 * spacing

// This irons out a wobble of a few millimeters, which a thread couldn't follow anyway.
const smoothing_passes = 10

pub fn Curve.new(path: [Point]) -> Curve {
  require path.size > 0

  var points = evenly_spaced(path)
  for _ in 0..smoothing_passes { smooth(edit points) }
  Curve { points: evenly_spaced(points), length: length_of(points) }
}

// A path that's smooth already is followed as it is.
pub fn Curve.through(path: [Point]) -> Curve {
  require path.size > 0

  Curve { points: evenly_spaced(path), length: length_of(path) }
}

pub fn Curve.moved(self, offset: Point) -> Curve {
  Curve { points: @points.map(point => point.moved(offset)), length: @length }
}

// The point that's this far along. A distance beyond either end gives that end.
pub fn Curve.at(self, distance: F64) -> Point {
  if @length == 0.0 { return @points[0] }
  last = @points.size - 1
  position = (distance / @length).clamp(0.0, 1.0) * F64(last)
  index = position.floor().to_int_clamped(0, last - 1)
  @points[index].toward(@points[index + 1], position - F64(index))
}

// The same as `at` for a curve that ends where it began, and so goes on around.
pub fn Curve.around(self, distance: F64) -> Point {
  @at(distance - @length * (distance / @length).floor())
}

// The curve without this much at each end.
pub fn Curve.trimmed(self, end: F64) -> Curve {
  gaps = @points.size - 1
  Curve.through(
    List.filled_by(gaps + 1, i => @at(end + (@length - 2.0 * end) * F64(i) / F64(gaps)))
  )
}

pub fn Curve.distance_from(self, point: Point) -> F64 {
  // A rough answer first lets the close look skip most of the points.
  var rough = F64.infinity()
  for i in 0..@points.size by 32 { rough = min(rough, @points[i].distance(point)) }
  @distance_up_to(rough, point)
}

// The distance from a point, or `limit` if that's less. It skips the points that are too few steps
// on from a far one to be any nearer.
fn Curve.distance_up_to(self, limit: F64, point: Point) -> F64 {
  var nearest = limit, i = 0
  while i < @points.size {
    distance = @points[i].distance(point)
    nearest = min(nearest, distance)
    i += 1 + ((distance - nearest) / widest_spacing).to_int_clamped(0, @points.size)
  }

  nearest
}

pub fn Curve.comes_within(self, point: Point, limit: F64) -> Bool {
  @distance_up_to(limit, point) < limit
}

pub fn length_of(path: [Point]) -> F64 {
  var length = 0.0
  for i in 1..path.size { length += path[i - 1].distance(path[i]) }
  length
}

fn evenly_spaced(path: [Point]) -> List<Point> {
  length = length_of(path)
  gaps = max(1, (length / spacing).round().to_int_clamped())
  var points: List<Point> = [path[0]], passed = 0.0
  for i in 1..path.size {
    stretch = path[i - 1].distance(path[i])
    while points.size < gaps {
      ahead = length * F64(points.size) / F64(gaps) - passed
      if ahead >= stretch { break }
      points.push(path[i - 1].toward(path[i], ahead / stretch))
    }

    passed += stretch
  }

  points.push(path[path.size - 1])
  points
}

// Pulls each point halfway to the middle of its neighbors, and leaves the ends where they are.
fn smooth(edit points: List<Point>) {
  var before = points[0]
  for i in 1..points.size - 1 {
    here = points[i]
    points[i] = here.toward(before.toward(points[i + 1], 0.5), 0.5)
    before = here
  }
}
