import ./board

test "a ring on an empty board is round, and in the middle" {
  middle = Point { x: 120.0, y: 80.0 }
  expect Shape.ring.stroke([]).all(dot => dot.point().distance(middle).is_near(36.0, 0.1))
}

test "a second shape keeps clear of the first" {
  for shape in Shape.all {
    ring = Shape.ring.stroke([])
    curve = board.curve_of(ring)
    expect shape.stroke([ring]).all(dot => curve.distance_from(dot.point()) > 10.0)
  }
}

test "a sixth ring doesn't land on top of the first" {
  var rings = List<Stroke>()
  for _ in 0..5 { rings.push(Shape.ring.stroke(rings)) }
  is_hidden = rings.has(Shape.ring.stroke(rings))
  expect not is_hidden
}
