import ./board

test "a ring on an empty board is round, and in the middle" {
  middle = Point { x: 120.0, y: 80.0 }
  expect Shape.ring.stroke([]).all(dot => dot.point().distance(middle).is_near(36.0, 0.1))
}

test "a second shape keeps clear of the first" {
  for shape in Shape.all {
    ring = Shape.ring.stroke([])
    curve = board.curve_of(ring)
    expect shape.stroke([ring]).all(dot => curve.distance_from(dot.point()) > 10.0)
  }
}

test "a sixth ring doesn't land on top of the first" {
  var rings = List<Stroke>()
  for _ in 0..5 { rings.push(Shape.ring.stroke(rings)) }
  is_hidden = rings.has(Shape.ring.stroke(rings))
  expect not is_hidden
}

test "of a dozen shapes, none hides as much as half of another" {
  menu = [each(Shape.all), each(Shape.all)]
  var strokes = List<Stroke>()
  for i in 0..12 {
    stroke = menu[i % menu.size].stroke(strokes)
    curve = board.curve_of(stroke)
    for earlier in strokes {
      places = List.filled_by(20, at => earlier[at * earlier.size / 20].point())
      expect places.count(place => curve.distance_from(place) < 2.0) < 10
    }

    strokes.push(stroke)
  }
}
