test "a straight line keeps its ends and its length" {
  line = Curve([Point { x: 10.0, y: 10.0 }, Point { x: 13.0, y: 14.0 }, Point { x: 70.0, y: 90.0 }])
  expect line.length.is_near(100.0, 0.001)
  expect line.at(25.0).distance(Point { x: 25.0, y: 30.0 }) < 0.001
  expect line.at(-5.0) == Point { x: 10.0, y: 10.0 }
  expect line.at(500.0) == Point { x: 70.0, y: 90.0 }
}

test "a shaky hand gives a smooth curve" {
  shaky = List.filled_by(101, i => Point { x: F64(i), y: 50.0 + F64(i % 2) })
  expect length_of(shaky) > 140.0
  expect Curve(shaky).length < 100.5
}

test "a stroke that never moves is a curve of no length" {
  dot = Point { x: 5.0, y: 5.0 }
  expect Curve([dot]).length == 0.0 and Curve([dot, dot, dot]).at(1.0) == dot
}

test "a curve is as far away as the nearest of all its points" (
  path: List<(u8, u8)>,
  x: u8,
  y: u8,
) {
  curve = Curve([Point { x: 0.0, y: 0.0 }] + path.map(it => Point { x: F64(it.0), y: F64(it.1) }))
  point = Point { x: F64(x), y: F64(y) }
  distance = curve.points.map(it => it.distance(point)).min() else panic("a curve has points")
  expect curve.distance_from(point) == distance
  expect curve.comes_within(point, distance + 0.001) and not curve.comes_within(point, distance)
}
