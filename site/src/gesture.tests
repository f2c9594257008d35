const row = Row { from: Point { x: 20.0, y: 50.0 }, to: Point { x: 40.0, y: 50.0 } }

// A place on a small board, which has two pixels to the millimeter.
fn at(x: F64, y: F64) -> Position {
  Position { on_board: Point { x, y }, in_window: Point { x: 2.0 * x, y: 2.0 * y } }
}

fn dots(gesture: Gesture) -> List<Dot> { gesture.drawn()?.stroke else [] }

test "a stroke from the end of the loose beads begins where they do" {
  var gesture = Gesture(at(36.0, 52.0), false, row, 8.0)
  gesture.follow(at(37.0, 52.0))
  expect gesture.drawn() is none
  gesture.follow(at(60.0, 50.0))
  expect dots(gesture).map(dot => dot.x) == [200, 400, 600]
}

test "a stroke from anywhere else begins at the press, and stays on the board" {
  var gesture = Gesture(at(100.0, 50.0), false, row, 8.0)
  gesture.follow(at(900.0, -40.0))
  expect dots(gesture) == [Dot { x: 1000, y: 500 }, Dot { x: 2330, y: 70 }]
}

test "a mouse is tapping up to 2.5 mm away, and a finger up to 12 pixels, but not after that" {
  (is_finger, limit) = each((false, 102.5), (true, 106.0))
  var gesture = Gesture(at(100.0, 50.0), is_finger, row, 8.0)
  gesture.follow(at(limit, 50.0))
  expect gesture.drawn() is none
  expect gesture.tapped_at(at(limit, 50.0)).x == (if is_finger { 100.0 } else { limit })
  for x in [limit + 0.1, 100.0] {
    gesture.follow(at(x, 50.0))
    expect gesture.drawn() is not none
  }
}

test "a finger that goes over 12 pixels but stays at the ring taps where it's let go" {
  var gesture = Gesture(at(36.0, 50.0), true, row, 8.0)
  gesture.follow(at(44.0, 50.0))
  expect gesture.drawn() is none and gesture.tapped_at(at(44.0, 50.0)).x == 44.0
}
