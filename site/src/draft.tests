import ./helpers { beads, jar_of, spelled }

const row = Row { from: Point { x: 20.0, y: 50.0 }, to: Point { x: 40.0, y: 50.0 } }

test "a stroke from the end of the loose beads begins where they do" {
  var draft = Draft(Point { x: 36.0, y: 52.0 }, row, 8.0)
  draft.follow(Point { x: 37.0, y: 52.0 })
  expect not draft.is_drawn
  draft.follow(Point { x: 60.0, y: 50.0 })
  expect draft.stroke.map(dot => dot.x) == [200, 400, 600]
}

test "a stroke from anywhere else begins at the press, and stays on the board" {
  var draft = Draft(Point { x: 100.0, y: 50.0 }, row, 8.0)
  draft.follow(Point { x: 900.0, y: -40.0 })
  expect draft.stroke == [Dot { x: 1000, y: 500 }, Dot { x: 2330, y: 70 }]
}

test "an endless scribble stops at five meters" {
  var draft = Draft(Point { x: 10.0, y: 50.0 }, none, 8.0)
  for i in 1..200 {
    draft.follow(Point { x: 10.0 + F64(i % 2) * 100.0, y: 50.0 })
  }

  expect draft.stroke.size == 51
}

test "a sketch continues from the first bead, and shows no more than the jar has" {
  var draft = Draft(Point { x: 10.0, y: 50.0 }, none, 8.0)
  draft.follow(Point { x: 39.0, y: 50.0 })
  sketch = draft.sketch(Rule { motif: beads("rp"), manner: :repeat }, jar_of([(:r, 2), (:p, 9)]))
  expect spelled(sketch.beads.map(it => it.bead)) == "rprprpr"
  expect spelled(sketch.beads.filter(it => it.is_in_jar).map(it => it.bead)) == "rprpp"
}
