import ./helpers { beads, jar_of, spelled }

test "an endless scribble stops at five meters" {
  var draft = Draft([Dot { x: 100, y: 500 }])
  for i in 1..200 {
    draft.follow(Point { x: 10.0 + F64(i % 2) * 100.0, y: 50.0 })
  }

  expect draft.stroke.size == 51
}

test "a sketch continues from the first bead, and shows no more than the jar has" {
  var draft = Draft([Dot { x: 100, y: 500 }])
  draft.follow(Point { x: 39.0, y: 50.0 })
  sketch = draft.sketch(Rule { motif: beads("rp"), manner: :repeat }, jar_of([(:r, 2), (:p, 9)]))
  expect spelled(sketch.beads.map(it => it.bead)) == "rprprpr"
  expect spelled(sketch.beads.filter(it => it.is_in_jar).map(it => it.bead)) == "rprpp"
}
