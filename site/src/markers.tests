import ./design { Design }
import ./helpers { draw_with, jar_of, level_stroke }
import ./plan { Plan }
import ./sample

fn centers(design: Design) -> List<(F64, F64)> {
  markers_for(Plan(design).strands).map(it => (it.center.x.round_to(1), it.center.y.round_to(1)))
}

test "a marker is just short of its strand's start, unless another is already there" {
  var design = Design { jar: jar_of([(:r, 99)]) }
  for y in [20, 40, 20, 20] { draw_with(edit design, "r", level_stroke(40, y)) }
  expect centers(design) == [(7.5, 20.0), (7.5, 40.0), (13.5, 20.0), (19.5, 20.0)]
}

test "every marker of the sample is at the start of its strand" {
  strands = Plan(sample.design()).strands
  for i, marker in markers_for(strands) {
    expect marker.center.distance(strands[i].curve.at(0.0)).is_near(2.5, 0.001)
  }
}

test "strands that are too short to move a marker along still get a place each" {
  var design = Design { jar: jar_of([(:r, 99)]) }
  for _ in 0..3 { draw_with(edit design, "r", level_stroke(9)) }
  expect Set.of(centers(design).map(it => "{it.0} {it.1}")).size == 3
}
