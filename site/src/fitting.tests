import math { tau }
import ./helpers { Letter, beads, straight }

fn across(centers: [Point]) -> List<F64> { centers.map(point => point.x.round_to(2)) }

test "on a straight thread, beads touch, and the slack is shared by both ends" {
  expect across(fit_centered(straight(30.0), beads("rcg")) else []) == [7.0, 12.0, 20.0]
  expect across(fit_centered(straight(20.0), beads("rcg")) else []) == [2.0, 7.0, 15.0]
  expect fit_centered(straight(19.5), beads("rcg")) is none
}

test "beads laid from the start stop where the thread does" {
  expect across(fit_from_start(straight(19.5), beads("rcg"))) == [2.0, 7.0]
  expect fit_from_start(straight(3.0), beads("r")).is_empty()
}

test "a tight bend holds fewer beads than a straight thread that's as long" {
  coil = Curve(List.filled_by(301, i => {
    angle = F64(i) / 100.0 * tau
    Point { x: 50.0 + 9.0 * angle.cos(), y: 50.0 + 9.0 * angle.sin() }
  }))

  // The coil is about 165 mm long, and each 10 mm bead after the first takes 10.7 mm of it.
  gold = beads("g".repeat(20))
  expect fit_from_start(straight(coil.length), gold).size == 16
  expect fit_from_start(coil, gold).size == 15
}

test "beads stay on the thread, and never overlap their near neighbors" (
  corners: List<(u8, u8)>,
  letters: List<Letter>,
) {
  curve =
    Curve([Point { x: 0.0, y: 0.0 }] + corners.map(((x, y)) => Point { x: F64(x), y: F64(y) }))
  strand = letters.map(it => it.bead)
  centers = fit_centered(curve, strand) else fit_from_start(curve, strand)
  for i, center in centers {
    expect curve.distance_from(center) < 0.8
    for j in max(0, i - 4)..i {
      expect center.distance(centers[j]) > strand[i].radius() + strand[j].radius() - 0.02
    }
  }
}
