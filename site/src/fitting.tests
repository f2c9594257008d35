import math { tau }
import ./helpers { CommonLetter, beads, lopsided, straight }

fn across(centers: [Point]) -> List<F64> { centers.map(point => point.x.round_to(2)) }

test "on a straight thread, beads touch, and the slack is shared by both ends" {
  expect across(fit_centered(straight(30.0), beads("rcg"))?.centers else []) == [7.0, 12.0, 20.0]
  expect across(fit_centered(straight(20.0), beads("rcg"))?.centers else []) == [2.0, 7.0, 15.0]
  expect fit_centered(straight(19.5), beads("rcg")) is none
}

test "beads laid from the start stop where the thread does" {
  expect across(fit_from_start(straight(19.5), beads("rcg"))) == [2.0, 7.0]
  expect fit_from_start(straight(3.0), beads("r")).is_empty()
}

test "a tight bend holds fewer beads than a straight thread that's as long" {
  coil = Curve(List.filled_by(301, i => {
    angle = F64(i) / 100.0 * tau
    Point { x: 50.0 + 9.0 * angle.cos(), y: 50.0 + 9.0 * angle.sin() }
  }))

  // The coil is about 165 mm long, and each 10 mm bead after the first takes 10.7 mm of it.
  gold = beads("g".repeat(20))
  expect fit_from_start(straight(coil.length), gold).size == 16
  expect fit_from_start(coil, gold).size == 15
}

test "where one half of a curve bends more, the beads slide until the ends are even" {
  gold = beads("g".repeat(10))
  centered = fit_centered(lopsided(), gold) else panic("they fit")
  slid = centered.evened(lopsided(), gold)
  expect centered.after - centered.before > 15.0
  expect slid.after.is_near(slid.before, 1.0)
}

fn curve_through(corners: [(u8, u8)]) -> Curve {
  Curve([Point { x: 0.0, y: 0.0 }] + corners.map(((x, y)) => Point { x: F64(x), y: F64(y) }))
}

// Each way in which the beads fit, before and after they slide.
fn fits(curve: Curve, strand: [Bead]) -> List<Fit> {
  found = [fit_centered(curve, strand), fit_anywhere(curve, strand)].filter_map(fit => fit)
  found + found.map(fit => fit.evened(curve, strand))
}

// Each bead is on the thread, overlaps none of its near neighbors, and touches one of them. A bend
// can part a few at a mirror's turn.
fn expect_strung(curve: Curve, strand: [Bead], centers: [Point], loose_in_middle: Int = 0) {
  for i, center in centers {
    expect curve.distance_from(center) < 0.8
    var gaps = List<F64>()
    for j in max(0, i - 4)..min(centers.size, i + 5) {
      if j != i {
        gaps.push(center.distance(centers[j]) - strand[i].radius() - strand[j].radius())
      }
    }

    expect gaps.all(gap => gap > -0.02)
    if (2 * i + 1 - centers.size).abs() >= loose_in_middle {
      expect gaps.is_empty() or gaps.any(gap => gap < 0.02)
    }
  }
}

test "beads stay on the thread, touch, and never overlap their near neighbors" (
  corners: List<(u8, u8)>,
  letters: List<CommonLetter>,
) {
  (curve, strand) = (curve_through(corners), letters.map(it => it.bead))
  expect_strung(curve, strand, fit_from_start(curve, strand))
  for fit in fits(curve, strand) { expect_strung(curve, strand, fit.centers) }
}

fn expect_true_ends(curve: Curve, strand: [Bead], fit: Fit) {
  if strand.is_empty() { return }
  last = strand.size - 1
  expect fit.before > -0.02 and fit.after > -0.02
  expect curve.at(fit.before + strand[0].radius()).distance(fit.centers[0]) < 0.001
  expect curve.at(curve.length - fit.after - strand[last].radius()).distance(fit.centers[last])
    < 0.001
}

test "a fit tells the truth about its bare ends" (
  corners: List<(u8, u8)>,
  letters: List<CommonLetter>,
) {
  (curve, strand) = (curve_through(corners), letters.map(it => it.bead))
  for fit in fits(curve, strand) { expect_true_ends(curve, strand, fit) }
}

test "beads that fit from the middle or from the start are never refused" (
  corners: List<(u8, u8)>,
  letters: List<CommonLetter>,
) {
  (curve, strand) = (curve_through(corners), letters.map(it => it.bead))
  most = fit_from_start(curve, strand).size
  expect fit_anywhere(curve, strand[..most]) is not none
  expect fit_centered(curve, strand) is none or fit_anywhere(curve, strand) is not none
}

test "a mirror's beads never overlap their near neighbors, and away from its turn they touch" (
  corners: List<(u8, u8)>,
  letters: List<CommonLetter>,
  middle: CommonLetter?,
) {
  side = letters.map(it => it.bead)
  strand = side.reversed() + [middle].filter_map(it => it?.bead) + side
  curve = curve_through(corners)
  fit = fit_mirrored(curve, strand) else return
  expect_strung(curve, strand, fit.centers, loose_in_middle: 5)
  expect_true_ends(curve, strand, fit)
}

test "a mirror on a thread that doubles back on itself is still strung" {
  gold = beads("g".repeat(each(8, 9)))
  expect fit_mirrored(curve_through([(100, 0), (0, 0)]), gold) is not none
}
