import random
import ./bead { Width }
import ./helpers { beads }

const middle = Dot { x: 1200, y: 800 }

fn is_at(point: Point, x: F64, y: F64) -> Bool { point.distance(Point { x, y }) < 0.05 }

test "a ring is round for as long as it fits on the board, and then an oval" {
  for length in 100..=585 {
    ring = Ring.bare(F64(length))
    expect ring.curve.length.is_near(F64(length), 0.05)
    expect (ring.reach.x == ring.reach.y) == (length <= 458) and ring.reach.y <= 73.0
  }
}

test "eight beads of 12 mm close a ring whose radius is that of their octagon" {
  ring = Ring(List.filled(8, Bead { color: :jet, width: 12 }), false, 0.0, 0.0)
  expect ring.reach.x.is_near(6.0 / (pi / 8.0).sin(), 0.02)
}

test "a mirror's middle is at the foot, and its last bead is at the knot" {
  ring = Ring(beads("wywr".repeat(7)), true, 0.0, 0.0)
  expect is_at(ring.fit.centers[13], 0.0, ring.reach.y)
  expect is_at(ring.fit.centers[27], 0.0, -ring.reach.y) and ring.fit.centers[0].x > 0.0
}

test "beads that ran out gather at the foot of a ring of the length that was asked for" {
  ring = Ring(beads("w".repeat(21)), false, 12.0, 250.0)
  expect ring.curve.length.is_near(250.0, 0.01) and is_at(ring.fit.centers[10], 0.0, ring.reach.y)
  expect ring.fit.before.is_near(62.0, 0.1) and ring.fit.after.is_near(62.0, 0.1)
}

// Beads of any widths that read the same from both ends, and measure about this much.
fn mirrored_beads(seed: Int, length: Int) -> List<Bead> {
  var rng = random.new(seed), half = List<Bead>()
  largest = rng.between(2, 12)
  while 2 * half.sum(bead => Int(bead.width)) < length {
    half.push(Bead { color: :jet, width: [2, largest, rng.between(2, largest)][rng.below(3)] })
  }

  half + half.reversed()[rng.below(2)..].list()
}

type Girth = Int where 60 <= it <= 504
type Gap = Int where 1 <= it <= 40

test "beads touch all the way round, face their pairs, and stay on the board" (
  seed: Int,
  girth: Girth,
  gap: Gap,
  corner: Dot,
) {
  (clasp, has_bead_at_knot) = each((gap, false), (0, false), (0, true))
  paired = mirrored_beads(seed, girth)
  beads = if has_bead_at_knot { paired + [Bead { color: :jet, width: 12 }] } else { paired }
  ring = Ring(beads, has_bead_at_knot, F64(clasp), 0.0).placed(corner)
  (centers, top) = (ring.fit.centers, ring.curve.at(0.0))
  for i, bead in beads {
    expect ring.curve.distance_from(centers[i]) < 0.6
    expect bead.radius() <= centers[i].x <= 240.0 - bead.radius()
    expect bead.radius() <= centers[i].y <= 160.0 - bead.radius()
    for j in 0..i {
      room = centers[i].distance(centers[j]) - bead.radius() - beads[j].radius()
      is_neighbor = j == i - 1 or (clasp == 0 and j == 0 and i == beads.size - 1)
      expect room > -0.02 and (room < 0.02 or not is_neighbor)
    }
  }

  for i in 0..paired.size {
    expect is_at(centers[paired.size - 1 - i], 2.0 * top.x - centers[i].x, centers[i].y)
  }

  if clasp > 0 { expect ring.fit.bare().is_near(F64(clasp), 0.02) }
}

test "a small clasp fills the gap between two large beads on a tight ring" {
  beads = List.filled(5, Bead { color: :jet, width: 12 })
  expect Ring(beads, false, 1.0, 0.0).fit.bare().is_near(1.0, 0.02)
}

test "the bead at the knot only touches the first, on a tight ring of large and small beads" {
  widths: List<Width> = each([9, 2, 9, 6, 6, 6, 9, 2, 9, 12], [9, 4, 10, 2, 8, 2, 10, 4, 9, 12])
  centers = Ring(widths.map(width => Bead { color: :jet, width }), true, 0.0, 0.0).fit.centers
  expect centers[0].distance(centers[9]).is_near(10.5, 0.02)
}

test "a ring only moves from its center to stay on the board" {
  ring = Ring.bare(tau * 30.0)
  expect is_at(ring.placed(middle).curve.at(0.0), 120.0, 50.0)
  expect is_at(ring.placed(Dot { x: 100, y: 900 }).curve.at(0.0), 37.0, 60.0)
  expect is_at(ring.placed(Dot { x: 2300, y: 1500 }).curve.at(0.0), 203.0, 93.0)
}

test "a ring goes in the middle of an empty board, and a second keeps clear of it" {
  ring = Ring.bare(180.0)
  expect ring.roomiest_center([]) == middle
  first = ring.placed(middle).curve
  second = ring.placed(ring.roomiest_center([board.stroke_of(first)])).curve
  expect second.points.all(point => first.distance_from(point) > 12.0)
}
