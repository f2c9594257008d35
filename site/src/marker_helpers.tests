// Judges whether a piece's marker is in a clear place, by plain geometry that the page doesn't
// share.
import random
import ./bead { Bead }
import ./board { Dot }
import ./curve { Point }
import ./design { Design, Piece }
import ./jar { Jar }
import ./marker_shape { Marker }
import ./piece_helpers { measurements_from }
import ./plan { Plan, Planned }
import ./sizing { Length, Measurements }

// A pearl necklace and then any jet one, each with a 12 mm clasp.
pub fn necklaces(lengths: [Length]) -> Design {
  var design = Design { jar: Jar() }
  for i, length in lengths {
    bead = Bead { color: if i == 0 { :pearl } else { :jet }, width: 6 }
    design.set_amount(bead, 900)
    design.place(bead)
    rule = design.pattern?.rule else panic("there's a start")
    design.add_strand(:piece(Plan(design).next_piece(rule, Measurements { length, clasp: 12 })))
  }

  design
}

// Two to five pieces and drawn strands, in any order, which all begin within 5 cm of one another.
pub fn tangle(seed: Int) -> Design {
  var rng = random.new(seed), design = Design { jar: Jar() }
  (x, y) = (rng.between(70, 1800), rng.between(70, 600))
  for _ in 0..rng.between(2, 5) {
    bead = Bead { color: :ruby, width: 2 + rng.below(11) }
    design.set_amount(bead, if rng.below(6) == 0 { rng.below(9) } else { 9999 })
    design.place(bead)
    if rng.below(3) == 0 {
      design.draw(List.filled_by(3, _ => Dot { x: x + rng.below(500), y: y + rng.below(500) }))
    } else {
      asked = measurements_from(rng.below(1_000_000))
      below_top = asked.length * 10 / 6
      center = Dot { x: x + rng.below(300), y: min(1600, y + rng.below(300) + below_top) }
      design.add_strand(:piece(Piece { asked, center }))
    }
  }

  design
}

// A marker is a drop, which is taken here as disks that shrink from its center to its tip.
fn disks(marker: Marker) -> List<(Point, F64)> {
  tip = marker.center.moved(Point { x: 4.0 * marker.heading.cos(), y: 4.0 * marker.heading.sin() })
  List.filled_by(9, i => (marker.center.toward(tip, F64(i) / 8.0), 2.4 * F64(8 - i) / 8.0))
}

fn thread_distance(path: [Point], point: Point) -> F64 {
  var nearest = F64.infinity()
  for i in 1..path.size {
    (from, to) = (path[i - 1], path[i])
    along = (point.x - from.x) * (to.x - from.x) + (point.y - from.y) * (to.y - from.y)
    share = (along / max(1e-9, from.distance(to) * from.distance(to))).clamp(0.0, 1.0)
    nearest = min(nearest, point.distance(from.toward(to, share)))
  }

  nearest
}

// A clasp is no part of its piece's thread, though other markers have to keep away from it.
fn own_distance(planned: Planned, point: Point) -> F64 {
  clasp = if planned.strand.form is :piece(piece) { piece.asked.clasp } else { 0 }
  (end, length) = (F64(clasp) / 2.0, planned.curve.length)
  path = List.filled_by(401, i => planned.curve.at(end + (length - 2.0 * end) * F64(i) / 400.0))
  thread_distance(path, point)
}

// Whether the marker is on the board and in a clear place, with `spare` millimeters to spare. It
// needs more than that from another marker, since markers keep 6 mm between their centers.
pub fn is_clear(marker: Marker, strands: [Planned], others: [Marker], spare: F64) -> Bool {
  (center, drop) = (marker.center, disks(marker))
  own = own_distance(strands[marker.number - 1], center)
  for at, planned in strands {
    if at != marker.number - 1
        and thread_distance(planned.curve.points, center) < own + 3.0 + spare {
      return false
    }

    for i, slot in planned.slots() {
      if touches(drop, planned.fit().centers[i], slot.used.radius() + spare) { return false }
    }
  }

  2.4 + spare <= center.x <= 237.6 - spare
    and 2.4 + spare <= center.y <= 157.6 - spare
    and others.all(other => not disks(other).any(it => touches(drop, it.0, it.1 + 3.0 * spare)))
}

fn touches(drop: [(Point, F64)], center: Point, radius: F64) -> Bool {
  drop.any(it => it.0.distance(center) < it.1 + radius)
}

pub fn others_than(number: Int, markers: [Marker]) -> List<Marker> {
  markers.filter(it => it.number != number)
}
