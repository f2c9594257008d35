import ./board { Dot }
import ./curve { Point }
import ./design { Design }
import ./helpers { draw_with, jar_of, level_stroke }
import ./marker_helpers { is_clear, necklaces, others_than, tangle }
import ./piece_helpers { make_with, scarce_pieces, stock }
import ./plan { Plan }
import ./sample
import ./sizing { Length }

fn centers(design: Design) -> List<(F64, F64)> {
  markers_for(Plan(design).strands).map(it => (it.center.x.round_to(1), it.center.y.round_to(1)))
}

test "a marker is just short of its strand's start, unless another is already there" {
  var design = Design { jar: jar_of([(:r, 99)]) }
  for y in [20, 40, 20, 20] { draw_with(edit design, "r", level_stroke(40, y)) }
  expect centers(design) == [(7.5, 20.0), (7.5, 40.0), (13.5, 20.0), (19.5, 20.0)]
}

test "every marker of the sample is at the start of its strand" {
  strands = Plan(sample.design()).strands
  for i, marker in markers_for(strands) {
    expect marker.center.distance(strands[i].curve.at(0.0)).is_near(2.5, 0.001)
  }
}

test "strands that are too short to move a marker along still get a place each" {
  var design = Design { jar: jar_of([(:r, 99)]) }
  for _ in 0..3 { draw_with(edit design, "r", level_stroke(9)) }
  expect Set.of(centers(design).map(it => "{it.0} {it.1}")).size == 3
}

type Few = Int where 0 <= it <= 150
type Bunch = List<(Few, Few, Few, Few)> where it.size <= 12

test "every numeral is on the board, near its own strand and clear of the others" (bunch: Bunch) {
  // The strands are crowded into 15 mm, at a corner of the board or in its middle.
  (left, top) = each((70, 70), (1100, 700), (2180, 1380))
  var design = Design { jar: jar_of([(:r, 99)]) }
  for (x, y, to_x, to_y) in bunch {
    stroke = [Dot { x: left + x, y: top + y }, Dot { x: left + to_x, y: top + to_y }]
    draw_with(edit design, "r", stroke)
  }

  strands = Plan(design).strands
  found = markers_for(strands)
  for i, marker in found {
    expect 2.0 <= marker.center.x <= 238.0 and 2.0 <= marker.center.y <= 158.0
    expect strands[i].curve.distance_from(marker.center) < 25.0

    // A marker's tip is 4 mm from its center, and a numeral of two digits is about 3 mm wide.
    expect found[..i].all(other => other.center.distance(marker.center) > 5.5)
  }
}

test "a piece's marker is near its first bead, points on from it, and hides none" (seed: Int) {
  strands = Plan(scarce_pieces(seed)).strands
  found = markers_for(strands)
  for i, marker in found {
    if strands[i].strand.form is :drawn(_) { continue }
    expect not hides_a_bead(marker, strands[i])
    [first, second, ..] = strands[i].fit().centers else continue
    expect piece_marker.usual_place(i + 1, strands[i], found[..i]).center.distance(first) < 20.0
    expect marker.center.distance(first) <= 30.0
    expect (marker.heading - (second.y - first.y).atan2(second.x - first.x)).cos() > 0.7
  }
}

test "however many pieces lie in one place, no marker hides a bead" {
  var design = Design { jar: stock([(:y, 9999)]) }
  make_with(edit design, "y", each(100, 550), 0)
  for _ in 0..70 { design.add_strand(design.strands[0].form) }
  strands = Plan(design).strands
  for i, marker in markers_for(strands) {
    expect 2.0 <= marker.center.y and not hides_a_bead(marker, strands[i])
  }
}

fn tip_of(marker: Marker) -> Point { marker.moved(4.0, 0.0).center }

fn hides_a_bead(marker: Marker, planned: Planned) -> Bool {
  for i, center in planned.fit().centers {
    edge = planned.slots()[i].used.radius()
    if center.distance(marker.center) < edge + 2.6 or center.distance(tip_of(marker)) < edge {
      return true
    }
  }

  false
}

test "two necklaces' markers are each in a clear place, within 3 cm of the first bead" {
  lengths: List<Length> = each([500, 500], [450, 450], [450, 500])
  strands = Plan(necklaces(lengths)).strands
  found = markers_for(strands)
  for i, marker in found {
    expect is_clear(marker, strands, others_than(i + 1, found), 0.0)
    expect marker.center.distance(strands[i].fit().centers[0]) <= 30.0
    expect strands[i].slots().size == (if lengths[i] == 500 { 81 } else { 73 })
  }
}

test "a necklace that's alone has its marker just inside its first bead" {
  expect centers(necklaces([500])) == [(126.7, 14.2)]
}

fn necklace_markers(lengths: [Length]) -> List<Text> {
  markers_for(Plan(necklaces(lengths)).strands)
    .map(it => "{it.center.x.to_fixed(2)}, {it.center.y.to_fixed(2)}")
}

test "the markers of necklaces that crowd one another keep their places, to a hundredth" {
  expect necklace_markers([500, 500]) == ["116.51, 5.82", "150.77, 4.30"]
  expect necklace_markers([450, 450]) == ["132.56, 2.46", "82.71, 10.63"]
  expect necklace_markers([550, 550, 550]) == ["126.93, 14.13", "115.53, 14.13", "164.24, 5.24"]
}

test "a piece's marker takes the nearest clear place, and if there's none, its usual one" (
  seed: Int,
) {
  set_time_limit(120s)
  strands = Plan(tangle(seed)).strands
  found = markers_for(strands)
  for i, marker in found {
    if strands[i].strand.form is :drawn(_) {
      expect marker == drawn_marker.place(i + 1, strands[i].curve, found[..i])
      continue
    }

    usual = piece_marker.usual_place(i + 1, strands[i], found[..i])
    first = strands[i].fit().centers.first() else strands[i].curve.at(0.0)
    others = others_than(i + 1, found)

    // A marker can only cover those that were painted before it.
    is_placed_clear = is_clear(marker, strands, found[..i], 0.0)
    expect found[i + 1..].all(later => later.center.distance(marker.center) >= 6.0)
    expect marker == usual or (is_placed_clear and marker.center.distance(first) <= 30.0)
    expect marker == usual or not is_clear(usual, strands, others, 0.3)
    expect marker.heading == usual.heading

    // No better place has half a millimeter to spare.
    moved = if is_placed_clear { marker.center.distance(usual.center) } else { F64.infinity() }
    for across in -30..=30 {
      for down in -30..=30 {
        center = first.moved(Point { x: F64(across), y: F64(down) })
        if center.distance(first) <= 29.8 and center.distance(usual.center) < moved - 0.5 {
          expect not is_clear(Marker { ..marker, center }, strands, others, 0.5)
        }
      }
    }
  }
}
