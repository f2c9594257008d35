import ./board { Dot }
import ./curve { Point }
import ./helpers {
  CommonLetter, Letter, beads, jar_of, lopsided, scarce_jar_and_rule, spelled, straight,
  strokes_from,
}
import ./shapes { Shape }
import ./rule { Growth, Manner }

fn plenty() -> Jar { jar_of([(:r, 99), (:c, 99), (:p, 99), (:f, 99), (:g, 99)]) }

fn strung(motif: Str, manner: Manner, length: F64, jar: Jar) -> Text {
  found = string(Rule { motif: beads(motif), manner }, straight(length), jar)
  spelled(found.batch.slots.map(slot => slot.used))
}

test "whole repeats sit in the middle, and the ends share the rest" {
  expect strung("rfp", :repeat, 25.0, plenty()) == "rfprfp"
  expect strung("rfp", :repeat, 29.0, plenty()) == "rfprfpr"
  expect strung("rfp", :repeat, 33.0, plenty()) == "prfprfpr"
  expect strung("rfp", :repeat, 9.0, plenty()) == "rf"
}

test "a mirror turns in the middle of the strand" {
  expect strung("rcg", :mirror(:on_a_bead), 43.0, plenty()) == "crcgcrc"
  expect strung("rcg", :mirror(:on_a_bead), 41.0, plenty()) == "rcgcr"
  expect strung("rc", :mirror(:between_beads), 30.0, plenty()) == "rrccrr"
}

test "a growing pattern starts where the stroke does" {
  expect strung("rp", :grow(Growth { marks: 0b10, step: 1 }), 41.0, plenty()) == "rprpprpppr"
}

test "the fit allows for substitutes of another size" {
  expect strung("r", :repeat, 40.0, jar_of([(:r, 2), (:g, 9)])) == "rrggg"
}

test "a longer strand is found though a shorter one didn't fit" {
  // With six beads, the substitutes are "pggpgg", which is 48 mm.
  jar = jar_of([(:p, 30), (:g, 30)])
  expect attempt(Rule { motif: beads("fss"), manner: :repeat }, 6, straight(33.0), jar) is none
  expect strung("fss", :repeat, 33.0, jar) == "pppppppp"
  expect strung("rsc", :repeat, 82.0, jar_of([(:f, 30), (:p, 30), (:g, 30)]))
    == "ffpffpffpffpffpffpff"
}

test "a curve that bends more in one half is still filled to both ends" {
  // Only 15 of these fit if their middle is held at the middle of the curve.
  fit = string(Rule { motif: beads("g"), manner: :repeat }, lopsided(), plenty()).fit
  expect fit.centers.size == 17 and fit.before < 10.0 and fit.after < 10.0
}

test "when the jar runs out on such a curve, both ends share the bare thread" {
  manner = each(Manner.repeat, :grow(Growth { marks: 1, step: 1 }))
  fit = string(Rule { motif: beads("g"), manner }, lopsided(), jar_of([(:g, 10)])).fit
  expect fit.centers.size == 10 and fit.before.is_near(fit.after, 1.0)
}

test "a mirror turns at the middle of such a curve too, so only its more bent half is filled" {
  curve = lopsided()
  fit = string(Rule { motif: beads("g"), manner: :mirror(:on_a_bead) }, curve, plenty()).fit
  expect fit.centers[fit.centers.size / 2].distance(curve.at(curve.length / 2.0)) < 0.001

  // In the swings, one more bead would take about 12.5 mm of thread.
  expect fit.centers.size == 15 and fit.before < 12.5 and fit.after > 20.0
}

test "a thread too short for its first bead, or an empty jar, gives an empty strand" {
  expect strung("g", :repeat, 9.0, plenty()) == ""
  expect strung("g", :mirror(:on_a_bead), 9.0, plenty()) == ""
  expect strung("rc", :mirror(:on_a_bead), 90.0, Jar()) == ""
}

test "a strand is cut short only when the jar has nothing more to give it" {
  (rule, curve) = (Rule { motif: beads("r"), manner: :repeat }, straight(42.0))
  expect string(rule, curve, jar_of([(:r, 5)])).is_cut_short(rule, curve)
  expect not string(rule, curve, jar_of([(:r, 10)])).is_cut_short(rule, curve)
  expect not string(rule, curve, plenty()).is_cut_short(rule, curve)
}

test "a strand that fills a bent thread with the jar's last beads isn't cut short" {
  rule = Rule { motif: beads("g"), manner: :mirror(:on_a_bead) }
  expect not string(rule, lopsided(), jar_of([(:g, 15)])).is_cut_short(rule, lopsided())
  expect string(rule, lopsided(), jar_of([(:g, 13)])).is_cut_short(rule, lopsided())
}

type Few = List<CommonLetter> where 1 <= it.size <= 4

test "with plenty of beads, a strand is a stretch of its pattern that fills the thread" (
  letters: Few,
  manner: Manner,
  length: u8,
) {
  if not manner.suits(letters.size) { return }
  rule = Rule { motif: letters.map(it => it.bead), manner }
  jar = jar_of(Letter.all.filter_map(it => CommonLetter.of(it)).map(letter => (letter, 99)))
  strand = string(rule, straight(F64(length)), jar).batch.slots.map(slot => slot.used)
  expect spelled(rule.first(100)).contains(spelled(strand))

  // One more bead, or one more pair, would be at most this wide.
  next = if rule.kind() == :mirror { 20 } else { 10 }
  expect 0 <= length - strand.sum(bead => Int(bead.width)) < next
}

test "with plenty of beads, no ready-made shape has room for another at either end" (seed: Int) {
  var (jar, rule) = scarce_jar_and_rule(seed)
  for bead in jar.beads() { jar.set(bead, 999) }
  largest = F64(rule.motif.map(bead => bead.width).max() else 0)
  for shape in Shape.all {
    fit = string(rule, board.curve_of(shape.stroke([])), jar).fit

    // A bead takes a little more than its width on a bend. A mirror stops at the first end that's
    // full.
    ends = if rule.kind() == :mirror {
      min(fit.before, fit.after)
    } else {
      max(fit.before, fit.after)
    }

    expect ends < 1.2 * largest
  }
}

test "substitutes of any size fill a straight thread for as long as the jar lasts" (
  seed: Int,
  length: u8,
) {
  (jar, any_rule) = scarce_jar_and_rule(seed)
  for manner in [Manner.repeat, :mirror(:on_a_bead), :mirror(:between_beads)] {
    rule = Rule { motif: [any_rule.motif[0]], manner }
    batch = string(rule, straight(F64(length)), jar).batch
    at_a_time = if manner == :repeat { 1 } else { 2 }
    spare = jar.beads().filter(bead => batch.left.amount(bead) >= at_a_time)
    bare = length - batch.beads().sum(bead => Int(bead.width))
    expect bare >= 0

    // A middle bead that's in the jar isn't replaced, even if it's too wide for the thread.
    middle = rule.motif[0]
    if manner == :mirror(:on_a_bead) and jar.amount(middle) > 0 and middle.width > length {
      expect batch.slots.is_empty()
    } else {
      expect spare.is_empty() or spare.any(bead => at_a_time * bead.width > bare)
    }
  }
}

test "a middle bead that's too wide isn't replaced by a pair that would fit" {
  expect strung("g", :mirror(:on_a_bead), 8.0, jar_of([(:g, 1), (:r, 2)])) == ""
  expect strung("g", :mirror(:on_a_bead), 8.0, jar_of([(:r, 2)])) == "rr"
}

test "if a strand leaves room and beads to spare, no longer one would fit, however long" (
  seed: Int,
) {
  (jar, rule) = scarce_jar_and_rule(seed)
  for stroke in strokes_from(seed) {
    curve = board.curve_of(stroke)
    found = string(rule, curve, jar)
    expect attempt(rule, found.reach + 1, curve, jar) is none
    if not found.could_take_more(rule) { continue }
    for reach in found.reach + 1..=curve.length.to_int_clamped() / 2 {
      expect attempt(rule, reach, curve, jar) is none
    }
  }
}

// How far any bead is from the mirror image of its partner, across the middle of the board.
fn skew(fit: Fit) -> F64 {
  var worst = 0.0
  for i, center in fit.centers {
    partner = fit.centers[fit.centers.size - 1 - i]
    worst = max(worst, center.distance(Point { x: board.width - partner.x, y: partner.y }))
  }

  worst
}

test "a mirror that turns between two beads lies evenly on the heart" {
  rule = Rule { motif: beads("gc"), manner: :mirror(:between_beads) }
  fit = string(rule, board.curve_of(Shape.heart.stroke([])), plenty()).fit
  expect fit.centers.size > 20 and skew(fit) < 0.1
}

// How far each arm of a V spreads in its first 6 cm. At the least, they're 30 degrees apart.
type Spread = Int where 160 <= it <= 1100
type Corners = List<(u8, u8)> where it.size <= 4

test "on any curve whose halves are mirror images, so are a mirrored strand's" (
  seed: Int,
  spread: Spread,
  corners: Corners,
) {
  arm = [Dot { x: 1200 + spread, y: 900 }].list()
    + corners.map(((x, y)) => Dot { x: 1400 + 3 * Int(x), y: 100 + 3 * Int(y) })
  other_arm = arm.reversed().map(dot => Dot { x: 2400 - dot.x, y: dot.y })
  curve = board.curve_of(other_arm + [Dot { x: 1200, y: 1500 }] + arm)
  (jar, any_rule) = scarce_jar_and_rule(seed)
  for manner in [Manner.mirror(:on_a_bead), :mirror(:between_beads)] {
    expect skew(string(Rule { motif: any_rule.motif, manner }, curve, jar).fit) < 0.1
  }
}

// How deep any bead lies in any other, however far apart they are on the thread.
fn worst_overlap(found: Strung) -> F64 {
  (strand, centers) = (found.batch.beads(), found.fit.centers)
  var worst = 0.0
  for i, bead in strand {
    for j in 0..i {
      worst = max(worst, bead.radius() + strand[j].radius() - centers[i].distance(centers[j]))
    }
  }

  worst
}

test "the beads at the two ends of the heart don't lie on top of each other" {
  rule = Rule { motif: beads("r"), manner: :repeat }
  expect worst_overlap(string(rule, board.curve_of(Shape.heart.stroke([])), plenty())) < 0.5
}

test "on a ready-made shape, no bead lies on any other" (seed: Int) {
  var (jar, rule) = scarce_jar_and_rule(seed)
  for bead in jar.beads() { jar.set(bead, 999) }
  for shape in Shape.all {
    expect worst_overlap(string(rule, board.curve_of(shape.stroke([])), jar)) < 0.5
  }
}
