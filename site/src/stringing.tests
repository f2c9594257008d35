import ./helpers { Letter, beads, jar_of, lopsided, spelled, straight }
import ./rule { Growth, Manner }

fn plenty() -> Jar { jar_of([(:r, 99), (:c, 99), (:p, 99), (:f, 99), (:g, 99)]) }

fn strung(motif: Str, manner: Manner, length: F64, jar: Jar) -> Text {
  found = string(Rule { motif: beads(motif), manner }, straight(length), jar)
  spelled(found.batch.slots.map(slot => slot.used))
}

test "whole repeats sit in the middle, and the ends share the rest" {
  expect strung("rfp", :repeat, 25.0, plenty()) == "rfprfp"
  expect strung("rfp", :repeat, 29.0, plenty()) == "rfprfpr"
  expect strung("rfp", :repeat, 33.0, plenty()) == "prfprfpr"
  expect strung("rfp", :repeat, 9.0, plenty()) == "rf"
}

test "a mirror turns in the middle of the strand" {
  expect strung("rcg", :mirror(:on_a_bead), 43.0, plenty()) == "crcgcrc"
  expect strung("rcg", :mirror(:on_a_bead), 41.0, plenty()) == "rcgcr"
  expect strung("rc", :mirror(:between_beads), 30.0, plenty()) == "rrccrr"
}

test "a growing pattern starts where the stroke does" {
  expect strung("rp", :grow(Growth { marks: 0b10, step: 1 }), 41.0, plenty()) == "rprpprpppr"
}

test "the fit allows for substitutes of another size" {
  expect strung("r", :repeat, 40.0, jar_of([(:r, 2), (:g, 9)])) == "rrggg"
}

test "a curve that bends more in one half is still filled to both ends" {
  // Only 15 of these fit if their middle is held at the middle of the curve.
  fit = string(Rule { motif: beads("g"), manner: :repeat }, lopsided(), plenty()).fit
  expect fit.centers.size == 17 and fit.before < 10.0 and fit.after < 10.0
}

test "a mirror turns at the middle of such a curve too, so only its more bent half is filled" {
  curve = lopsided()
  fit = string(Rule { motif: beads("g"), manner: :mirror(:on_a_bead) }, curve, plenty()).fit
  expect fit.centers[fit.centers.size / 2].distance(curve.at(curve.length / 2.0)) < 0.001

  // In the swings, one more bead would take about 12.5 mm of thread.
  expect fit.centers.size == 15 and fit.before < 12.5 and fit.after > 20.0
}

test "a thread too short for its first bead, or an empty jar, gives an empty strand" {
  expect strung("g", :repeat, 9.0, plenty()) == ""
  expect strung("g", :mirror(:on_a_bead), 9.0, plenty()) == ""
  expect strung("rc", :mirror(:on_a_bead), 90.0, Jar()) == ""
}

test "a strand is cut short only when the jar has nothing more to give it" {
  (rule, curve) = (Rule { motif: beads("r"), manner: :repeat }, straight(42.0))
  expect string(rule, curve, jar_of([(:r, 5)])).is_cut_short(rule, curve)
  expect not string(rule, curve, jar_of([(:r, 10)])).is_cut_short(rule, curve)
  expect not string(rule, curve, plenty()).is_cut_short(rule, curve)
}

type Few = List<Letter> where 1 <= it.size <= 4

test "with plenty of beads, a strand is a stretch of its pattern that fills the thread" (
  letters: Few,
  manner: Manner,
  length: u8,
) {
  if not manner.suits(letters.size) { return }
  rule = Rule { motif: letters.map(it => it.bead), manner }
  jar = jar_of(Letter.all.map(letter => (letter, 99)))
  strand = string(rule, straight(F64(length)), jar).batch.slots.map(slot => slot.used)
  expect spelled(rule.first(100)).contains(spelled(strand))

  // One more bead, or one more pair, would be at most this wide.
  next = if rule.kind() == :mirror { 20 } else { 10 }
  expect 0 <= length - strand.sum(bead => Int(bead.width)) < next
}
