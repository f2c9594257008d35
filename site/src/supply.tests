import ./helpers { CommonLetter, Letter, beads, jar_of, spelled }

fn used(batch: Batch?) -> Text {
  found = batch else return "too few"
  spelled(found.slots.map(slot => slot.used))
}

test "a color that runs short is replaced by the one most like it" {
  jar = jar_of([(:r, 2), (:c, 3), (:f, 9), (:s, 9), (:g, 9)])
  expect used(supply(jar, beads("rcrcrcrc"), singly)) == "rcrcfcfs"
}

test "when a substitute runs out too, the next most alike takes over" {
  jar = jar_of([(:r, 1), (:f, 2), (:p, 9)])
  expect used(supply(jar, beads("rrrrr"), singly)) == "rffpp"
}

test "a substitute doesn't take a bead that the pattern needs further on" {
  jar = jar_of([(:f, 2), (:g, 2)])
  expect used(supply(jar, beads("rrff"), singly)) == "ggff"
}

test "a substitute that keeps the pattern visible beats one that's a little more alike" {
  sky = Letter.s.bead
  var jar = jar_of([(:s, 9)])
  jar.set(Bead { color: :emerald, width: 6 }, 9)
  batch = supply(jar, [Letter.c.bead, sky], singly) else panic("the jar has enough")
  expect batch.slots.map(slot => slot.used.color.name) == ["emerald", "sky"]
}

test "a jar with too few beads supplies nothing" {
  expect used(supply(jar_of([(:r, 1), (:g, 1)]), beads("rrr"), singly)) == "too few"
}

test "on a mirrored strand, an odd bead stays in the jar and the ends are replaced together" {
  jar = jar_of([(:r, 3), (:c, 4), (:g, 1), (:f, 2)])
  batch = supply_mirrored(jar, Letter.g.bead, beads("crcr"))
  expect used(batch) == "fcrcgcrcf"
  expect batch?.left.amount(Letter.r.bead) == 1
}

test "the middle bead has first pick" {
  expect used(supply_mirrored(jar_of([(:r, 2), (:f, 2)]), Letter.r.bead, beads("r"))) == "frf"
}

test "a middle bead that has run out is replaced by a pair" {
  expect used(supply_mirrored(jar_of([(:c, 2), (:f, 2)]), Letter.r.bead, beads("c"))) == "cffc"
}

type Few = Int where 0 <= it <= 6

test "a strand is supplied whenever the jar has enough, with as few substitutes as can be" (
  amounts: List<(CommonLetter, Few)>,
  letters: List<CommonLetter>,
  is_mirrored: Bool,
) {
  jar = jar_of(amounts.map(((letter, amount)) => (letter, amount)))
  at_a_time = if is_mirrored { in_pairs } else { singly }
  batch = supply(jar, letters.map(it => it.bead), at_a_time)
  expect (batch is none) == (letters.size > Letter.all.sum(it => jar.amount(it.bead) / at_a_time))
  found = batch else return
  for letter in Letter.all {
    real = found.slots.count(slot => slot == Slot { wanted: letter.bead, used: letter.bead })
    expect real == min(letters.count(it => it == letter), jar.amount(letter.bead) / at_a_time)
  }
}
