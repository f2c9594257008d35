import ./helpers { beads, scarce_jar_and_rule, spelled }
import ./inference
import ./jar { singly }
import ./piece_helpers { measurements_from, stock }
import ./supply

// The piece's beads, its finished length, and whether the jar ran out.
fn made(rule: Rule, length: Length, clasp: Clasp, jar: Jar) -> (Text, Int, Bool) {
  asked = Measurements { length, clasp }
  sized = nearest_size(rule, asked, jar)
  (
    spelled(sized.batch.beads()),
    asked.finished_length(sized.batch),
    sized.is_cut_short(rule, asked, jar),
  )
}

fn first_offer(start: Str) -> Rule { inference.offers(beads(start))[0] }

test "with a clasp, a repeat takes any number of beads" {
  rule = first_offer("rwwyr")
  expect made(rule, 450, 12, stock([])) == ("rwwy".repeat(18) + "r", 448, false)
  expect made(rule, 550, 12, stock([])) == ("y" + "rwwy".repeat(22) + "r", 552, false)
}

test "with no clasp, a repeat takes whole repeats, and the longer of two that tie" {
  rule = first_offer("rwwyr")
  expect made(rule, 180, 0, stock([])) == ("rwwy".repeat(8), 192, false)
  expect made(rule, 179, 0, stock([])) == ("rwwy".repeat(7), 168, false)
}

test "substitutes count toward the length" {
  expect made(first_offer("rwwyr"), 180, 12, stock([(:y, 3), (:b, 100)]))
    == ("yrww".repeat(3) + "brww".repeat(3) + "brw", 182, false)
}

test "a mirror takes any pairs with a clasp, and whole rounds with none" {
  expect made(first_offer("rwyw"), 180, 12, stock([])) == ("rwyw".repeat(7) + "r", 184, false)
  expect made(first_offer("rwyw"), 170, 0, stock([])) == ("wywr".repeat(7), 168, false)
  expect made(first_offer("rwwr"), 105, 0, stock([])) == ("rwwr".repeat(5), 100, false)
  expect made(first_offer("rwwr"), 115, 0, stock([])) == ("wrrw".repeat(6), 120, false)
}

test "the bead at the knot has the next pick after the middle, or else a pair takes its place" {
  (rule, side) = (first_offer("rwyw"), "wrwa".repeat(3) + "wrw")
  expect made(rule, 190, 0, stock([(:y, 2), (:a, 100)])) == ("{side}y{side}y", 192, false)
  expect made(rule, 190, 0, stock([(:y, 1), (:a, 100)])) == ("a{side}y{side}a", 200, false)
  expect made(rule, 205, 0, stock([(:y, 0), (:a, 100)])) == ("a{side}aa{side}a", 208, false)
}

test "a growing pattern takes any number of beads, even with no clasp" {
  rounds = List.filled_by(7, i => "w" + "r".repeat(i + 1)).join("")
  expect made(first_offer("wrwrr"), 180, 0, stock([])) == (rounds + "wrrrrr", 180, false)
}

test "no piece is over 58 cm, though a longer size is nearer" {
  rule = Rule { motif: beads("y".repeat(14) + "w"), manner: :repeat }
  expect made(rule, 550, 0, stock([])).1 == 472
  expect made(Rule { ..rule, motif: beads("y".repeat(14) + "r") }, 550, 0, stock([])).1 == 580

  // The jar has the next size, so it hasn't run out.
  expect not made(rule, 550, 0, stock([])).2
}

test "the jar ran out just when the piece is short and there's no next size" {
  jar = stock([(:r, 0), (:w, 28), (:y, 0)])
  expect made(first_offer("w"), 180, 12, jar) == ("w".repeat(28), 180, false)
  expect made(first_offer("w"), 181, 12, jar) == ("w".repeat(28), 180, true)
  expect made(first_offer("w"), 100, 40, Jar()) == ("", 40, true)
}

test "a mirror of one bead says that the jar ran out, though two of its sizes are alike" {
  rule = Rule { motif: beads("w"), manner: :mirror(:on_a_bead) }
  expect made(rule, 180, 0, stock([(:r, 0), (:w, 1), (:y, 2)])) == ("ywy", 22, true)
  expect made(rule, 186, 0, stock([])) == ("w".repeat(31), 186, false)
}

// A plain model of the README's rules for pieces. It goes by the number of beads that are wanted,
// and is kept apart from `batch_of_size`, so that one slip can't change both.
fn model_batch(rule: Rule, clasp: Int, count: Size, jar: Jar) -> Batch? {
  (size, half) = (rule.motif.size, count / 2)
  :mirror(turn) = rule.manner else {
    if rule.manner == :repeat and clasp == 0 {
      return supply.supply(jar, rule.first(count), singly)
    }

    return batch_for(rule, count, jar)
  }

  outward = rule.first(size + half)[size..].list()
  if turn == :between_beads { return supply.supply_mirrored(jar, none, outward) }
  middle = rule.motif[size - 1]
  if count % 2 == 1 { return supply.supply_mirrored(jar, middle, outward) }

  at_knot = outward[half - 1]
  if jar.amount(at_knot) < (if at_knot == middle { 2 } else { 1 }) {
    return supply.supply_mirrored(jar, middle, outward)
  }

  var rest = jar
  rest.set(at_knot, jar.amount(at_knot) - 1)
  open = try supply.supply_mirrored(rest, middle, outward[..half - 1])
  Batch { ..open, slots: open.slots + [Slot { wanted: at_knot, used: at_knot }] }
}

fn model_allows(rule: Rule, clasp: Int, count: Int) -> Bool {
  size = rule.motif.size
  match rule.manner {
    :grow(_) => true
    :repeat => clasp > 0 or count % size == 0
    :mirror(:between_beads) => count % (if clasp > 0 { 2 } else { 2 * size }) == 0
    :mirror(:on_a_bead) => if clasp > 0 {
      count % 2 == 1
    } else {
      size == 1 or count % (2 * size - 2) == 0
    }
  }
}

fn width_of(batch: Batch) -> Int { batch.beads().sum(bead => Int(bead.width)) }

test "a piece is the nearest of every size, as a plain search finds it" (seed: Int, other: Int) {
  set_time_limit(120s)
  (jar, rule) = scarce_jar_and_rule(seed)
  compare_with_model(rule, measurements_from(other), jar)
}

// Few generated jars have two sizes of one length, and these do.
test "of two sizes that are just as long, a piece takes the one with fewer beads" {
  (jar, rule) = scarce_jar_and_rule(each(324, 380, 608, 1754))
  lengths =
    List.filled_by(40, i => model_batch(rule, 40, i + 1, jar)).filter_map(it => it.map(width_of))
  tied = lengths.filter(length => length >= 60 and lengths.count(it => it == length) > 1)
  expect not tied.is_empty()
  for length in tied {
    compare_with_model(rule, Measurements { length: length + 40, clasp: 40 }, jar)
  }
}

fn compare_with_model(rule: Rule, asked: Measurements, jar: Jar) {
  var supplied = List<Batch>()
  for count in 1..=min(330, jar.total()) {
    if model_allows(rule, asked.clasp, count)
        and model_batch(rule, asked.clasp, count, jar) is some(batch) {
      supplied.push(batch)
    }
  }

  room = asked.length - asked.clasp
  expected = supplied
      .filter(it => asked.clasp + width_of(it) <= 580)
      .min_by(it => ((width_of(it) - room).abs(), -width_of(it), it.slots.size))
    else Batch { slots: [], left: jar }
  sized = nearest_size(rule, asked, jar)
  expect sized.batch == expected
  expect sized.is_cut_short(rule, asked, jar)
    == (width_of(expected) < room and supplied.all(it => it.slots.size <= expected.slots.size))
}

test "with no clasp, two turns of a repeat or a mirror are one stretch of its pattern" (
  seed: Int,
  other: Int,
) {
  (jar, rule) = scarce_jar_and_rule(seed)
  if rule.kind() == :grow { return }
  slots = nearest_size(rule, Measurements { ..measurements_from(other), clasp: 0 }, jar).batch.slots
  var wanted = slots.map(slot => slot.wanted)
  if rule.kind() == :mirror {
    var paired = copy slots
    if rule.manner == :mirror(:on_a_bead) and rule.motif.size > 1 and not slots.is_empty() {
      // A pair counts as the one bead whose place it takes, at the foot or at the knot.
      has_middle = jar.amount(rule.motif[rule.motif.size - 1]) > 0
      if has_middle == (slots.size % 2 == 0) {
        expect not (paired.pop() else panic("there are beads")).is_substitute()
      } else {
        expect slots[0].is_substitute() and wanted.remove(0) == slots[slots.size - 1].wanted
      }

      if not has_middle { _ = wanted.remove((wanted.size - 2) / 2) }
    }

    expect rule.motif.size == 1 or paired == paired.reversed()
  }

  twice = wanted + wanted
  pattern = rule.first(twice.size + 32)
  expect List.filled_by(32, from => pattern[from..from + twice.size] == twice).has(true)
}
