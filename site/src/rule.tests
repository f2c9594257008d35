import ./helpers { CommonLetter, beads, spelled }

fn pattern(motif: Str, manner: Manner) -> Text {
  spelled(Rule { motif: beads(motif), manner }.first(14))
}

expect pattern("rcp", :repeat) == "rcprcprcprcprc"
expect pattern("rcp", :mirror(:on_a_bead)) == "rcpcrcpcrcpcrc"
expect pattern("rcp", :mirror(:between_beads)) == "rcppcrrcppcrrc"
expect pattern("r", :mirror(:on_a_bead)) == "rrrrrrrrrrrrrr"
expect pattern("rc", :grow(Growth { marks: 0b10, step: 1 })) == "rcrccrcccrcccc"
expect pattern("rc", :grow(Growth { marks: 0b11, step: 1 })) == "rcrrccrrrcccrr"
expect pattern("rcp", :grow(Growth { marks: 0b001, step: 2 })) == "rcprrrcprrrrrc"

test "a rule's length counts its motif and the beads that it adds" {
  motif = beads("rcp")
  expect Rule { motif, manner: :repeat }.length() == 3
  expect Rule { motif, manner: :mirror(:between_beads) }.length() == 3
  expect Rule { motif, manner: :grow(Growth { marks: 0b101, step: 2 }) }.length() == 7
}

type Few = List<CommonLetter> where 1 <= it.size <= 16

// Writes out one round of a pattern, as a beader would.
fn round_of(rule: Rule, round: Int) -> List<Bead> {
  var written = List<Bead>()
  for place, bead in rule.motif {
    written.push(bead)
    if rule.manner is :grow(growth) and Int(growth.marks) / 2.pow(place) % 2 == 1 {
      written.extend([bead].repeat(round * growth.step))
    }
  }

  if rule.manner is :mirror(turn) {
    for place, bead in reverse rule.motif {
      if turn == :between_beads or 0 < place < rule.motif.size - 1 { written.push(bead) }
    }
  }

  written
}

test "a rule's pattern is what a beader would write out" (letters: Few, manner: Manner) {
  if not manner.suits(letters.size) { return }
  rule = Rule { motif: letters.map(it => it.bead), manner }
  var written = List<Bead>()
  for round in 0..12 { written.extend(round_of(rule, round)) }
  expect rule.first(written.size) == written
}

test "a growing rule is as long as its second round" (letters: Few, growth: Growth) {
  if not Manner.grow(growth).suits(letters.size) { return }
  rule = Rule { motif: letters.map(it => it.bead), manner: :grow(growth) }
  expect rule.length() == round_of(rule, 1).size
}
