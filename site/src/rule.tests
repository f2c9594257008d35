import ./helpers { beads, spelled }

fn pattern(motif: Str, manner: Manner) -> Text {
  spelled(Rule { motif: beads(motif), manner }.first(14))
}

expect pattern("rcp", :repeat) == "rcprcprcprcprc"
expect pattern("rcp", :mirror(:on_a_bead)) == "rcpcrcpcrcpcrc"
expect pattern("rcp", :mirror(:between_beads)) == "rcppcrrcppcrrc"
expect pattern("r", :mirror(:on_a_bead)) == "rrrrrrrrrrrrrr"
expect pattern("rc", :grow(Growth { marks: 0b10, step: 1 })) == "rcrccrcccrcccc"
expect pattern("rc", :grow(Growth { marks: 0b11, step: 1 })) == "rcrrccrrrcccrr"
expect pattern("rcp", :grow(Growth { marks: 0b001, step: 2 })) == "rcprrrcprrrrrc"

test "a rule's length counts its motif and the beads that it adds" {
  motif = beads("rcp")
  expect Rule { motif, manner: :repeat }.length() == 3
  expect Rule { motif, manner: :mirror(:between_beads) }.length() == 3
  expect Rule { motif, manner: :grow(Growth { marks: 0b101, step: 2 }) }.length() == 7
}
