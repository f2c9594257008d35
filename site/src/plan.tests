import ./helpers { Letter, draw_with, jar_of, level_stroke, scarce_jar_and_rule, spelled }

fn strands(plan: Plan) -> List<Text> {
  plan.strands.map(planned => spelled(planned.slots().map(slot => slot.used)))
}

test "earlier strands get first pick, and give their beads back when they're unstrung" {
  var design = Design { jar: jar_of([(:r, 7), (:f, 3)]) }
  draw_with(edit design, "r", level_stroke(21))
  design.draw(level_stroke(41))
  plan = Plan(design)
  expect strands(plan) == ["rrrrr", "rrfff"]
  expect plan.strands.map(it => (it.substitutes(), it.is_cut_short())) == [(0, false), (3, true)]
  design.unstring(1)
  expect strands(Plan(design)) == ["rrrrrrrfff"]
}

test "loose beads come out of the jar, after the strands have had theirs" {
  var design = Design { jar: jar_of([(:r, 6)]) }
  draw_with(edit design, "r", level_stroke(21))
  design.place(Letter.r.bead)
  design.place(Letter.r.bead)
  plan = Plan(design)
  expect plan.loose == [some(Letter.r.bead), none]
  expect (plan.spare.total(), plan.left.total()) == (1, 0)
}

test "a strand is said to be cut short just when more beads would make it longer" (
  seed: Int,
  length: u8,
) {
  var (plenty, rule) = scarce_jar_and_rule(seed)
  for bead in plenty.beads() { plenty.set(bead, 999) }
  var design = Design { jar: plenty }
  for bead in rule.motif { design.place(bead) }
  design.choose(rule)
  design.draw(level_stroke(length / 2))
  full = Plan(design).strands[0]
  expect not full.is_cut_short()

  // Each of these jars has just the beads for a strand of one reach.
  for reach in 0..=full.strung.reach {
    batch = centering.batch_for(rule, reach, plenty) else panic("there are plenty")
    for bead in plenty.beads() { design.jar.set(bead, 999 - batch.left.amount(bead)) }
    planned = Plan(design).strands[0]
    expect planned.is_cut_short() == (planned.slots().size < full.slots().size)
  }

  design.jar = Jar()
  expect Plan(design).strands[0].is_cut_short() == (full.slots().size > 0)
}
