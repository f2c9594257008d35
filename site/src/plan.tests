import ./helpers { Letter, draw_with, jar_of, level_stroke, spelled }

fn strands(plan: Plan) -> List<Text> {
  plan.strands.map(planned => spelled(planned.slots().map(slot => slot.used)))
}

test "earlier strands get first pick, and give their beads back when they're unstrung" {
  var design = Design { jar: jar_of([(:r, 7), (:f, 3)]) }
  draw_with(edit design, "r", level_stroke(21))
  design.draw(level_stroke(41))
  plan = Plan(design)
  expect strands(plan) == ["rrrrr", "rrfff"]
  expect plan.strands.map(it => (it.substitutes(), it.is_cut_short())) == [(0, false), (3, true)]
  design.unstring(1)
  expect strands(Plan(design)) == ["rrrrrrrfff"]
}

test "loose beads come out of the jar, after the strands have had theirs" {
  var design = Design { jar: jar_of([(:r, 6)]) }
  draw_with(edit design, "r", level_stroke(21))
  design.place(Letter.r.bead)
  design.place(Letter.r.bead)
  plan = Plan(design)
  expect plan.loose == [some(Letter.r.bead), none]
  expect (plan.spare.total(), plan.left.total()) == (1, 0)
}
