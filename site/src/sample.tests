import ./plan { Plan }

test "the sample shows every kind of rule, and leaves beads to draw with" {
  plan = Plan(design())
  kinds = Set.of(plan.strands.map(planned => planned.strand.pattern.rule.kind()))
  expect kinds.size == 3
  expect plan.strands.all(planned => planned.substitutes() == 0 and not planned.is_cut_short())
  expect plan.left.beads().all(bead => plan.left.amount(bead) >= 5)
}
