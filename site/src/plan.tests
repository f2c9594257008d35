import ./helpers { Letter, draw_with, jar_of, level_stroke, scarce_jar_and_rule, spelled }
import ./piece_helpers { make_with, scarce_copies, scarce_pieces, stock }
import ./shapes { Shape }

fn strands(plan: Plan) -> List<Text> {
  plan.strands.map(planned => spelled(planned.slots().map(slot => slot.used)))
}

test "earlier strands get first pick, and give their beads back when they're unstrung" {
  var design = Design { jar: jar_of([(:r, 7), (:f, 3)]) }
  draw_with(edit design, "r", level_stroke(21))
  design.draw(level_stroke(41))
  plan = Plan(design)
  expect strands(plan) == ["rrrrr", "rrfff"]
  expect plan.strands.map(it => (it.substitutes(), it.is_cut_short())) == [(0, false), (3, true)]
  design.unstring(1)
  expect strands(Plan(design)) == ["rrrrrrrfff"]
}

test "loose beads come out of the jar, after the strands have had theirs" {
  var design = Design { jar: jar_of([(:r, 6)]) }
  draw_with(edit design, "r", level_stroke(21))
  design.place(Letter.r.bead)
  design.place(Letter.r.bead)
  plan = Plan(design)
  expect plan.loose == [some(Letter.r.bead), none]
  expect (plan.spare.total(), plan.left.total()) == (1, 0)
}

test "a strand is said to be cut short just when more beads would make it longer" (
  seed: Int,
  length: u8,
) {
  var (plenty, rule) = scarce_jar_and_rule(seed)
  for bead in plenty.beads() { plenty.set(bead, 999) }
  var design = Design { jar: plenty }
  for bead in rule.motif { design.place(bead) }
  design.choose(rule)
  design.draw(level_stroke(length / 2))
  full = Plan(design).strands[0]
  expect not full.is_cut_short()

  // Each of these jars has just the beads for a strand of one reach.
  :drawn(strung) = full.beading else panic("it was drawn")
  for reach in 0..=strung.reach {
    batch = centering.batch_for(rule, reach, plenty) else panic("there are plenty")
    for bead in plenty.beads() { design.jar.set(bead, 999 - batch.left.amount(bead)) }
    planned = Plan(design).strands[0]
    expect planned.is_cut_short() == (planned.slots().size < full.slots().size)
  }

  design.jar = Jar()
  expect Plan(design).strands[0].is_cut_short() == (full.slots().size > 0)
}

test "pieces and drawn strands together use no more of a bead than the jar holds" (seed: Int) {
  design = scarce_pieces(seed)
  plan = Plan(design)
  used = plan.strands.flat_map(planned => planned.batch().beads())
  expect used.size + plan.spare.total() == design.jar.total()
  for bead in used {
    expect used.count(it => it == bead) <= design.jar.amount(bead)
  }
}

test "a piece is on the board, and closed unless the jar ran out" (seed: Int) {
  for planned in Plan(scarce_pieces(seed)).strands {
    :piece(Piece { asked, .. }) = planned.strand.form else continue
    (beads, fit) = (planned.batch().beads(), planned.fit())
    expect planned.curve.points.all(it => 6.9 < it.x < 233.1 and 6.9 < it.y < 153.1)
    for i in 1..beads.size {
      apart = beads[i - 1].radius() + beads[i].radius()
      expect fit.centers[i - 1].distance(fit.centers[i]).is_near(apart, 0.02)
    }

    is_closed = if asked.clasp > 0 or beads.size < 2 {
      fit.bare().is_near(F64(asked.clasp), 0.02)
    } else {
      apart = beads[0].radius() + beads[beads.size - 1].radius()
      fit.centers[0].distance(fit.centers[beads.size - 1]).is_near(apart, 0.02)
    }

    // Beads that only just ran out can fill the length that was asked for, by going round a bend.
    if planned.is_cut_short() {
      extra = planned.curve.length - F64(asked.length)
      expect extra > -0.01 and (extra < 0.01 or is_closed)
    } else {
      expect is_closed
    }
  }
}

test "each substitute on a mirrored piece faces its match across it" (seed: Int) {
  for planned in Plan(scarce_pieces(seed)).strands {
    if planned.strand.form is :drawn(_) or planned.rule().kind() != :mirror { continue }
    (centers, axis) = (planned.fit().centers, planned.curve.at(0.0).x)
    for i, slot in planned.slots() {
      if not slot.is_substitute() { continue }
      opposite = Point { x: 2.0 * axis - centers[i].x, y: centers[i].y }
      j = centers.find_where(it => it.distance(opposite) < 0.05) else panic("nothing faces it")
      expect j != i and planned.slots()[j] == slot
    }
  }
}

test "a new piece, a new shape and a new row of beads all keep clear of a piece" {
  var design = Design { jar: stock([]) }
  make_with(edit design, "rw", 180, 12)
  make_with(edit design, "rw", 250, 0)
  design.place(Letter.y.bead)
  (first, second) = (Plan(design).strands[0], Plan(design).strands[1])
  expect second.curve.points.all(it => first.curve.distance_from(it) > 10.0)
  heart = Shape.heart.stroke([first.stroke()])
  expect heart.all(dot => first.curve.distance_from(dot.point()) > 10.0)
  row = design.loose_row() else panic("a bead is loose")
  expect [first, second].all(it => it.curve.distance_from(row.to) > 20.0)
}

test "recording where the pieces lie moves none of their beads" (seed: Int) {
  var design = scarce_pieces(seed)
  before = Plan(design)
  before.settle(edit design)
  expect Plan(design).strands.map(it => it.fit()) == before.strands.map(it => it.fit())
}

test "copies that run short get the same substitutes, and what doesn't divide goes to the next" {
  var design = Design { jar: jar_of([(:r, 11), (:f, 7)]) }
  draw_with(edit design, "r", level_stroke(21))
  design.draw(level_stroke(13))
  design.set_copies(1, 3)
  plan = Plan(design)
  expect strands(plan) == ["rrrff", "rrf"] and plan.spare.total() == 0
  expect not plan.strands.any(it => it.is_cut_short())
}

test "copies that the jar can't fill are left equally short, or empty" {
  var design = Design { jar: jar_of([(:r, 11)]) }
  draw_with(edit design, "r", level_stroke(21))
  (copies, strand, spare) = each((2, "rrrrr", 1), (3, "rrr", 2), (11, "r", 0), (12, "", 11))
  design.set_copies(1, copies)
  plan = Plan(design)
  expect strands(plan) == [strand] and plan.spare.total() == spare
  expect plan.strands[0].is_cut_short() == (copies > 2)
}

test "each copy of a mirrored piece has its own middle, and its own pairs of substitutes" {
  (gold, beads, gold_left) = each(
    (11, "rwawrwawrwywrwywrwywrwawrwawr", 2),
    (8, "rwawrwawrwawrwywrwawrwawrwawr", 5),
    (2, "wawrwawrwawrwaawrwawrwawrwaw", 2),
  )
  var design = Design { jar: stock([(:y, gold), (:a, 100)]) }
  make_with(edit design, "rwyw", 180, 12)
  design.set_copies(1, 3)
  plan = Plan(design)
  expect spelled(plan.strands[0].batch().beads()) == beads
  expect plan.spare.amount(Letter.y.bead) == gold_left
}

// This deals the beads out a round at a time, and strings each copy as a design of its own.
test "every copy is what it would be if the jar were dealt out among them by hand" (seed: Int) {
  design = scarce_copies(seed)
  plan = Plan(design)
  var jar = design.jar
  for i, strand in design.strands {
    var pile = Jar()
    for bead in jar.beads() {
      while jar.take_out(bead, strand.copies) { pile.set(bead, pile.amount(bead) + 1) }
    }

    alone = Plan(Design { jar: pile, strands: [Strand { ..strand, copies: 1 }] })
    expect plan.strands[i].slots() == alone.strands[0].slots()
    expect plan.strands[i].fit() == alone.strands[0].fit()
    expect plan.strands[i].is_cut_short() == alone.strands[0].is_cut_short()
    for _ in 0..strand.copies {
      for bead in pile.beads() { jar.set(bead, jar.amount(bead) + alone.spare.amount(bead)) }
    }
  }

  expect plan.spare == jar
}
