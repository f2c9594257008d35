import ./design { Design }
import ./helpers { beads, draw_with, jar_of, level_stroke }
import ./inference
import ./jar { Jar }
import ./plan { Plan }

fn said(start: Str) -> Text {
  rule = inference.offers(beads(start))[0]
  "{rule.kind().label} {rule_text(rule)}"
}

expect said("rrr") == "Repeats one bead"
expect said("rcprc") == "Repeats every 3 beads"
expect said("rcpc") == "Mirrors around bead 3"
expect said("rccr") == "Mirrors after bead 2"
expect said("rcrccc") == "Grows by 2 cobalt each round"
expect said("rcrrcc") == "Grows by 1 ruby and 1 cobalt each round"

test "each kind of substitute is counted apart" {
  var design = Design { jar: jar_of([(:r, 1), (:c, 1), (:f, 3), (:s, 2), (:p, 1)]) }
  draw_with(edit design, "rc", level_stroke(100))
  expect shortages_text(Plan(design).strands[0])
    == "Substitutes: 3 × Fuchsia 4 mm for Ruby 4 mm, 2 × Sky 6 mm for Cobalt 6 mm, "
      + "1 × Pearl 4 mm for Cobalt 6 mm. The jar ran out before the thread was full."
}

test "a strand of small beads says that the jar ran out, though little thread is bare" {
  seed_bead = Bead { color: :ruby, width: 2 }
  var design = Design { jar: Jar() }
  design.jar.set(seed_bead, 5)
  design.place(seed_bead)
  design.draw(level_stroke(21))
  expect shortages_text(Plan(design).strands[0]) == "The jar ran out before the thread was full."

  design.choose(inference.offers([seed_bead])[1])
  design.jar.set(seed_bead, 0)
  expect shortages_text(Plan(design).strands[0])
    == "The jar ran out of pairs before the thread was full."
}
