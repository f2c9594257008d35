import test_tabs { css }
import ./design { Design }
import ./helpers { beads, draw_with, jar_of, level_stroke }
import ./inference
import ./jar { Jar }
import ./page_helpers { offers, open_with, pick }
import ./plan { Plan }
import ./rule { Step }

fn said(start: Str) -> Text {
  rule = inference.offers(beads(start))[0]
  "{rule.kind().label} {rule_text(rule)}"
}

expect said("rrr") == "Repeats one bead"
expect said("rcprc") == "Repeats every 3 beads"
expect said("rcpc") == "Mirrors around bead 3"
expect said("rccr") == "Mirrors after bead 2"
expect said("rcrccc") == "Grows by 2 cobalt each round"
expect said("rcrrcc") == "Grows by 1 ruby and 1 cobalt each round"

// The marks are read from the right, so the lowest bit is the motif's first bead.
fn growing(motif: Str, marks: u8, step: Step = 1) -> Text {
  rule_text(Rule { motif: beads(motif), manner: :grow(Growth { marks, step }) })
}

expect growing("rl", 0b11, step: 2) == "by 2 ruby 4 mm and 2 ruby 8 mm each round"
expect growing("lrl", 0b111) == "by 2 ruby 8 mm and 1 ruby 4 mm each round"
expect growing("lpr", 0b111) == "by 1 ruby 8 mm and 1 pearl and 1 ruby 4 mm each round"
expect growing("lpr", 0b010) == "by 1 pearl each round"
expect growing("lpl", 0b101) == "by 2 ruby each round"
expect growing("rpppppppl", 0b1) == "by 1 ruby 4 mm each round"

test "the first offer says which size grows, just where the motif has a color in two"
    with test_tabs {
  (start, words) = each(
    ("lrlrr", "Grows by 1 ruby 4 mm each round"),
    ("lrllrlllr", "Grows by 1 ruby 8 mm each round"),
    ("lrllrrlll", "Grows by 1 ruby 8 mm and 1 ruby 4 mm each round"),
    ("prprr", "Grows by 1 ruby each round"),
  )
  tab = open_with([(:l, 20), (:r, 20), (:p, 20)])
  pick(tab, start)
  expect offers(tab)[0] == words and not tab.overflows_horizontally(css(".offer"))
}

test "each kind of substitute is counted apart" {
  var design = Design { jar: jar_of([(:r, 1), (:c, 1), (:f, 3), (:s, 2), (:p, 1)]) }
  draw_with(edit design, "rc", level_stroke(100))
  expect warnings_text(Plan(design).strands[0])
    == "Substitutes: 3 × Fuchsia 4 mm for Ruby 4 mm, 2 × Sky 6 mm for Cobalt 6 mm, "
      + "1 × Pearl 4 mm for Cobalt 6 mm. The jar ran out before the thread was full."
}

test "a strand of small beads says that the jar ran out, though little thread is bare" {
  seed_bead = Bead { color: :ruby, width: 2 }
  var design = Design { jar: Jar() }
  design.jar.set(seed_bead, 5)
  design.place(seed_bead)
  design.draw(level_stroke(21))
  expect warnings_text(Plan(design).strands[0]) == "The jar ran out before the thread was full."

  design.choose(inference.offers([seed_bead])[1])
  design.jar.set(seed_bead, 0)
  expect warnings_text(Plan(design).strands[0])
    == "The jar ran out of pairs before the thread was full."
}
