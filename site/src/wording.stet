// Says what a rule or a row of beads is, in a beader's words.
import ./bead { Bead }
import ./rule { Growth, Rule }

pub fn beads_text(count: Int) -> Text { count.with_noun("bead", "beads") }

pub fn names_text(beads: [Bead]) -> Text { beads.map(bead => bead.name()).join(", ") }

// This follows the rule's label, as in "Repeats every 3 beads".
pub fn rule_text(rule: Rule) -> Text {
  size = rule.motif.size
  match rule.manner {
    :repeat => if size == 1 { "one bead" } else { "every {size} beads" }
    :mirror(:on_a_bead) => "around bead {size}"
    :mirror(:between_beads) => "after bead {size}"
    :grow(growth) => "by {gains_text(rule.motif, growth)} each round"
  }
}

fn gains_text(motif: [Bead], growth: Growth) -> Text {
  var gains = Map<Text, Int>()
  for place, bead in motif {
    if growth.gain(place) > 0 {
      gains.get_or_insert(bead.color.label.lower_ascii(), 0) += growth.gain(place)
    }
  }

  gains.map((color, gain) => "{gain} {color}").join(" and ")
}
