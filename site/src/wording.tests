import ./helpers { beads }
import ./inference

fn said(start: Str) -> Text {
  rule = inference.offers(beads(start))[0]
  "{rule.kind().label} {rule_text(rule)}"
}

expect said("rrr") == "Repeats one bead"
expect said("rcprc") == "Repeats every 3 beads"
expect said("rcpc") == "Mirrors around bead 3"
expect said("rccr") == "Mirrors after bead 2"
expect said("rcrccc") == "Grows by 2 cobalt each round"
expect said("rcrrcc") == "Grows by 1 ruby and 1 cobalt each round"
