import ./helpers { beads, spelled }

fn written(letters: Str) -> Text {
  steps = steps_for(beads(letters).map(bead => Slot { wanted: bead, used: bead }))
  steps
    .map(step => {
      runs = step.runs.map(run => "{run.count}{spelled([run.slot.used])}").join(" ")
      "{runs} x{step.times}"
    })
    .join(", ")
}

expect written("") == ""
expect written("rrr") == "3r x1"
expect written("rrcrrcrrcr") == "2r 1c x3, 1r x1"
expect written("grcrcrcg") == "1g x1, 1r 1c x3, 1g x1"
expect written("rcrccrcccrcccc") == "1r 1c 1r 2c x1, 1r 3c 1r 4c x1"

// The whole pattern is the round, and not the small repeat that it begins with.
expect written("rcrcgrcrcg") == "1r 1c 1r 1c 1g x2"
