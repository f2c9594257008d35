// The threading order of a whole picture, in words.
import fields
import ./bead { Bead }
import ./plan { Plan, Planned }
import ./threading { Run, Step }
import ./wording

// Centimeters of thread to leave at each end, for a knot or a clasp.
const tail = 10

// A step, with the numbers of the first and last beads that it threads.
pub data Line { step: Step, first: Int, last: Int }

pub fn lines_for(planned: Planned) -> List<Line> {
  var lines = List<Line>(), threaded = 0
  for step in threading.steps_for(planned.slots()) {
    lines.push(Line { step, first: threaded + 1, last: threaded + step.bead_count() })
    threaded += step.bead_count()
  }

  lines
}

pub fn Line.span_text(self) -> Text {
  if @first == @last { "{@first}" } else { "{@first}–{@last}" }
}

pub fn run_text(run: Run) -> Text {
  instead = if run.slot.is_substitute() { " (for {run.slot.wanted.name()})" } else { "" }
  "{run.count} × {run.slot.used.name()}{instead}"
}

pub fn summary_text(planned: Planned) -> Text {
  thread = (planned.curve.length / 10.0).round_to(1).ceil().to_int_clamped() + 2 * tail
  "{planned.rule().kind().label}, with {wording.size_text(planned)}. Cut {thread} cm of thread."
}

// How many of a bead the strands take, and how many that leaves in the jar.
pub data Need { kind: Bead, name: Text, needed: Int, spare: Int }

pub Need is fields.Fields

pub fn needs(plan: Plan) -> List<Need> {
  all = plan.spare.beads().map(kind => Need {
    kind,
    name: kind.name(),
    needed: plan.strands.sum(planned => planned.slots().count(slot => slot.used == kind)),
    spare: plan.spare.amount(kind),
  })

  all.filter(need => need.needed > 0)
}

pub fn as_text(plan: Plan) -> Text {
  var text = "From the Bead Jar: threading order\n\nBeads to set out\n"
  for need in needs(plan) { text.add("  {need.needed} × {need.name}\n") }
  for i, planned in plan.strands {
    text.add("\nStrand {i + 1}\n{summary_text(planned)}\n")
    shortages = wording.shortages_text(planned)
    if not shortages.is_empty() { text.add("{shortages}\n") }
    for line in lines_for(planned) {
      runs = line.step.runs.map(run_text).join(", ")
      times = if line.step.times > 1 { "{line.step.times} times: " } else { "" }
      text.add("  {line.span_text()}: {times}{runs}\n")
    }
  }

  text
}
