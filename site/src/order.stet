// The threading order of a whole picture, in words.
import fields
import ./bead { Bead }
import ./plan { Plan, Planned, on_strands }
import ./threading { Run, Step }
import ./wording

// Centimeters of thread to leave at each end, for a knot or a clasp.
const tail = 10

// A step, with the numbers of the first and last beads that it threads.
pub data Line { step: Step, first: Int, last: Int }

pub fn lines_for(planned: Planned) -> List<Line> {
  // Each line threads just the beads that it's numbered for.
  claim every line in result {
    line.step.has_no_zeros()
      and 1 <= line.first <= line.last <= planned.slots().size
      and line.step.beads() == planned.slots()[line.first - 1..line.last]
  }

  // The numbers run from the strand's first bead to its last, with none skipped or repeated.
  claim every i, line in result {
    line.first == (if i == 0 { 0 } else { result[i - 1].last }) + 1
  }

  claim (result.last()?.last else 0) == planned.slots().size

  var lines = List<Line>(), threaded = 0
  steps = threading.steps_for(planned.slots())
  for at, step in steps {
    invariant threaded == (lines.last()?.last else 0)
    invariant 0 <= threaded <= planned.slots().size
      and steps[at..].flat_map(it => it.beads()) == planned.slots()[threaded..]

    lines.push(Line { step, first: threaded + 1, last: threaded + step.bead_count() })
    threaded += step.bead_count()
  }

  lines
}

pub fn Line.span_text(self) -> Text {
  if @first == @last { "{@first}" } else { "{@first}–{@last}" }
}

pub fn run_text(run: Run) -> Text {
  instead = if run.slot.is_substitute() { " (for {run.slot.wanted.name()})" } else { "" }
  "{run.count} × {run.slot.used.name()}{instead}"
}

pub fn summary_text(planned: Planned) -> Text {
  thread = (planned.curve.length / 10.0).round_to(1).ceil().to_int_clamped() + 2 * tail
  "{planned.rule().kind().label}, with {wording.size_text(planned)}. Cut {thread} cm of thread."
}

// How many of a bead the strands take, and how many that leaves in the jar.
pub data Need { kind: Bead, name: Text, needed: Int, spare: Int }

pub Need is fields.Fields

pub fn needs(plan: Plan) -> List<Need> {
  // Every bead that's on a strand is listed just once, with its true count, and no other is.
  claim every bead: Bead {
    (on_strands(plan.strands, bead) > 0) == any need in result { need.kind == bead }
  }

  claim every i in 0..result.size {
    every j in 0..i { result[j].kind != result[i].kind }
  }

  claim every need in result {
    need.needed == on_strands(plan.strands, need.kind)
      and need.spare == plan.spare.amount(need.kind)
      and need.name == need.kind.name()
  }

  counts = count_beads(plan.strands)
  counts.keys().sorted_by(kind => kind.rank()).map(kind => Need {
    kind,
    name: kind.name(),
    needed: counts.get(kind) else 0,
    spare: plan.spare.amount(kind),
  })
}

fn count_beads(strands: [Planned]) -> Map<Bead, Int> {
  claim every bead: Bead { (result.get(bead) else 0) == on_strands(strands, bead) }
  claim every _, count in result { count > 0 }

  var counts = Map<Bead, Int>()
  for planned in strands {
    for slot in planned.slots() { counts.get_or_insert(slot.used, 0) += 1 }
  }

  counts
}

pub fn as_text(plan: Plan) -> Text {
  var text = "From the Bead Jar: threading order\n\nBeads to set out\n"
  for need in needs(plan) { text.add("  {need.needed} × {need.name}\n") }
  for i, planned in plan.strands {
    text.add("\nStrand {i + 1}\n{summary_text(planned)}\n")
    shortages = wording.shortages_text(planned)
    if not shortages.is_empty() { text.add("{shortages}\n") }
    for line in lines_for(planned) {
      runs = line.step.runs.map(run_text).join(", ")
      times = if line.step.times > 1 { "{line.step.times} times: " } else { "" }
      text.add("  {line.span_text()}: {times}{runs}\n")
    }
  }

  text
}
