// The threading order of a whole picture, in words.
import fields
import ./bead { Bead }
import ./design { Design }
import ./plan { Plan, Planned, on_strands }
import ./sizing { Measurements }
import ./supply { Slot }
import ./threading { Run, Step }
import ./wording

const heading = "From the Bead Jar: threading order\n\nBeads to set out\n"

// A step, with the numbers of the first and last beads that it threads.
pub data Line { step: Step, first: Int, last: Int }

pub fn lines_for(planned: Planned) -> List<Line> {
  // Each line threads just the beads that it's numbered for.
  claim every line in result {
    line.step.has_no_zeros()
      and 1 <= line.first <= line.last <= planned.slots().size
      and line.step.beads() == planned.slots()[line.first - 1..line.last]
  }

  // The numbers run from the strand's first bead to its last, with none skipped or repeated.
  claim every i, line in result {
    line.first == (if i == 0 { 0 } else { result[i - 1].last }) + 1
  }

  claim (result.last()?.last else 0) == planned.slots().size

  claim result.flat_map(line => line.step.beads()) == planned.slots()

  var lines = List<Line>(), threaded = 0
  steps = threading.steps_for(planned.slots())
  for at, step in steps {
    invariant lines.flat_map(line => line.step.beads()) == steps[..at].flat_map(it => it.beads())
    invariant threaded == (lines.last()?.last else 0)
    invariant 0 <= threaded <= planned.slots().size
      and steps[at..].flat_map(it => it.beads()) == planned.slots()[threaded..]

    lines.push(Line { step, first: threaded + 1, last: threaded + step.bead_count() })
    threaded += step.bead_count()
  }

  lines
}

// A piece's finished length is just what its threading order and its clasp add up to.
pub proof fn adds_up(planned: Planned, asked: Measurements) {
  claim asked.finished_length(planned.batch())
    == asked.clasp
      + lines_for(planned).flat_map(line => line.step.beads()).sum(slot => Int(slot.used.width))
}

pub fn Line.span_text(self) -> Text {
  if @first == @last { "{@first}" } else { "{@first}–{@last}" }
}

pub fn run_text(run: Run) -> Text {
  claim result.bytes == written_run(run)

  instead = if run.slot.is_substitute() { " (for {run.slot.wanted.name()})" } else { "" }
  "{run.count} × {run.slot.used.name()}{instead}"
}

pub fn summary_text(planned: Planned) -> Text {
  "{planned.rule().kind().label}, with {wording.lengths_text(planned)}{wording.copies_text(planned)}"
}

// How many of a bead all the copies of the strands take, and how many that leaves in the jar.
pub data Need { kind: Bead, name: Text, needed: Int, spare: Int }

pub Need is fields.Fields

pub fn needs(plan: Plan) -> List<Need> {
  // Every bead that's on a strand is listed just once, with its true count, and no other is.
  claim every bead: Bead {
    (on_strands(plan.strands, bead) > 0) == any need in result { need.kind == bead }
  }

  claim every i in 0..result.size {
    every j in 0..i { result[j].kind != result[i].kind }
  }

  claim every need in result {
    need.needed == on_strands(plan.strands, need.kind)
      and need.spare == plan.spare.amount(need.kind)
      and need.name == need.kind.name()
  }

  counts = count_beads(plan.strands)
  counts.keys().sorted_by(kind => kind.rank()).map(kind => Need {
    kind,
    name: kind.name(),
    needed: counts.get(kind) else 0,
    spare: plan.spare.amount(kind),
  })
}

// She's never asked to set out more of a bead than she has.
pub proof fn sets_out_only_what_she_has(design: Design) {
  claim if Plan.new(design) returns plan {
    every need in needs(plan) { need.needed <= design.jar.amount(need.kind) }
  }
}

fn count_beads(strands: [Planned]) -> Map<Bead, Int> {
  claim every bead: Bead { (result.get(bead) else 0) == on_strands(strands, bead) }
  claim every _, count in result { count > 0 }

  var counts = Map<Bead, Int>()
  for planned in strands {
    for slot in planned.slots() { counts.get_or_insert(slot.used, 0) += planned.strand.copies }
  }

  counts
}

pub fn as_text(plan: Plan) -> Text {
  // The file has every bead to set out, and then every strand under its own number.
  claim result.bytes
    == heading.bytes
      + needs(plan).flat_map(need => "  {need.needed} × {need.name}\n".bytes)
      + range_list(0, plan.strands.size).flat_map(i => strand_text(i + 1, plan.strands[i]).bytes)

  var text: Text = heading
  for need in needs(plan) { text.add("  {need.needed} × {need.name}\n") }
  spec opening = text.bytes
  for i, planned in plan.strands {
    invariant text.bytes
      == opening + range_list(0, i).flat_map(at => strand_text(at + 1, plan.strands[at]).bytes)

    text.add(strand_text(i + 1, planned))
  }

  text
}

fn strand_text(number: Int, planned: Planned) -> Text {
  // Under the strand's number and its notes, it has each of its lines, in order.
  claim result.bytes
    == "\nStrand {number}\n{notes_text(planned)}".bytes + lines_for(planned).flat_map(written)

  var text = "\nStrand {number}\n{notes_text(planned)}"
  for line in lines_for(planned) { text.add(line_text(line)) }
  text
}

fn notes_text(planned: Planned) -> Text {
  warnings = wording.warnings_text(planned)
  "{summary_text(planned)}\n{warnings}{if warnings.is_empty() { "" } else { "\n" }}"
}

fn line_text(line: Line) -> Text {
  claim result.bytes == written(line)

  times = if line.step.times > 1 { "{line.step.times} times: " } else { "" }
  var text = "  {line.span_text()}: {times}"
  for i, run in line.step.runs {
    if i > 0 { text.add(", ") }
    text.add(run_text(run))
  }

  text + "\n"
}

// As in "  2–5: 2 times: 1 × Pearl 4 mm, 1 × Fuchsia 4 mm (for Ruby 4 mm)".
spec fn written(line: Line) -> [u8] {
  runs = line.step.runs
  "  {line.first}".bytes
    + (if line.last != line.first { "–{line.last}".bytes } else { [] })
    + ": ".bytes
    + (if line.step.times > 1 { "{line.step.times} times: ".bytes } else { [] })
    + range_list(0, runs.size)
      .flat_map(i => (if i > 0 { ", ".bytes } else { [] }) + written_run(runs[i]))
    + "\n".bytes
}

spec fn written_run(run: Run) -> [u8] {
  Slot { wanted, used } = run.slot
  "{run.count} × {used.color.label} {used.width} mm".bytes
    + (if used != wanted { " (for {wanted.color.label} {wanted.width} mm)".bytes } else { [] })
}
