// Turns a strand into steps that a person can follow, such as "2 ruby, 1 gold, five times".
import ./supply { Slot }

pub data Run { slot: Slot, count: Size }
pub data Step { runs: List<Run>, times: Size }

// What a beader threads when she follows the step.
pub spec fn Step.beads(self) -> [Slot] { beads_in(@runs).repeat(@times) }

// The order leaves out "1 times", so a step that's to be done no times would be misread.
pub spec fn Step.has_no_zeros(self) -> Bool {
  @times > 0 and @runs.size > 0 and every run in @runs { run.count > 0 }
}

pub fn Step.bead_count(self) -> Int {
  claim result == @beads().size
  claim if @has_no_zeros() { result > 0 }

  @times * @runs.sum(run => run.count)
}

// No pattern has more runs than this before it comes around.
const longest_round = 32

// A step that isn't repeated has at most this many runs, so that it's easy to keep one's place.
const longest_line = 4

pub fn steps_for(slots: [Slot]) -> List<Step> {
  // Following the steps threads exactly the strand's beads, in order.
  claim beads_in(runs_in(result)) == slots
  claim result.flat_map(step => step.beads()) == slots
  claim every step in result { step.has_no_zeros() }

  runs = runs_of(slots)
  var steps = List<Step>(), done = 0
  while done < runs.size {
    invariant 0 <= done <= runs.size and runs_in(steps) == runs[..done]

    size = next_size(runs[done..])
    times = repeats(runs[done..], size)
    steps.push(Step { runs: runs[done..done + size].list(), times })
    done += size * times
  }

  proof step_by_step(steps)
  steps
}

spec fn runs_in(steps: [Step]) -> [Run] { steps.flat_map(step => step.runs.repeat(step.times)) }

spec fn beads_in(runs: [Run]) -> [Slot] { runs.flat_map(run => [run.slot].repeat(run.count)) }

proof fn step_by_step(steps: [Step]) {
  claim steps.flat_map(step => step.beads()) == beads_in(runs_in(steps))

  last = steps.last() else return
  step_by_step(steps[..steps.size - 1])
  round_by_round(last.runs, last.times)
}

proof fn round_by_round(runs: [Run], times: Size) {
  claim beads_in(runs.repeat(times)) == beads_in(runs).repeat(times)

  if times > 0 { round_by_round(runs, times - 1) }
}

fn runs_of(slots: [Slot]) -> List<Run> {
  claim beads_in(result) == slots
  claim every run in result { run.count > 0 }

  var runs = List<Run>(), done = 0
  while done < slots.size {
    count = repeats(slots[done..], 1)
    runs.push(Run { slot: slots[done], count })
    done += count
  }

  runs
}

// How many times in a row the first `size` items appear.
fn repeats<T: Equal + Copy>(items: [T], size: Size) -> Size {
  require 1 <= size <= items.size
  claim 1 <= result and size * result <= items.size
  claim items[..size * result] == items[..size].repeat(result)

  var times = 1
  while items[size * times..].starts_with(items[..size]) { times += 1 }

  times
}

// How many runs the next step has: a round that repeats, or else those before the next such round.
fn next_size(runs: [Run]) -> Size {
  require runs.size > 0
  claim 1 <= result <= runs.size

  if best_round(runs) is some(size) { return size }
  var size = 1
  while size < min(longest_line, runs.size) and best_round(runs[size..]) is none { size += 1 }
  size
}

// The size of the repeating round that covers the most runs from here, if any round repeats.
fn best_round(runs: [Run]) -> Size? {
  claim if result is some(size) { 1 <= size <= runs.size }

  var best: Size? = none, most = 0
  for size in 1..=min(longest_round, runs.size / 2) {
    covered = size * repeats(runs, size)
    if covered > max(size, most) { (best, most) = (size, covered) }
  }

  best
}
