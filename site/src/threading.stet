// Turns a strand into steps that a person can follow, such as "2 ruby, 1 gold, five times".
import ./supply { Slot }

pub data Run { slot: Slot, count: Size }
pub data Step { runs: List<Run>, times: Size }

pub fn Step.bead_count(self) -> Int { @times * @runs.sum(run => run.count) }

// No pattern has more runs than this before it comes around.
const longest_round = 32

// A step that isn't repeated has at most this many runs, so that it's easy to keep one's place.
const longest_line = 4

pub fn steps_for(slots: [Slot]) -> List<Step> {
  // Following the steps threads exactly the strand's beads, in order.
  claim beads_in(runs_in(result)) == slots

  runs = runs_of(slots)
  var steps = List<Step>(), done = 0
  while done < runs.size {
    invariant 0 <= done <= runs.size and runs_in(steps) == runs[..done]

    size = next_size(runs[done..])
    times = repeats(runs[done..], size)
    steps.push(Step { runs: runs[done..done + size].list(), times })
    done += size * times
  }

  steps
}

spec fn runs_in(steps: [Step]) -> [Run] { steps.flat_map(step => step.runs.repeat(step.times)) }

spec fn beads_in(runs: [Run]) -> [Slot] { runs.flat_map(run => [run.slot].repeat(run.count)) }

fn runs_of(slots: [Slot]) -> List<Run> {
  claim beads_in(result) == slots

  var runs = List<Run>(), done = 0
  while done < slots.size {
    count = repeats(slots[done..], 1)
    runs.push(Run { slot: slots[done], count })
    done += count
  }

  runs
}

// How many times in a row the first `size` items appear.
fn repeats<T: Equal + Copy>(items: [T], size: Size) -> Size {
  require 1 <= size <= items.size
  claim 1 <= result and size * result <= items.size
  claim items[..size * result] == items[..size].repeat(result)

  var times = 1
  while items[size * times..].starts_with(items[..size]) { times += 1 }

  times
}

// How many runs the next step has: a round that repeats, or else those before the next such round.
fn next_size(runs: [Run]) -> Size {
  require runs.size > 0
  claim 1 <= result <= runs.size

  if best_round(runs) is some(size) { return size }
  var size = 1
  while size < min(longest_line, runs.size) and best_round(runs[size..]) is none { size += 1 }
  size
}

// The size of the repeating round that covers the most runs from here, if any round repeats.
fn best_round(runs: [Run]) -> Size? {
  claim if result is some(size) { 1 <= size <= runs.size }

  var best: Size? = none, most = 0
  for size in 1..=min(longest_round, runs.size / 2) {
    covered = size * repeats(runs, size)
    if covered > max(size, most) { (best, most) = (size, covered) }
  }

  best
}
