// The design that's being worked on, and every way of changing it.
import widgets/toasts
import ./bead { Bead }
import ./design { Design }
import ./inference
import ./plan { Plan }
import ./rule { Rule, longest_run }
import ./sample

pub var design = sample.design()
pub live plan = Plan(@design)

pub live offers: List<Rule> = if @design.pattern is some(it) {
  inference.offers(it.start)
} else {
  []
}

fn change(make_change: fn(edit Design)) { make_change(edit @design) }

pub fn place(bead: Bead) {
  if @plan.left.amount(bead) == 0 {
    toasts.show("There's no {bead.name()} left in the jar.")
  } else if @design.loose_beads().size == longest_run {
    toasts.show("A start has up to {longest_run} beads. Draw on from here, or take one back.")
  } else {
    change(it => it.place(bead))
  }
}

pub fn take_back() { change(it => it.take_back()) }

pub fn choose(rule: Rule) { change(it => it.choose(rule)) }
