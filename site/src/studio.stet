// The design that's being worked on, and every way of changing it.
import storage
import extra/sortable
import extra/undo
import widgets/toasts
import ./bead { Bead }
import ./board { Dot, Stroke }
import ./curve { Point }
import ./design { Design }
import ./inference
import ./jar { Amount, Jar }
import ./plan { Plan, Planned }
import ./rule { Rule, longest_run }
import ./sample
import ./shapes { Shape }
import ./stringing
import ./wording

pub var history = undo.History<Design>.new(max_steps: 200)

// Undoing past another tab's change would erase that tab's work.
live saved = storage.slot("design", sample.design(), on.outside_change: @history.clear())

pub live design = @saved.value
pub live is_unreadable = @saved.is_unreadable
pub live plan = Plan(@design)

pub live selected: Planned? = @design.selected().map(at => @plan.strands[at])

pub live offers: List<Rule> = if @design.pattern is some(it) {
  inference.offers(it.start)
} else {
  []
}

// A tab that was frozen hasn't heard what the others saved meanwhile, and mustn't save over that.
fn newest_design() -> Design {
  @saved.read_again()
  @design
}

// Saves a change, as one step that can be undone.
fn change(make_change: fn(edit Design)) {
  var next = newest_design()
  make_change(edit next)
  if next == @design { return }
  @history.record(@design)
  @saved.set(next)
}

// Saves a change that isn't a step of its own.
fn adjust(make_change: fn(edit Design)) {
  var next = newest_design()
  make_change(edit next)
  @saved.set(next)
}

pub fn step_back() { adjust(it => @history.undo(edit it)) }

pub fn step_forward() { adjust(it => @history.redo(edit it)) }

pub fn place(bead: Bead) {
  if @plan.left.amount(bead) == 0 {
    toasts.show("There's no {bead.name()} left in the jar.")
  } else if @design.loose_beads().size == longest_run {
    toasts.show("A start has up to {longest_run} beads. Draw on from here, or take one back.")
  } else {
    change(it => it.place(bead))
  }
}

pub fn take_back() { change(it => it.take_back()) }

pub fn restart_pattern() { change(it => it.restart_pattern()) }

pub fn choose(rule: Rule) { change(it => it.choose(rule)) }

pub fn draw(stroke: Stroke) {
  pattern = @design.pattern else {
    toasts.show("Pick a few beads from the jar first, to start a pattern.")
    return
  }

  if stringing.string(pattern.rule, board.curve_of(stroke), @plan.spare).batch.slots.size > 0 {
    change(it => it.draw(stroke))
  } else if stringing.has_run_out(@plan.spare, pattern.rule) {
    toasts.show(
      "The jar has run out{wording.pairs_text(pattern.rule)}. Add some beads, or unstring a strand."
    )
  } else {
    toasts.show("No beads would fit on that stroke.")
  }
}

pub fn draw_shape(shape: Shape) {
  draw(shape.stroke(@design.strands.map(strand => strand.stroke)))
}

// A tap moves any loose beads. Otherwise it selects the strand that's there, or none.
pub fn tap(point: Point) {
  if @design.focus is :loose(_) {
    change(it => it.focus = :loose(Dot.near(point)))
  } else if @plan.strand_at(point) is some(id) {
    select(id)
  } else {
    deselect()
  }
}

// Selecting puts any loose beads away, and only then is there something to undo.
pub fn select(id: Int) {
  if @design.focus is :loose(_) { change(it => it.select(id)) } else { adjust(it => it.select(id)) }
}

pub fn deselect() { adjust(it => it.deselect()) }

pub fn unstring_selected() {
  :strand(id) = @design.focus else return
  change(it => it.unstring(id))
}

pub fn clear_board() { change(it => it.clear()) }

pub fn set_amount(bead: Bead, amount: Amount) { change(it => it.set_amount(bead, amount)) }

pub fn unlist(bead: Bead) { change(it => it.unlist(bead)) }

pub fn empty_jar() { change(it => it.replace_jar(Jar())) }

pub fn shake_jar() {
  shaken = jar.shake(Random.below(1_000_000_000))
  change(it => it.replace_jar(shaken))
}

pub fn reorder(move: sortable.Move<Int>) {
  change(it => move.apply(edit it.strands, strand => strand.id))
}
