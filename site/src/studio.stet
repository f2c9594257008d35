// The design that's being worked on, and every way of changing it.
import storage
import extra/sortable
import extra/undo
import widgets/dialog
import widgets/toasts
import ./bead { Bead }
import ./board { Dot, Stroke }
import ./curve { Point }
import ./design { Copies, Design }
import ./inference
import ./jar { Amount, Jar }
import ./plan { Plan, Planned }
import ./rule { Rule, longest_run }
import ./sample
import ./shapes { Shape }
import ./sizing { Measurements }
import ./stringing
import ./wording

pub var history = undo.History<Design>.new(max_steps: 200)

// Undoing past another tab's change would erase that tab's work.
live saved = storage.slot("design", sample.design(), on.outside_change: @history.clear())

pub live design = @saved.value
pub live is_unreadable = @saved.is_unreadable
pub live plan = Plan(@design)

pub live selected: Planned? = @design.selected().map(at => @plan.strands[at])

pub live offers: List<Rule> = if @design.pattern is some(it) {
  inference.offers(it.start)
} else {
  []
}

// A strand goes by its turn at the jar, and not by its id.
pub fn number_of(planned: Planned) -> Int {
  (@design.strands.find_where(strand => strand.id == planned.strand.id) else 0) + 1
}

pub fn strand_name(planned: Planned) -> Text { "Strand {number_of(planned)}" }

// A tab that was frozen hasn't heard what the others saved meanwhile, and mustn't save over that.
fn newest_design() -> Design {
  @saved.read_again()
  @design
}

// Saves a change, as one step that can be undone.
fn change(make_change: fn(edit Design)) {
  var next = newest_design()
  make_change(edit next)
  save_step(next)
}

fn save_step(take next: Design) {
  if next == @design { return }
  @plan.settle(edit next)
  @history.record(@design)
  @saved.set(next)
}

// Saves a change that isn't a step of its own.
fn adjust(make_change: fn(edit Design)) {
  var next = newest_design()
  make_change(edit next)
  @saved.set(next)
}

pub fn step_back() { adjust(it => @history.undo(edit it)) }

pub fn step_forward() { adjust(it => @history.redo(edit it)) }

pub fn place(bead: Bead) {
  if @plan.left.amount(bead) == 0 {
    toasts.show("There's no {bead.name()} left in the jar.")
  } else if @design.loose_beads().size == longest_run {
    toasts.show("A start has up to {longest_run} beads. Draw on from here, or take one back.")
  } else {
    change(it => it.place(bead))
  }
}

pub fn take_back() { change(it => it.take_back()) }

pub fn restart_pattern() { change(it => it.restart_pattern()) }

pub fn choose(rule: Rule) { change(it => it.choose(rule)) }

// If there's no pattern yet, this tells her so.
pub fn rule_to_continue() -> Rule? {
  if @design.pattern is none {
    toasts.show("Pick a few beads from the jar first, to start a pattern.")
  }

  @design.pattern?.rule
}

pub fn draw(stroke: Stroke) {
  rule = rule_to_continue() else return
  if stringing.string(rule, board.curve_of(stroke), @plan.spare).batch.slots.size > 0 {
    change(it => it.draw(stroke))
  } else if stringing.has_run_out(@plan.spare, rule) {
    toasts.show(
      "The jar has run out{wording.pairs_text(rule)}. Add some beads, or unstring a strand."
    )
  } else {
    toasts.show("No beads would fit on that stroke.")
  }
}

pub fn draw_shape(shape: Shape) {
  draw(shape.stroke(@plan.strands.map(planned => planned.stroke())))
}

pub fn make_piece(asked: Measurements) {
  change(it => {
    if rule_to_continue() is some(rule) { it.add_strand(:piece(@plan.next_piece(rule, asked))) }
  })
}

pub fn resize(id: Int, asked: Measurements) { change(it => it.resize(id, asked)) }

// Returns false if the newest saved design has no such strand.
pub fn set_copies(id: Int, copies: Copies) -> Bool {
  change(it => it.set_copies(id, copies))
  @design.strands.any(strand => strand.id == id)
}

// A tap moves any loose beads. Otherwise it selects the strand that's there, or none.
pub fn tap(point: Point) {
  if @design.focus is :loose(_) {
    change(it => it.focus = :loose(Dot.near(point)))
  } else if @plan.strand_at(point) is some(id) {
    select(id)
  } else {
    deselect()
  }
}

// Selecting puts any loose beads away, and only then is there something to undo.
pub fn select(id: Int) {
  if @design.focus is :loose(_) { change(it => it.select(id)) } else { adjust(it => it.select(id)) }
}

pub fn deselect() { adjust(it => it.deselect()) }

pub fn unstring_selected() {
  :strand(id) = @design.focus else return
  change(it => it.unstring(id))
}

pub fn clear_board() { change(it => it.clear()) }

pub fn set_amount(bead: Bead, amount: Amount) { change(it => it.set_amount(bead, amount)) }

// Does nothing if the jar has no room for them.
pub fn add_beads(bead: Bead, count: Amount) {
  change(it => {
    if Amount.of(it.jar.amount(bead) + count) is some(total) { it.set_amount(bead, total) }
  })
}

pub fn unlist(bead: Bead) { change(it => it.unlist(bead)) }

pub action empty_jar() {
  skip if running

  _ = await replace_jar(Jar(), "Empty the jar?", "Empty it")
}

// Returns false if she chose to keep her list.
pub fn shake_jar() -> Bool {
  shaken = jar.shake(Random.below(1_000_000_000))
  await replace_jar(shaken, "Replace your list with an assortment?", "Replace it")
}

// Another tab may save while the question is open, so the design is read again after each yes.
fn replace_jar(replacement: Jar, title: Str, accept: Str) -> Bool {
  var next = newest_design(), heading = "{title}"
  while next.has_own_list() {
    asked_about = copy next.jar
    if not await agrees_to_lose(asked_about, heading, accept) { return false }
    next = newest_design()
    if next.jar == asked_about { break }
    heading = "Another tab has changed your list. {title}"
  }

  next.replace_jar(replacement)
  save_step(next)
  true
}

fn agrees_to_lose(list: Jar, title: Str, accept: Str) -> Bool {
  claim if result { dialog.confirm returned true }

  await dialog.confirm(
    title,
    detail: "You'd lose the {list.beads().size.with_noun("kind", "kinds")} of bead in your list.",
    accept: accept,
    decline: "Keep my list",
    is_destructive: true,
  )
}

pub fn reorder(move: sortable.Move<Int>) {
  change(it => move.apply(edit it.strands, strand => strand.id))
}
