// What's under the board: a line that says what just happened or what to do, and the strands.
import extra/sortable { Sortable }
import ./how_many_entry
import ./plan { Planned }
import ./studio
import ./swatch { Swatch }
import ./wording

pub view Status() {
  <p id="status" role="status">
    if studio.selected is some(planned) {
      <strong>
        "{studio.strand_name(planned)}: "
        match planned.beading {
          :drawn(_) => "{wording.size_text(planned)}."
          :piece(made) => "{wording.piece_lengths_text(made)}"
        }
        {wording.copies_text(planned)}
      </strong>
      <span class="warning">" {wording.warnings_text(planned)}"</span>
    } else if studio.design.focus is :loose(_) {
      "Drag from the ring to carry on from your beads, or from anywhere else. A tap moves them."
    } else if studio.design.pattern is not none {
      "Draw again with this pattern, pick beads to start another, or tap a strand to change it."
    } else {
      "Pick beads from the jar to start a pattern."
    }
  </p>
}

pub view StrandList() {
  if not studio.plan.strands.is_empty() {
    <Sortable
      class="strand-chips"
      items={studio.plan.strands}
      id={planned => planned.strand.id}
      name={planned => studio.strand_name(planned)}
      label="Strands"
      flow={:across}
      on.move={
        // A drag moves the strand without a click.
        how_many_entry.apply_typed_number()
        studio.reorder(value)
      }
    >
      view row(planned) { <Chip planned={planned}/> }
    </Sortable>
    if studio.plan.strands.size > 1 {
      <small class="muted">
        "Earlier strands get first pick of the jar. Drag one to change its turn."
      </small>
    }
  }
}

view Chip(planned: Planned) {
  live is_selected = studio.design.focus == :strand(planned.strand.id)

  <button
    class="plain strand"
    aria-label={studio.strand_name(planned)}
    aria-description={
      if planned.strand.copies > 1 { wording.copies_text(planned).trim() } else { none }
    }
    aria-pressed={@is_selected}
    on.click={if @is_selected { studio.deselect() } else { studio.select(planned.strand.id) }}
  >
    "{studio.number_of(planned)}"
    <span class="sample">
      for i, slot in planned.slots().first_items(4) key i { <Swatch bead={slot.used}/> }
    </span>
    if planned.strand.copies > 1 { <span>"× {planned.strand.copies}"</span> }
    if planned.substitutes() > 0 or planned.is_cut_short() {
      <span class="short" data-tip="The jar ran short">"!"</span>
    }
  </button>
}
