// The field that says how many to make of the selected strand.
import browser
import ./commands
import ./design { Copies }
import ./field_note { FieldNote }
import ./how_many_entry { Entry, reason }

// The field is read as text, since one that's read as a number wouldn't say why it's refused.
fn read_copies(typed: Str) -> Copies? { Copies.of(try typed.trim().to_int()) }

pub view HowMany(id: Int, strand_name: Str, copies: Copies) {
  var typed = "{copies}"
  var is_refused = false

  // Undo, or another tab, can change the number too.
  task follow_strand {
    restart on copies

    (@typed, @is_refused) = ("{copies}", false)
  }

  fn enter() {
    wanted = read_copies(@typed)
    (@typed, @is_refused) = ("{wanted else copies}", wanted is none)

    // The reason beside the field is only enough while she's still in it.
    if wanted is none and document.active_element?.id == "copies" { return }
    how_many_entry.submit(Entry { id, strand_name, copies: wanted })
  }

  <div class="copies">
    <label for="copies">"How many"</label>
    <input
      id="copies"
      inputmode="numeric"
      autocomplete="off"
      aria-describedby="copies-note"
      value={edit @typed}
      on.input={@is_refused = false}
      on.change={enter()}
      on.keydown={if @typed == "{copies}" { commands.press_for_history(event) }}
    />
    <FieldNote id="copies-note" is_refused={@is_refused} reason={reason}>
      "From 1 to 12, all alike."
    </FieldNote>
  </div>
}
