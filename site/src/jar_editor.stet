// The dialog in which a beader lists what's in her jar.
import fields
import icons { Icon }
import extra/data_table
import widgets/dialog
import ./bead { Bead, Color, Width, narrowest, widest }
import ./jar { Amount, max_amount }
import ./studio
import ./swatch { NamedSwatch, Swatch }

type Handful = Int where 1 <= it <= max_amount, "Enter a number from 1 to 9999."

pub view JarEditor(on.close) {
  // An amount that's being typed is only taken once its field has lost the focus.
  action close() {
    skip if running

    Window.focus("editor-done")
    await next_draw()
    await on.close()
  }

  <dialog.Dialog class="jar-editor" aria-labelledby="editor-title" on.close={close()}>
    <h2 id="editor-title">"What's in your jar?"</h2>
    <div class="halves">
      <AddBeads/>
      <Contents/>
    </div>
    <footer>
      <button
        class="ghost"
        disabled={studio.design.jar.beads().is_empty()}
        on.click={studio.empty_jar()}
      >
        "Empty the jar"
      </button>
      <button id="editor-done" on.click={close()}>"Done"</button>
    </footer>
  </dialog.Dialog>
}

view AddBeads() {
  var color = Color.ruby
  var width: Width = 4
  var count: Handful? = 50
  live bead = Bead { color: @color, width: @width }
  live room = max_amount - studio.design.jar.amount(@bead)
  live is_too_many = (@count else 0) > @room

  fn add() {
    if @count is some(count) { studio.add_beads(@bead, count) }
  }

  <form on.submit={add()}>
    <div class="colors" role="group" aria-label="Color">
      for choice in Color.all {
        <button
          type="button"
          class="plain"
          aria-pressed={choice == @color}
          on.click={@color = choice}
        >
          <Swatch bead={Bead { color: choice, width: 8 }}/>
          {choice.label}
        </button>
      }
    </div>
    <div class="numbers">
      <label>
        "Size"
        <select value={edit @width}>
          for size in narrowest..=widest { <option value="{size}">"{size} mm"</option> }
        </select>
      </label>
      <label>"How many" <input inputmode="numeric" required value={edit @count}/></label>
    </div>
    <button class="primary" disabled={@is_too_many}>"Add {@bead.name()}"</button>
    <p role="status" class={if @is_too_many { "danger" } else { "muted" }}>
      "The jar has {studio.design.jar.amount(@bead)} of these"
      if @is_too_many { ", and room for {@room} more." } else { "." }
    </p>
  </form>
}

data Line { bead: Text, amount: Amount, used: Int, kind: Bead }
Line is fields.Fields

view Contents() {
  live lines = studio.design.jar.beads().map(kind => {
    amount = studio.design.jar.amount(kind)
    Line { bead: kind.name(), amount, used: amount - studio.plan.left.amount(kind), kind }
  })

  live columns = [
    data_table.column("bead", "Bead", sortable: false, width: 158),
    data_table.column("amount", "Amount", sortable: false, width: 84),
    data_table.column(
      "used",
      "In use",
      sortable: false,
      width: 62,
      numeric: true,
      cell_class: "used",
    ),
    data_table.actions_column("Remove", width: 48),
  ]
  live table = data_table.table(@lines, line => line.bead, @columns, is_paged: false)

  <data_table.Table
    table={@table}
    label="Beads in the jar"
    empty="Nothing is in the jar yet."
    cards={false}
    class="contents"
  >
    view cell(line, field) {
      match field {
        "bead" => <NamedSwatch bead={line.kind}/>
        "amount" => <input
          class="amount"
          inputmode="numeric"
          aria-label="Amount of {line.bead}"
          value={line.amount}
          on.change={studio.set_amount(line.kind, value)}
        />
        "used" => "{line.used}"
        else => <button
          class="ghost icon small"
          aria-label="Remove {line.bead}"
          on.click={studio.unlist(line.kind)}
        >
          <Icon name={icons.x}/>
        </button>
      }
    }
  </data_table.Table>
}
