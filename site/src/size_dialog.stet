// The dialog that asks for a piece's length and clasp.
import icons { Icon }
import widgets/dialog
import ./field_note { FieldNote }
import ./sizing { Clasp, Length, Measurements }
import ./studio
import ./wording

type Tenths = Decimal(1)

const usual = Measurements { length: 180, clasp: 12 }

// Some phones' keypads only have a comma for the decimal mark.
fn read_tenths(typed: Str) -> Int? { Tenths.read(typed.trim().replace(",", "."))?.units }

fn read_length(typed: Str) -> Length? { Length.of(try read_tenths(typed)) }

fn read_clasp(typed: Str) -> Clasp? {
  tenths = try read_tenths(typed)
  if tenths % 10 == 0 { Clasp.of(tenths / 10) } else { none }
}

pub view MakePieceButton() {
  var is_asking = false

  <button
    class="ghost small command adds"
    aria-label="Make a piece"
    data-tip="Make a bracelet or a necklace to size"
    on.click={@is_asking = studio.rule_to_continue() is not none}
  >
    <Icon name={icons.gem}/><span>"Make a piece"</span>
  </button>
  if @is_asking {
    <SizeDialog
      title="Make a piece"
      accept="Make it"
      first={usual}
      on.accept={studio.make_piece(value)}
      on.close={@is_asking = false}
    />
  }
}

pub view ResizeButton(id: Int, asked: Measurements) {
  var is_asking = false

  <button class="small" on.click={@is_asking = true}>
    <Icon name={icons.ruler}/>"Change size"
  </button>
  if @is_asking {
    <SizeDialog
      title="Change size"
      accept="Change it"
      first={asked}
      on.accept={studio.resize(id, value)}
      on.close={@is_asking = false}
    />
  }
}

view SizeDialog(title: Str, accept: Str, first: Measurements, on.accept: Measurements, on.close) {
  var length = wording.in_centimeters(first.length).replace(".0", "")
  var clasp = "{first.clasp}"

  // A number that's only half typed isn't a mistake until she has tried to go ahead.
  var has_tried = false
  live is_length_refused = @has_tried and read_length(@length) is none
  live is_clasp_refused = @has_tried and read_clasp(@clasp) is none

  fn submit() {
    @has_tried = true
    length_asked = read_length(@length) else return Window.focus("piece-length")
    clasp_asked = read_clasp(@clasp) else return Window.focus("piece-clasp")
    on.accept(Measurements { length: length_asked, clasp: clasp_asked })
    on.close()
  }

  <dialog.Dialog class="size-dialog" aria-labelledby="size-title" on.close={on.close()}>
    <h2 id="size-title">{title}</h2>
    <form on.submit={submit()}>
      <label>
        "Length (cm)"
        <input
          id="piece-length"
          inputmode="decimal"
          autocomplete="off"
          aria-describedby="length-note"
          aria-invalid={@is_length_refused}
          value={edit @length}
        />
      </label>
      <FieldNote id="length-note" is_refused={@is_length_refused} reason={length_reason}>
        "From 10 to 55, with the clasp included."
      </FieldNote>
      <label>
        "Clasp (mm)"
        <input
          id="piece-clasp"
          inputmode="numeric"
          autocomplete="off"
          aria-describedby="clasp-note"
          aria-invalid={@is_clasp_refused}
          value={edit @clasp}
        />
      </label>
      <FieldNote id="clasp-note" is_refused={@is_clasp_refused} reason={clasp_reason}>
        "Up to 40, or 0 for knotted elastic."
      </FieldNote>
      <footer>
        <button type="button" on.click={on.close()}>"Cancel"</button>
        <button class="primary">{accept}</button>
      </footer>
    </form>
  </dialog.Dialog>
}

const length_reason = "The length has to be from 10 to 55 cm, in tenths, such as 18.5."
const clasp_reason = "The clasp has to be a whole number of millimeters, from 0 to 40."
