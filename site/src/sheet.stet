// The finished picture, with what to set out and the threading order of each strand.
import browser
import icons { Icon }
import extra/data_table
import extra/zoomable { Zoomable }
import ./order { Line }
import ./picture
import ./plan { Planned }
import ./studio
import ./swatch { NamedSwatch, Swatch }
import ./wording

// This is eight pixels to the millimeter, which is enough to zoom in on or to print.
const picture_pixels = 1920.0

// This is outside the view, so that it outlasts a visit to Design.
var shows_numbers = true

pub view Sheet() {
  if studio.plan.strands.is_empty() {
    <p class="empty">"There's nothing to thread yet. Draw a strand, and its order will be here."</p>
  } else {
    <div class="overview">
      <figure>
        <Zoomable label="The finished picture"><FinishedPicture/></Zoomable>
        <label class="numbering">
          <input type="checkbox" checked={edit @shows_numbers}/>
          "Show numbers"
        </label>
        if @shows_numbers {
          <figcaption>
            "Start each strand at its number, and thread the way that the marker points."
          </figcaption>
        }
      </figure>
      <section>
        <div class="exports">
          <button class="primary" on.click={Window.print()}>
            <Icon name={icons.printer}/>"Print"
          </button>
          <button on.click={await save_picture()}>
            <Icon name={icons.image_down}/>"Save picture"
          </button>
          <button on.click={save_order()}><Icon name={icons.file_down}/>"Save order"</button>
        </div>
        <Needs/>
      </section>
    </div>
    <div class="orders">
      for i, planned in studio.plan.strands key planned.strand.id {
        <StrandOrder number={i + 1} planned={planned}/>
      }
    </div>
  }
}

view FinishedPicture() {
  var canvas: HTMLCanvasElement? = none

  task repaint {
    restart on @canvas is none, studio.design, @shows_numbers

    paint(@canvas else return)
  }

  <canvas
    id="finished"
    role="img"
    aria-label={
      if @shows_numbers { "The picture, with its strands numbered" } else { "The picture" }
    }
    on.mount={@canvas = element}
  ></canvas>
}

// The screen, the printout and the saved picture all come from here, so they're numbered alike.
fn paint(canvas: HTMLCanvasElement) {
  picture.paint_finished(canvas, picture_pixels, studio.plan, @shows_numbers)
}

fn save_picture() {
  canvas = document.create_element("canvas")
  paint(canvas)
  png = await canvas.blob("image/png") else return
  Files.download(File([png], "bead-picture.png", type: "image/png"))
}

fn save_order() {
  Files.download(File([order.as_text(studio.plan)], "threading-order.txt"))
}

view Needs() {
  live columns = [
    data_table.column("name", "Beads to set out"),
    data_table.column("needed", "Need", width: 90, numeric: true),
    data_table.column("spare", "Spare", width: 80, numeric: true),
  ]
  live table =
    data_table.table(order.needs(studio.plan), need => need.name, @columns, is_paged: false)

  <data_table.Table
    table={@table}
    label="Beads to set out"
    empty="The jar has nothing to string."
    cards={false}
    class="needs"
  >
    view cell(need, field) {
      if field == "name" {
        <NamedSwatch bead={need.kind}/>
      } else {
        "{@table.cell_text(need, field)}"
      }
    }
  </data_table.Table>
}

view StrandOrder(number: Int, planned: Planned) {
  live warnings = wording.warnings_text(planned)

  <article class="order">
    <h2>"Strand {number}"</h2>
    <p class="summary muted">{order.summary_text(planned)}</p>
    if not @warnings.is_empty() { <p class="warning">{@warnings}</p> }
    <ol>
      for line in order.lines_for(planned) key line.first { <OrderLine line={line}/> }
    </ol>
  </article>
}

view OrderLine(line: Line) {
  <li>
    <span class="span">{line.span_text()}</span>
    <div class="runs" class.round={line.step.times > 1}>
      for i, run in line.step.runs key i {
        <span class="run" class.substitute={run.slot.is_substitute()}>
          <Swatch bead={run.slot.used}/>
          {order.run_text(run)}
        </span>
      }
    </div>
    if line.step.times > 1 { <strong>"{line.step.times} times"</strong> }
  </li>
}
