// A small glass jar, which drains as its beads are used.
import browser
import random
import ./curve { Point }
import ./glass
import ./jar { Jar }
import ./studio

const rows = 10
const bead_radius = 4.0

pub view JarPicture() {
  var canvas: HTMLCanvasElement? = none

  task repaint {
    restart on @canvas is none, studio.plan.left, studio.design.jar

    element = @canvas else return
    pen = element.get_context("2d") else return
    pen.reset_transform()
    pen.clear_rect(0, 0, element.width, element.height)
    pen.scale(2, 2)
    paint_heap(pen, studio.plan.left, studio.design.jar.total())
    paint_jar(pen)
  }

  <canvas
    id="jar"
    width="160"
    height="200"
    aria-hidden="true"
    on.mount={@canvas = element}
  ></canvas>
}

// The heap is as high as the share of the jar that's left, and has its colors in proportion.
fn paint_heap(pen: CanvasRenderingContext2D, left: Jar, full: Int) {
  if left.total() == 0 { return }
  (beads, places) = (left.beads(), heap_places())
  weights = beads.map(bead => F64(left.amount(bead)))
  shown = min(left.total(), (places.size * left.total()).ceil_div(full))
  var rng = random.new(1)
  for place in places[..shown] {
    bead = beads[rng.weighted(weights) else return]
    center = Point { x: place.x + rng.float() - 0.5, y: place.y + rng.float() - 0.5 }
    glass.paint_bead(pen, bead.color, center, bead_radius + 0.12 * F64(bead.width) - 0.3)
  }
}

// These go from the bottom up, and each row nests in the one below.
fn heap_places() -> List<Point> {
  var places = List<Point>()
  for row in 0..rows {
    indent = (row + 1) % 2
    for column in 0..8 - indent {
      places.push(Point {
        x: 12.0 + bead_radius * F64(2 * column + indent),
        y: 91.0 - 6.6 * F64(row),
      })
    }
  }

  places
}

fn paint_jar(pen: CanvasRenderingContext2D) {
  pen.begin_path()
  pen.move_to(18, 12)
  pen.bezier_curve_to(18, 22, 6, 18, 6, 32)
  pen.arc_to(6, 97, 40, 97, 12)
  pen.arc_to(74, 97, 74, 32, 12)
  pen.line_to(74, 32)
  pen.bezier_curve_to(74, 18, 62, 22, 62, 12)
  pen.fill_style = "rgb(160 205 215 / 0.16)"
  pen.fill()
  pen.stroke_style = "rgb(120 160 170 / 0.85)"
  pen.line_width = 1.5
  pen.stroke()

  paint_bar(pen, 11.0, 32.0, 4.0, 50.0, "rgb(255 255 255 / 0.45)")
  paint_bar(pen, 15.0, 3.0, 50.0, 10.0, "#c39a4c")
  paint_bar(pen, 18.0, 5.0, 44.0, 2.0, "#e8cd8d")
}

fn paint_bar(pen: CanvasRenderingContext2D, x: F64, y: F64, width: F64, height: F64, color: Str) {
  pen.begin_path()
  pen.round_rect(x, y, width, height, 2.5)
  pen.fill_style = color
  pen.fill()
}
