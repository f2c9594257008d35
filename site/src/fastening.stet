// Paints what closes a piece, at the top of its ring: a clasp, or the knot in its elastic.
import browser
import math { tau }
import ./curve { Curve, Point }

const silver = "#dfe5ec"
const shade = "#5d6875"

// In millimeters. A long clasp is a claw of this size, with links of chain on either side.
const longest_claw = 11.0
const usual_link = 3.5

// It's as long as it measures, and follows the ring.
pub fn paint_clasp(pen: CanvasRenderingContext2D, curve: Curve, length: F64) {
  claw = min(longest_claw, 0.7 * length)
  links = max(1, ((length - claw) / usual_link).round().to_int_clamped())
  link = (length - claw) / F64(links)
  var from = -length / 2.0
  for i in 0..links {
    if i == links / 2 {
      paint_claw(pen, curve.around(from), curve.around(from + claw))
      from += claw
    }

    (center, radius) = (curve.around(from + link / 2.0), link / 2.0)
    pen.begin_path()
    pen.arc(center.x, center.y, radius, 0, tau)
    stroke_wire(pen, 0.55)
    from += link
  }
}

// A lobster claw, which is drawn in tenths of its length: an eye, a solid body with its trigger,
// and a hook that reaches into the next link.
fn paint_claw(pen: CanvasRenderingContext2D, from: Point, to: Point) {
  tenth = from.distance(to) / 10.0
  pen.save()
  pen.translate(from.x, from.y)
  pen.rotate((to.y - from.y).atan2(to.x - from.x))
  pen.scale(tenth, tenth)

  pen.begin_path()
  pen.arc(1, 0, 1, 0, tau)
  pen.move_to(2, 0)
  pen.bezier_curve_to(5, -2.2, 10.6, -4.6, 10.6, 0)
  pen.bezier_curve_to(10.6, 4.6, 5, 2.2, 2, 0)
  pen.move_to(4.6, -1.4)
  pen.line_to(3.8, -3)
  stroke_wire(pen, 0.9)

  pen.begin_path()
  pen.move_to(2, 0)
  pen.line_to(6, -2)
  pen.line_to(6, 2)
  pen.fill_style = silver
  pen.fill()
  pen.restore()
}

fn stroke_wire(pen: CanvasRenderingContext2D, width: F64) {
  pen.stroke_style = shade
  pen.line_width = 1.5 * width
  pen.stroke()
  pen.stroke_style = silver
  pen.line_width = width
  pen.stroke()
}

// Its two cut ends stick up.
pub fn paint_knot(pen: CanvasRenderingContext2D, center: Point, color: Str) {
  pen.begin_path()
  for side in [-1.0, 1.0] {
    pen.move_to(center.x, center.y)
    pen.quadratic_curve_to(center.x, center.y - 3.0, center.x + 1.6 * side, center.y - 4.3)
  }

  pen.stroke_style = color
  pen.line_width = 0.4
  pen.stroke()

  pen.begin_path()
  pen.arc(center.x, center.y, 1.0, 0, tau)
  pen.fill_style = color
  pen.fill()
  pen.stroke_style = shade
  pen.line_width = 0.15
  pen.stroke()
}
