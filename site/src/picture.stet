// Paints the cloth and the strands. Once a pen is prepared, it measures in millimeters.
import browser
import ./board
import ./curve { Curve }
import ./fastening
import ./glass
import ./marker_shape { Marker, shoulder }
import ./markers
import ./plan { Plan, Planned }

const thread_color = "#d9cfba"

// Wipes the canvas, and gives it this many pixels across.
pub fn prepare(canvas: HTMLCanvasElement, pixels: F64) -> CanvasRenderingContext2D? {
  width = max(1, pixels.round().to_int_clamped())
  if canvas.width != width {
    canvas.width = width
    canvas.height = (F64(width) * board.height / board.width).ceil()
  }

  pen = try canvas.get_context("2d")
  pen.reset_transform()
  pen.clear_rect(0, 0, canvas.width, canvas.height)
  pen.scale(F64(width) / board.width, F64(width) / board.width)
  pen.image_smoothing_quality = :high
  pen.line_cap = :round
  pen.line_join = :round
  pen
}

// The dots are a centimeter apart, to give a sense of scale.
pub fn paint_cloth(pen: CanvasRenderingContext2D) {
  felt = pen.create_radial_gradient(100, 60, 10, 120, 80, 170)
  felt.add_color_stop(0, "#22384a")
  felt.add_color_stop(1, "#101b27")
  pen.fill_style = felt
  pen.fill_rect(0, 0, board.width, board.height + 1.0)
  pen.fill_style = "rgb(255 255 255 / 0.09)"
  for x in 10..240 by 10 {
    for y in 10..160 by 10 { pen.fill_rect(F64(x) - 0.2, F64(y) - 0.2, 0.4, 0.4) }
  }
}

// As `ripple` goes from 0 to 1, a swell runs from the middle of the strand to both ends.
pub fn paint_strand(pen: CanvasRenderingContext2D, planned: Planned, ripple: F64 = 1.0) {
  (slots, centers) = (planned.slots(), planned.fit().centers)
  for i, slot in slots { glass.paint_shadow(pen, centers[i], slot.used.radius()) }
  paint_thread(pen, planned.thread())
  if planned.fastening() is :clasp(length) {
    fastening.paint_clasp(pen, planned.curve, F64(length))
  }

  for i, slot in slots {
    from_middle = F64(2 * i + 1 - slots.size).abs() / F64(slots.size)
    glass.paint_bead(
      pen,
      slot.used.color,
      centers[i],
      slot.used.radius() * swell(from_middle, ripple),
    )
  }

  // If the last bead lies across the top, the knot is just past it.
  if planned.fastening() == :knot {
    fastening.paint_knot(pen, planned.curve.at(max(0.0, -planned.fit().after)), thread_color)
  }
}

fn swell(from_middle: F64, ripple: F64) -> F64 {
  breadth = 0.5
  phase = ((ripple * (1.0 + breadth) - from_middle) / breadth).clamp(0.0, 1.0)
  1.0 + phase * (1.0 - phase)
}

pub fn paint_thread(pen: CanvasRenderingContext2D, curve: Curve) {
  paint_line(pen, curve, thread_color, 0.4)
}

pub fn paint_line(pen: CanvasRenderingContext2D, curve: Curve, color: Str, width: F64) {
  pen.begin_path()
  for point in curve.points { pen.line_to(point.x, point.y) }
  pen.stroke_style = color
  pen.line_width = width
  pen.stroke()
}

// Paints the strands, and their markers if it's numbered, with nothing that's still being worked
// on.
pub fn paint_finished(canvas: HTMLCanvasElement, pixels: F64, plan: Plan, is_numbered: Bool) {
  pen = prepare(canvas, pixels) else return
  paint_cloth(pen)
  for planned in plan.strands { paint_strand(pen, planned) }
  if is_numbered {
    for marker in markers.markers_for(plan.strands) { paint_marker(pen, marker) }
  }
}

// A numbered drop, whose tip points along the thread.
fn paint_marker(pen: CanvasRenderingContext2D, marker: Marker) {
  (x, y, tip) = (marker.center.x, marker.center.y, marker.tip_point())
  pen.begin_path()
  pen.arc(x, y, marker_shape.radius, marker.heading + shoulder, marker.heading - shoulder)
  pen.line_to(tip.x, tip.y)
  pen.close_path()
  pen.fill_style = "#ffe6a8"
  pen.fill()
  pen.stroke_style = "#101b27"
  pen.line_width = 0.3
  pen.stroke()

  pen.font = "bold 2.8px sans-serif"
  pen.text_align = :center
  pen.text_baseline = :middle
  pen.fill_style = "#101b27"
  pen.fill_text("{marker.number}", x, y + 0.2)
}
