// Paints what's on the board only while working: sketches, the place to draw from, and the
// selection.
import browser
import math { tau }
import ./board { Row }
import ./curve { Point }
import ./draft { Sketch }
import ./glass
import ./picture
import ./plan { Planned }

const guide_color = "#ffe6a8"

pub fn paint_sketch(pen: CanvasRenderingContext2D, sketch: Sketch) {
  for it in sketch.beads {
    if it.is_in_jar { glass.paint_shadow(pen, it.center, it.bead.radius()) }
  }

  picture.paint_thread(pen, sketch.curve)
  for it in sketch.beads {
    if it.is_in_jar {
      glass.paint_bead(pen, it.bead.color, it.center, it.bead.radius())
    } else {
      paint_ring(pen, it.center, it.bead.radius() - 0.25, "rgb({it.bead.color.tinted(0.3)})")
    }
  }
}

// `pixel` is the size of a CSS pixel in millimeters, which keeps the words readable on a phone.
pub fn paint_invitation(pen: CanvasRenderingContext2D, row: Row, pixel: F64) {
  center = Point { x: row.to.x + 3.5, y: row.to.y }
  pen.set_line_dash([0.8, 1.2])
  paint_ring(pen, center, 3.0, guide_color)
  pen.set_line_dash([])

  words = "draw on from here"
  pen.font = "italic {15.0 * pixel}px Georgia, 'Liberation Serif', serif"
  pen.text_align = :center
  pen.text_baseline = :middle
  pen.fill_style = guide_color
  half = pen.measure_text(words).width / 2.0 + 2.0
  rise = 7.0 + 8.0 * pixel
  y = if center.y > 2.0 * rise { center.y - rise } else { center.y + rise }
  pen.fill_text(words, min(max(center.x, half), board.width - half), y)
}

// This goes under the strand.
pub fn paint_halo(pen: CanvasRenderingContext2D, planned: Planned) {
  widest = planned.slots().map(slot => slot.used.width).max() else 2
  picture.paint_line(pen, planned.curve, "rgb(170 220 255 / 0.14)", F64(widest) + 3.0)
}

pub fn mark_substitutes(pen: CanvasRenderingContext2D, planned: Planned) {
  for i, slot in planned.slots() {
    if slot.is_substitute() {
      paint_ring(pen, planned.fit().centers[i], slot.used.radius() + 0.2, guide_color)
    }
  }
}

fn paint_ring(pen: CanvasRenderingContext2D, center: Point, radius: F64, color: Str) {
  pen.begin_path()
  pen.arc(center.x, center.y, radius, 0, tau)
  pen.stroke_style = color
  pen.line_width = 0.4
  pen.stroke()
}
