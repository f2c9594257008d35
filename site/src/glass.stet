// Paints one bead. Each color is painted once, and then stamped at whatever size it's needed.
import browser
import math { tau }
import ./bead { Bead, Color }
import ./curve { Point }

// A stamp is this many pixels across. It's painted in units of its bead's radius.
const stamp_size = 128.0

var stamps = Map<Color, OffscreenCanvas>()
var shadow: OffscreenCanvas? = none

pub fn paint_bead(pen: CanvasRenderingContext2D, color: Color, center: Point, radius: F64) {
  if not @stamps.has(color) {
    @stamps[color] = new_stamp(stamp => paint_glass(stamp, color))
  }

  stamp = @stamps.get(color) else return
  pen.draw_image(stamp, center.x - radius, center.y - radius, 2.0 * radius, 2.0 * radius)
}

// The light comes from the upper left.
pub fn paint_shadow(pen: CanvasRenderingContext2D, center: Point, radius: F64) {
  if @shadow is none {
    @shadow = new_stamp(stamp => glow(stamp, 0.0, 0.0, 1.0, "0 0 0", 0.6))
  }

  stamp = @shadow else return
  pen.draw_image(stamp, center.x - 1.1 * radius, center.y - radius, 2.7 * radius, 2.7 * radius)
}

fn new_stamp(paint: fn(OffscreenCanvasRenderingContext2D)) -> OffscreenCanvas {
  canvas = OffscreenCanvas(stamp_size, stamp_size)
  pen = canvas.get_context("2d") else return canvas
  half = stamp_size / 2.0
  pen.set_transform(half, 0, 0, half, half, half)
  pen.arc(0, 0, 1, 0, tau)
  pen.clip()
  paint(pen)
  canvas
}

fn paint_glass(pen: OffscreenCanvasRenderingContext2D, color: Color) {
  body = pen.create_radial_gradient(-0.3, -0.35, 0.05, -0.08, -0.1, 1.12)
  for (offset, light, alpha) in shading(color) {
    body.add_color_stop(offset, "rgb({color.tinted(light)} / {alpha})")
  }

  pen.fill_style = body
  pen.fill_rect(-1, -1, 2, 2)

  // Light passes through clear glass and gathers on its far side. Other beads only reflect a
  // little.
  match color.finish {
    :clear => glow(pen, 0.3, 0.42, 0.62, color.tinted(0.6), 0.95)
    :metallic => glow(pen, 0.4, 0.62, 0.5, color.tinted(0.5), 0.9)
    :pearly => glow(pen, 0.4, 0.55, 0.6, "255 236 244", 0.55)
    :opaque => glow(pen, 0.45, 0.65, 0.5, color.tinted(0.3), 0.5)
  }

  glow(pen, -0.34, -0.4, 0.48, "255 255 255", 0.5)
  pen.fill_style = if color.finish == :pearly { "rgb(255 255 255 / 0.6)" } else { "white" }
  pen.begin_path()
  pen.ellipse(-0.36, -0.44, 0.2, 0.12, -0.7, 0, tau)
  pen.fill()
}

// The body's gradient from its highlight to its rim, as (offset, lightness, opacity).
fn shading(color: Color) -> List<(F64, F64, F64)> {
  match color.finish {
    :clear => [(0.0, -0.15, 0.86), (0.6, 0.0, 0.86), (0.85, -0.2, 0.95), (1.0, -0.55, 1.0)]
    :opaque => [(0.0, 0.25, 1.0), (0.5, 0.0, 1.0), (1.0, -0.45, 1.0)]
    :pearly => [(0.0, 0.7, 1.0), (0.45, 0.0, 1.0), (0.8, -0.22, 1.0), (1.0, -0.35, 1.0)]
    :metallic => [(0.0, 0.8, 1.0), (0.4, 0.05, 1.0), (0.72, -0.42, 1.0), (1.0, -0.2, 1.0)]
  }
}

// A round patch of color that fades out toward its edge.
fn glow(pen: OffscreenCanvasRenderingContext2D, x: F64, y: F64, radius: F64, rgb: Str, alpha: F64) {
  patch = pen.create_radial_gradient(x, y, 0, x, y, radius)
  patch.add_color_stop(0, "rgb({rgb} / {alpha})")
  patch.add_color_stop(0.5, "rgb({rgb} / {alpha * 0.6})")
  patch.add_color_stop(1, "rgb({rgb} / 0)")
  pen.fill_style = patch
  pen.fill_rect(-1, -1, 2, 2)
}
