import test_tabs
import ./design { Design }
import ./page_helpers { open_on }
import ./piece_helpers { make_with, stock }
import ./plan { Plan }
import ./sheet_helpers { Picture, finished_picture }

with test_tabs

// Names what the finished picture has at each of these places, from a ring's top.
fn found(picture: Picture, top: Point, places: [(F64, F64)]) -> Text {
  places
    .map(((x, y)) => {
      pixel = picture.color_at(top.x + x, top.y + y)
      match (pixel.r, pixel.g, pixel.b) {
        (223, 229, 236) => "metal"
        (217, 207, 186) => "thread"
        (red, _, _) if red < 50 => "cloth"
        (red, green, _) if red > 2 * green => "ruby"
        else => "other"
      }
    })
    .join(" ")
}

test "the top of a piece has a clasp or a knot, and bare thread if the jar ran out" {
  (rubies, clasp, expected) = each(
    (100, 12, "metal cloth ruby ruby"),
    (100, 0, "ruby thread ruby ruby"),
    (20, 12, "metal cloth thread ruby"),
  )
  var design = Design { jar: stock([(:r, rubies), (:w, 0), (:y, 0)]) }
  make_with(edit design, "r", 168 + clasp, clasp)
  curve = Plan(design).strands[0].curve
  tab = open_on(design)
  tab.click("Threading order")

  // These are the claw's body, the knot's end, a place 10 mm round the ring, and the foot.
  (top, further, foot) = (curve.at(0.0), curve.at(10.0), curve.at(curve.length / 2.0))
  places = [
    (-2.0, 0.4),
    (0.85, -3.45),
    (further.x - top.x, further.y - top.y),
    (1.0, foot.y - top.y + 0.7),
  ]
  expect found(finished_picture(tab), top, places) == expected
}
