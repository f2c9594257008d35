// A stroke that's still being drawn.
import ./bead { Bead, narrowest }
import ./board { Dot, Row, Stroke }
import ./curve { Curve, Point }
import ./fitting
import ./jar { Jar, singly }
import ./rule { Rule }
import ./supply

// In millimeters. Five meters of thread is more than anyone can string in one piece.
const longest_stroke = 5000.0
const shortest_move = 1.0

pub type Draft { pub readonly stroke: Stroke, length: F64 = 0.0 }

pub fn Draft.new(beginning: Stroke) -> Draft { Draft { stroke: beginning } }

// How far the stroke would have to go to follow the pointer, which it only does on the board.
pub fn Draft.step_to(self, pointer: Point) -> F64 {
  Dot.near(pointer).point().distance(@stroke[@stroke.size - 1].point())
}

pub fn Draft.follow(edit self, pointer: Point) {
  step = @step_to(pointer)
  if step <= shortest_move or @length + step > longest_stroke { return }
  @stroke.push(Dot.near(pointer))
  @length += step
}

// Beads that aren't on a strand yet. One that the jar lacks is only an outline, since substitutes
// are planned when the stroke is done.
pub data Sketch { curve: Curve, beads: List<Sketched> }
pub data Sketched { bead: Bead, center: Point, is_in_jar: Bool }

// Continues the pattern from the start of the stroke, for as far as it goes.
pub fn Draft.sketch(self, rule: Rule, jar: Jar) -> Sketch {
  curve = board.curve_of(@stroke)
  beads = rule.first((curve.length / F64(narrowest)).to_int_clamped(0, 10_000))
  var left = jar
  sketch_along(curve, beads, supply.set_aside(edit left, beads, singly))
}

pub fn sketch_row(row: Row, beads: [Bead], found: [Bead?]) -> Sketch {
  sketch_along(Curve([row.from, row.to]), beads, found)
}

fn sketch_along(curve: Curve, beads: [Bead], found: [Bead?]) -> Sketch {
  var sketched = List<Sketched>()
  for i, center in fitting.fit_from_start(curve, beads) {
    sketched.push(Sketched { bead: beads[i], center, is_in_jar: found[i] is not none })
  }

  Sketch { curve, beads: sketched }
}
