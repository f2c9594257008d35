// Tests write beads as letters, so that a whole strand can be read at a glance.
import ./bead { Bead }
import ./curve { Curve, Point }
import ./board { Dot, Stroke }
import ./design { Design }
import ./jar { Amount, Jar }

// Generated tests use only a few kinds of bead, so that they often repeat and run short.
pub table Letter | bead: Bead {
  r              | Bead { color: :ruby, width: 4 }
  f              | Bead { color: :fuchsia, width: 4 }
  c              | Bead { color: :cobalt, width: 6 }
  s              | Bead { color: :sky, width: 6 }
  p              | Bead { color: :pearl, width: 4 }
  g              | Bead { color: :gold, width: 10 }
}

pub fn beads(letters: Str) -> List<Bead> {
  var found = List<Bead>()
  for char in letters.chars {
    letter = Letter.from_name("{char}") else panic("no bead has this letter")
    found.push(letter.bead)
  }

  found
}

pub fn spelled(strand: [Bead]) -> Text {
  strand.map(bead => "{Letter.all.first_where(it => it.bead == bead)?.name else "?"}").join("")
}

pub fn jar_of(amounts: [(Letter, Amount)]) -> Jar {
  var jar = Jar()
  for (letter, amount) in amounts { jar.set(letter.bead, amount) }
  jar
}

pub fn straight(length: F64) -> Curve {
  Curve([Point { x: 0.0, y: 50.0 }, Point { x: length, y: 50.0 }])
}

// Eight tight swings, and then a straight that's about as long.
pub fn lopsided() -> Curve {
  swings = List.filled_by(9, i => Point { x: 6.0 * F64(i), y: 50.0 + 14.0 * F64(i % 2) })
  Curve(swings + [Point { x: 150.0, y: 50.0 }])
}

// A level stroke that's this many millimeters long.
pub fn level_stroke(length: Int, y: Int = 50) -> Stroke {
  [Dot { x: 100, y: y * 10 }, Dot { x: 100 + length * 10, y: y * 10 }]
}

pub fn draw_with(edit design: Design, start: Str, stroke: Stroke) {
  for bead in beads(start) { design.place(bead) }
  design.draw(stroke)
}
