// Tests write beads as letters, so that a whole strand can be read at a glance.
import random
import ./bead { Bead, Color }
import ./curve { Curve, Point }
import ./board { Dot, Stroke }
import ./design { Design }
import ./jar { Amount, Jar }
import ./rule { Growth, Manner, Rule }
import ./shapes { Shape }

// A letter is its color's initial. Where a color has a second size, that one is a white pearl, a
// yellow gold, a big amber or a large ruby.
pub table Letter | bead: Bead {
  r              | Bead { color: :ruby, width: 4 }
  f              | Bead { color: :fuchsia, width: 4 }
  c              | Bead { color: :cobalt, width: 6 }
  s              | Bead { color: :sky, width: 6 }
  p              | Bead { color: :pearl, width: 4 }
  g              | Bead { color: :gold, width: 10 }
  a              | Bead { color: :amber, width: 8 }
  w              | Bead { color: :pearl, width: 6 }
  y              | Bead { color: :gold, width: 8 }
  b              | Bead { color: :amber, width: 10 }
  l              | Bead { color: :ruby, width: 8 }
}

// Generated tests use only a few kinds of bead, so that they often repeat and run short.
pub type CommonLetter = Letter where it is :r | :f | :c | :s | :p | :g

pub fn beads(letters: Str) -> List<Bead> {
  var found = List<Bead>()
  for char in letters.chars {
    letter = Letter.from_name("{char}") else panic("no bead has this letter")
    found.push(letter.bead)
  }

  found
}

pub fn spelled(strand: [Bead]) -> Text {
  strand.map(bead => "{Letter.all.first_where(it => it.bead == bead)?.name else "?"}").join("")
}

pub fn jar_of(amounts: [(Letter, Amount)]) -> Jar {
  var jar = Jar()
  for (letter, amount) in amounts { jar.set(letter.bead, amount) }
  jar
}

pub fn straight(length: F64) -> Curve {
  Curve([Point { x: 0.0, y: 50.0 }, Point { x: length, y: 50.0 }])
}

// Eight tight swings, and then a straight that's about as long.
pub fn lopsided() -> Curve {
  swings = List.filled_by(9, i => Point { x: 6.0 * F64(i), y: 50.0 + 14.0 * F64(i % 2) })
  Curve(swings + [Point { x: 150.0, y: 50.0 }])
}

// A level stroke that's this many millimeters long.
pub fn level_stroke(length: Int, y: Int = 50) -> Stroke {
  [Dot { x: 100, y: y * 10 }, Dot { x: 100 + length * 10, y: y * 10 }]
}

pub fn draw_with(edit design: Design, start: Str, stroke: Stroke) {
  for bead in beads(start) { design.place(bead) }
  design.draw(stroke)
}

// A jar of beads of any size, many of them scarce or gone, and a rule that asks for some of them.
pub fn scarce_jar_and_rule(seed: Int) -> (Jar, Rule) {
  var rng = random.new(seed), jar = Jar()
  amounts: List<Amount> = [0, 0, 0, 1, 3, 8, 20, 60, 200]
  for color in rng.sample(Color.all, 2 + rng.below(9)) {
    jar.set(Bead { color, width: 2 + rng.below(11) }, amounts[rng.below(amounts.size)])
  }

  kinds = rng.sample(jar.beads(), 1 + rng.below(jar.beads().size))
  motif = List.filled_by(1 + rng.below(7), _ => kinds[rng.below(kinds.size)])
  growth = Growth { marks: u8(1 + rng.below((1 << motif.size) - 1)), step: 1 + rng.below(3) }
  manners: List<Manner> = [:repeat, :mirror(:on_a_bead), :mirror(:between_beads), :grow(growth)]
  (jar, Rule { motif, manner: manners[rng.below(manners.size)] })
}

// A straight stroke, a ready-made shape, and a scribble with sharp corners.
pub fn strokes_from(seed: Int) -> List<Stroke> {
  var rng = random.new(seed)
  [
    level_stroke(rng.below(220)),
    Shape.all[rng.below(Shape.all.size)].stroke([]),
    List.filled_by(2 + rng.below(5), _ => Dot { x: rng.below(800), y: rng.below(800) }),
  ]
}

// Three strands that compete for one scarce jar.
pub fn scarce_design(seed: Int) -> Design {
  (jar, rule) = scarce_jar_and_rule(seed)
  var design = Design { jar }
  for i, stroke in strokes_from(seed) {
    for bead in rule.first(16 - 5 * i) { design.place(bead) }
    design.draw(stroke)
  }

  design
}
