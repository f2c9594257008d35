// Jars and designs for the tests of pieces.
import random
import ./board { Dot }
import ./design { Design, Piece }
import ./helpers { Letter, beads, jar_of, scarce_design }
import ./jar { Amount, Jar }
import ./plan { Plan }
import ./sizing { Clasp, Length, Measurements }

// A hundred each of Ruby 4 mm, Pearl 6 mm and Gold 8 mm, apart from these amounts.
pub fn stock(changes: [(Letter, Amount)]) -> Jar {
  var jar = jar_of([(:r, 100), (:w, 100), (:y, 100)])
  for (letter, amount) in changes { jar.set(letter.bead, amount) }
  jar
}

// Half of these have no clasp.
pub fn measurements_from(seed: Int) -> Measurements {
  var rng = random.new(seed)
  Measurements { length: rng.between(100, 550), clasp: rng.below(2) * rng.between(1, 40) }
}

// Places the beads, and makes a piece of them in the roomiest part of the board.
pub fn make_with(edit design: Design, start: Str, length: Length, clasp: Clasp) {
  for bead in beads(start) { design.place(bead) }
  rule = design.pattern?.rule else panic("there's a start")
  design.add_strand(:piece(Plan(design).next_piece(rule, Measurements { length, clasp })))
}

// Two pieces with a drawn strand between them, which all compete for one scarce jar.
pub fn scarce_pieces(seed: Int) -> Design {
  var design = scarce_design(seed)
  for at in [0, 2] {
    asked = measurements_from(seed +% at)
    design.strands[at].form = :piece(Piece { asked, center: Dot { x: 1000 * at, y: 800 } })
  }

  design
}

// Drawn strands or pieces that compete for one scarce jar, most of them in several copies.
pub fn scarce_copies(seed: Int) -> Design {
  var rng = random.new(seed)
  var design = if rng.below(2) == 0 { scarce_design(seed) } else { scarce_pieces(seed) }
  for edit strand in design.strands { strand.copies = 1 + rng.below(1 + rng.below(12)) }
  design
}
