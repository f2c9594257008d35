// The tests of pieces write beads as the owner's cases do, in capitals.
import random
import ./bead { Bead }
import ./board { Dot }
import ./design { Design, Piece }
import ./helpers { scarce_design }
import ./jar { Amount, Jar }
import ./plan { Plan }
import ./sizing { Clasp, Length, Measurements }

pub table Capital | letter: Str | bead: Bead {
  ruby            | "R"         | Bead { color: :ruby, width: 4 }
  pearl           | "P"         | Bead { color: :pearl, width: 6 }
  gold            | "G"         | Bead { color: :gold, width: 8 }
  amber           | "A"         | Bead { color: :amber, width: 8 }
  big_amber       | "B"         | Bead { color: :amber, width: 10 }
}

pub fn capitals(letters: Str) -> List<Bead> {
  var found = List<Bead>()
  for char in letters.chars {
    capital = Capital.all.first_where(it => it.letter == "{char}") else panic("no such letter")
    found.push(capital.bead)
  }

  found
}

pub fn in_capitals(strand: [Bead]) -> Text {
  strand.map(bead => "{Capital.all.first_where(it => it.bead == bead)?.letter else "?"}").join("")
}

// A hundred each of R, P and G, apart from these amounts.
pub fn stock(changes: [(Capital, Amount)]) -> Jar {
  var jar = Jar()
  for bead in capitals("RPG") { jar.set(bead, 100) }
  for (capital, amount) in changes { jar.set(capital.bead, amount) }
  jar
}

// Half of these have no clasp.
pub fn measurements_from(seed: Int) -> Measurements {
  var rng = random.new(seed)
  Measurements { length: rng.between(100, 550), clasp: rng.below(2) * rng.between(1, 40) }
}

// Places the beads, and makes a piece of them in the roomiest part of the board.
pub fn make_with(edit design: Design, start: Str, length: Length, clasp: Clasp) {
  for bead in capitals(start) { design.place(bead) }
  rule = design.pattern?.rule else panic("there's a start")
  design.add_strand(:piece(Plan(design).next_piece(rule, Measurements { length, clasp })))
}

// Two pieces with a drawn strand between them, which all compete for one scarce jar.
pub fn scarce_pieces(seed: Int) -> Design {
  var design = scarce_design(seed)
  for at in [0, 2] {
    asked = measurements_from(seed +% at)
    design.strands[at].form = :piece(Piece { asked, center: Dot { x: 1000 * at, y: 800 } })
  }

  design
}

// Drawn strands or pieces that compete for one scarce jar, most of them in several copies.
pub fn scarce_copies(seed: Int) -> Design {
  var rng = random.new(seed)
  var design = if rng.below(2) == 0 { scarce_design(seed) } else { scarce_pieces(seed) }
  for edit strand in design.strands { strand.copies = 1 + rng.below(1 + rng.below(12)) }
  design
}
