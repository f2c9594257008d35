// Works out which rules could have produced the beads that were placed by hand.
import ./bead { Bead }
import ./rule { Beads, Growth, Kind, Manner, Rule, largest_step }

// The shortest rule of each kind that explains the start, with the shortest of all first. In a tie,
// repeating comes before mirroring, and mirroring before growing.
pub fn offers(start: Beads) -> List<Rule> {
  claim result.size > 0
  claim every offer in result { offer.explains(start) }
  claim every rule: Rule {
    if rule.explains(start) { result[0].length() <= rule.length() }
  }

  claim every i in 1..result.size { is_ahead(result[i - 1], result[i]) }

  // Each kind is offered just once, by its shortest rule.
  claim every i in 0..result.size {
    every j in 0..i { result[j].kind() != result[i].kind() }
  }

  claim every rule: Rule {
    if rule.explains(start) {
      any offer in result {
        offer.kind() == rule.kind() and offer.length() <= rule.length()
      }
    }
  }

  claim every kind: Kind {
    any offer in result { offer.kind() == kind }
  }

  ranked = explanations(start).sorted_by(it => (it.length(), Int(it.kind())))

  // Repeating the whole start always explains it, so no longer motif could come first.
  prove ranked.has(Rule { motif: start, manner: :repeat })
  prove ranked.has(Rule { motif: start, manner: :mirror(:on_a_bead) })
  prove ranked.has(Rule { motif: start, manner: :grow(Growth { marks: 1, step: 1 }) })
  prove every rule in ranked { ranked[0].length() <= rule.length() }

  var found: List<Rule> = [ranked[0]]
  for at, rule in ranked {
    invariant every offer in found {
      every later in ranked[at..] { not is_ahead(later, offer) }
    }

    invariant every earlier in ranked[..at] {
      any offer in found {
        offer.kind() == earlier.kind() and offer.length() <= earlier.length()
      }
    }

    if not found.any(offer => offer.kind() == rule.kind()) { found.push(rule) }
  }

  found
}

spec fn is_ahead(a: Rule, b: Rule) -> Bool {
  a.length() < b.length() or (a.length() == b.length() and Int(a.kind()) < Int(b.kind()))
}

// A pattern begins with its motif, so the only motifs worth trying are the start's own beginnings.
fn explanations(start: Beads) -> List<Rule> {
  claim every rule in result { rule.explains(start) }
  claim every rule: Rule {
    if rule.explains(start) and rule.motif.size <= start.size { result.has(rule) }
  }

  manners = all_manners()
  var found = List<Rule>()
  for size in 1..=start.size {
    invariant every rule: Rule {
      if rule.explains(start) and rule.motif.size < size { found.has(rule) }
    }

    motif = start[..size].list()

    // No other motif of this size could explain the start.
    prove every rule: Rule {
      if rule.explains(start) and rule.motif.size == size { rule.motif == motif }
    }

    spec earlier = found
    for at, manner in manners {
      invariant every rule in earlier { found.has(rule) }
      invariant every rule: Rule {
        if rule.explains(start) and rule.motif == motif and manners[..at].has(rule.manner) {
          found.has(rule)
        }
      }

      if not manner.suits(size) { continue }
      rule = Rule { motif, manner }
      if rule.explains(start) { found.push(rule) }
    }
  }

  found
}

// Where the start doesn't show which bead grows, the order here makes it the last one.
fn all_manners() -> List<Manner> {
  claim every manner: Manner { result.has(manner) }

  var manners: List<Manner> = [:repeat, :mirror(:on_a_bead), :mirror(:between_beads)]
  for step in 1..=largest_step {
    for marks in reverse 0..256 {
      invariant every growth: Growth {
        if growth.step < step or (growth.step == step and growth.marks >= marks) {
          manners.has(:grow(growth))
        }
      }

      manners.push(:grow(Growth { marks: u8(marks), step }))
    }
  }

  manners
}
