// Chooses which stretch of an endless pattern goes on a strand, so that it sits in the middle.
import ./bead { Bead }
import ./jar { Jar, singly }
import ./rule { Rule, Turn }
import ./supply {
  Batch, accounts_for, is_paired, pairs_for_middle, replaces_only_what_ran_out, supply,
  supply_mirrored,
}

// Each place on the strand asks for the bead that the rule has there, once it's centered.
pub spec fn follows(rule: Rule, batch: Batch) -> Bool {
  (count, size) = (batch.slots.size, rule.motif.size)
  match rule.manner {
    // The first whole repeat begins after half of the beads that are left over.
    :repeat => every i, slot in batch.slots {
      slot.wanted
        == rule.motif[(i - (if count < size { 0 } else { count % size / 2 })).floor_mod(size)]
    }
    :grow(_) => every i, slot in batch.slots { slot.wanted == rule.bead_at(i) }

    // These give the second half, from where the motif ends, and `is_paired` gives the first.
    :mirror(:between_beads) => count % 2 == 0
      and every i in 0..count / 2 { batch.slots[count / 2 + i].wanted == rule.bead_at(size + i) }
    :mirror(:on_a_bead) => (count % 2 == 1
        or count == 0
        or batch.left.amount(rule.motif[size - 1]) == 0)
      and every i in 0..count - count / 2 {
        batch.slots[count / 2 + i].wanted == rule.bead_at(size - 1 + i)
      }
  }
}

// A reach counts beads, or on a mirrored strand, the beads on each side of the middle.
pub spec fn reach_of(rule: Rule, count: Int) -> Int {
  match rule.manner {
    :mirror(:on_a_bead) => max(0, count - 1) / 2
    :mirror(:between_beads) => count / 2
    else => count
  }
}

// The beads for a strand that reaches this far, or none if the jar has too few.
pub fn batch_for(rule: Rule, reach: Size, jar: Jar) -> Batch? {
  claim if result is some(batch) { accounts_for(batch, jar) }
  claim if rule.manner is :mirror(_) and result is some(batch) { is_paired(batch.slots) }
  claim if result is some(batch) { replaces_only_what_ran_out(batch, rule.beads_at_a_time()) }
  claim if result is some(batch) { follows(rule, batch) }
  claim if rule.manner == :mirror(:on_a_bead) and result is some(batch) { batch.slots.size > 0 }
  claim if result is some(batch) { reach_of(rule, batch.slots.size) == reach }

  spec middle = if rule.manner == :mirror(:on_a_bead) { rule.motif.last() } else { none }
  claim (result is none)
    == (reach + pairs_for_middle(jar, middle) > jar.servings(rule.beads_at_a_time()))

  match rule.manner {
    :repeat => supply(jar, centered_repeats(rule.motif, reach), singly)
    :mirror(turn) => supply_mirrored(jar, middle_of(rule, turn), past_the_turn(rule, reach))

    // Growth has a beginning but no middle, so it starts where the stroke does.
    :grow(_) => supply(jar, rule.first(reach), singly)
  }
}

// The beads of a strand that reaches this far, with the bead or the pair that its rule asks for
// next.
pub fn with_one_more(rule: Rule, reach: Size, beads: [Bead]) -> List<Bead> {
  match rule.manner {
    :repeat => beads.list() + [next_repeated(rule.motif, reach)]
    :grow(_) => beads.list() + [rule.bead_at(reach)]
    :mirror(turn) => {
      if beads.is_empty() and middle_of(rule, turn) is some(middle) { return [middle] }
      next = rule.bead_at(rule.motif.size + reach)
      [next] + beads.list() + [next]
    }
  }
}

// The ends take turns to gain a bead, so it's found by comparing the two lengths.
fn next_repeated(motif: [Bead], count: Size) -> Bead {
  (shorter, longer) = (centered_repeats(motif, count), centered_repeats(motif, count + 1))
  motif.first_where(bead => longer.count(it => it == bead) > shorter.count(it => it == bead))
    else panic("a longer strand has more of some bead")
}

// The whole repeats go in the middle, and the two ends share what's left over.
fn centered_repeats(motif: [Bead], count: Size) -> List<Bead> {
  require motif.size > 0

  lead = if count < motif.size { 0 } else { count % motif.size / 2 }
  List.filled_by(count, i => motif[(i - lead).floor_mod(motif.size)])
}

// A mirrored strand is centered on the place where its start turns back.
fn middle_of(rule: Rule, turn: Turn) -> Bead? {
  if turn == :on_a_bead { rule.motif.last() } else { none }
}

fn past_the_turn(rule: Rule, count: Size) -> List<Bead> {
  List.filled_by(count, i => rule.bead_at(rule.motif.size + i))
}
