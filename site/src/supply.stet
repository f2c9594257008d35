// Takes a strand's beads out of the jar, and plans substitutes for those that run short.
import ./bead { Bead }
import ./jar { BeadsAtATime, Jar, in_pairs, serves_while_any_bead_lasts, singly }

// A place on a strand: the bead that the pattern asks for, and the one that goes there.
pub data Slot { wanted: Bead, used: Bead }

pub fn Slot.is_substitute(self) -> Bool { @used != @wanted }

// The beads for one strand, and what's left in the jar afterward.
pub data Batch { slots: List<Slot>, left: Jar }

pub fn Batch.beads(self) -> List<Bead> { @slots.map(slot => slot.used) }

// What the beads measure once they're strung, in millimeters.
pub fn Batch.length(self) -> Int { @slots.sum(slot => Int(slot.used.width)) }

// Every bead that was in the jar is now either on the strand or still in the jar. This is about one
// copy of a strand, and its share of the jar. `Plan.new` counts the copies.
pub spec fn accounts_for(batch: Batch, jar: Jar) -> Bool {
  accounts_for_servings(batch, jar, singly)
}

// The same, where each slot may stand for a pair, as it does on one side of a mirror.
spec fn accounts_for_servings(batch: Batch, jar: Jar, at_a_time: BeadsAtATime) -> Bool {
  every bead: Bead {
    batch.left.amount(bead) + at_a_time * batch.slots.count(slot => slot.used == bead)
      == jar.amount(bead)
  }
}

// The strand reads the same from both ends, and no substitute is alone in the middle.
pub spec fn is_paired(slots: [Slot]) -> Bool {
  every i in 0..slots.size {
    opposite = slots.size - 1 - i
    slots[i] == slots[opposite] and (i != opposite or slots[i].used == slots[i].wanted)
  }
}

// A bead is only replaced once there's none of it, or no pair for a strand that takes pairs. That's
// never because the strand has spent it as a substitute for another.
pub spec fn replaces_only_what_ran_out(batch: Batch, at_a_time: BeadsAtATime) -> Bool {
  every slot in batch.slots {
    if slot.used != slot.wanted {
      batch.left.amount(slot.wanted) < at_a_time
        and every other in batch.slots { other.used != slot.wanted or other.wanted == slot.wanted }
    }
  }
}

// Takes a bead, or a matching pair, for each wanted bead, or returns none if the jar has too few.
// The earlier places get the real beads.
pub fn supply(jar: Jar, wanted: [Bead], at_a_time: BeadsAtATime) -> Batch? {
  claim (result is none) == (wanted.size > jar.servings(at_a_time))
  claim if result is some(batch) { accounts_for_servings(batch, jar, at_a_time) }
  claim if result is some(batch) { batch.slots.map(slot => slot.wanted) == wanted }
  claim if result is some(batch) { replaces_only_what_ran_out(batch, at_a_time) }

  // The real beads are set aside first, so that no substitute takes one that the pattern needs.
  var left = jar
  reserved = set_aside(edit left, wanted, at_a_time)

  var slots = List<Slot>(), stand_ins = StandIns { in_sight: Set.of(wanted) }
  for i, bead in wanted {
    invariant every kind: Bead {
      taken = slots.count(slot => slot.used == kind) + reserved[i..].count(it => it == some(kind))
      left.amount(kind) + at_a_time * taken == jar.amount(kind)
    }

    invariant every at in 0..wanted.size {
      reserved[at] is not none or left.amount(wanted[at]) < at_a_time
    }

    invariant slots.size == i and every at in 0..i {
      slots[at].wanted == wanted[at]
        and (slots[at].used == wanted[at]) == (reserved[at] is not none)
    }

    invariant every slot in slots {
      every at in 0..wanted.size {
        reserved[at] is not none or slot.used != wanted[at] or slot.wanted == wanted[at]
      }
    }

    invariant left.servings(at_a_time) + i + reserved[i..].count(it => it is not none)
      == jar.servings(at_a_time)

    proof serves_while_any_bead_lasts(left, at_a_time)

    if reserved[i] is some(real) {
      slots.push(Slot { wanted: bead, used: real })
      continue
    }

    used = try stand_ins.choose(bead, left, at_a_time)
    if not left.take_out(used, at_a_time) { return none }
    slots.push(Slot { wanted: bead, used })
  }

  Batch { slots, left }
}

// Takes out each wanted bead that the jar still has, and gives none for the others.
pub fn set_aside(edit jar: Jar, wanted: [Bead], at_a_time: BeadsAtATime) -> List<Bead?> {
  claim every kind: Bead {
    jar.amount(kind) + at_a_time * result.count(it => it == some(kind)) == old jar.amount(kind)
  }

  claim jar.servings(at_a_time) + result.count(it => it is not none) == old jar.servings(at_a_time)
  claim result.size == wanted.size
  claim every i, bead in wanted {
    result[i] == some(bead) or (result[i] is none and jar.amount(bead) < at_a_time)
  }

  var reserved = List<Bead?>()
  for i, bead in wanted {
    reserved.push(if jar.take_out(bead, at_a_time) { bead } else { none })
  }

  reserved
}

// A strand's middle costs the jar a pair, unless there's an odd bead of that kind.
pub spec fn pairs_for_middle(jar: Jar, middle: Bead?) -> Int {
  if middle is some(bead) and jar.amount(bead) % 2 == 0 { 1 } else { 0 }
}

// Supplies a strand that has `middle` in its center, and `outward` on each side of that. The real
// beads stay near the center, and the substitutes go toward the ends.
pub fn supply_mirrored(jar: Jar, middle: Bead?, outward: [Bead]) -> Batch? {
  claim if result is some(batch) { accounts_for(batch, jar) and is_paired(batch.slots) }
  claim if result is some(batch) { replaces_only_what_ran_out(batch, in_pairs) }

  claim (result is none) == (outward.size + pairs_for_middle(jar, middle) > jar.servings(in_pairs))

  // The middle bead is doubled only if the jar has none of it.
  spec center_size = if middle is some(bead) {
    if jar.amount(bead) > 0 { 1 } else { 2 }
  } else {
    0
  }

  claim if result is some(batch) {
    batch.slots.size == center_size + 2 * outward.size
      and (every i in 0..center_size { middle == batch.slots[outward.size + i].wanted })
      and every i, bead in outward { batch.slots[outward.size + center_size + i].wanted == bead }
  }

  var left = jar, center = List<Slot>(), pairs = outward.list()
  if middle is some(bead) {
    if left.take_out(bead, 1) {
      center.push(Slot { wanted: bead, used: bead })
    } else {
      // A substitute here would have no partner, so a pair takes the middle bead's place.
      pairs.insert(0, bead)
    }
  }

  side = try supply(left, pairs, in_pairs)
  Batch { slots: side.slots.reversed() + center + side.slots, left: side.left }
}

// The substitutes that one strand has chosen so far, and every bead that already shows on it.
data StandIns { latest: Map<Bead, Bead> = Map(), in_sight: Set<Bead> }

// A bead that's already on the strand would blur the pattern, so it counts as this much less alike.
const blur_penalty = 200.0

// Keeps to the same substitute for as long as it lasts, and then finds the next most alike.
fn StandIns.choose(edit self, wanted: Bead, jar: Jar, at_a_time: BeadsAtATime) -> Bead? {
  claim if result is some(bead) {
    jar.amount(bead) >= at_a_time
  } else {
    every bead: Bead { jar.amount(bead) < at_a_time }
  }

  if @latest.get(wanted) is some(bead) and jar.amount(bead) >= at_a_time { return bead }

  best = try jar.with_at_least(at_a_time).min_by(bead => {
    blur = if @in_sight.has(bead) { blur_penalty } else { 0.0 }
    (wanted.difference(bead) + blur, bead.rank())
  })

  @latest[wanted] = best
  @in_sight.add(best)
  best
}
