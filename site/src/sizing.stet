// Chooses the beads of a piece: a bracelet or a necklace that's made to size. Its lengths are in
// millimeters.
import ./bead { narrowest }
import ./centering { batch_for, follows }
import ./jar { Jar }
import ./rule { Rule }
import ./supply {
  Batch, Slot, accounts_for, is_paired, pairs_for_middle, replaces_only_what_ran_out,
}

pub type Length = Int where 100 <= it <= 550

// A clasp of 0 means knotted elastic.
pub type Clasp = Int where 0 <= it <= 40

// What the beader asks for.
pub data Measurements { length: Length, clasp: Clasp }

const longest_piece = 580

// Any larger size would be too long, even in the narrowest beads.
const last_size = longest_piece / narrowest

// A piece's sizes are numbered from 1, and each has one more bead, pair, repeat or round than the
// one before. An empty piece has a size of 0.
pub data Sized { size: Size, batch: Batch }

// Whether the piece is shorter than was asked, and the jar that it came from lacks the next size.
pub fn Sized.is_cut_short(self, rule: Rule, asked: Measurements, jar: Jar) -> Bool {
  asked.finished_length(@batch) < asked.length
    and batch_of_size(rule, asked.clasp, @size + 1, jar) is none
}

pub fn Measurements.finished_length(self, batch: Batch) -> Int { @clasp + batch.length() }

// Of all the sizes up to 58 cm, none is better than this one. It's only empty if there's none.
pub spec fn is_nearest(sized: Sized, rule: Rule, asked: Measurements, jar: Jar) -> Bool {
  (sized.size == 0) == sized.batch.slots.is_empty()
    and asked.finished_length(sized.batch) <= 580
    and (sized.size == 0 or is_size(sized, rule, asked.clasp, jar))
    and every size: Size { size == 0 or is_no_better(size, sized, rule, asked, jar) }
}

spec fn is_size(sized: Sized, rule: Rule, clasp: Clasp, jar: Jar) -> Bool {
  sized.size > 0
    and batch_of_size(rule, clasp, sized.size, jar) is some(batch)
    and identical(batch, sized.batch)
}

spec fn is_no_better(size: Size, sized: Sized, rule: Rule, asked: Measurements, jar: Jar) -> Bool {
  if size == 0 { return true }
  other = batch_of_size(rule, asked.clasp, size, jar) else return true
  (own, rival) = (asked.finished_length(sized.batch), asked.finished_length(other))
  (own_miss, rival_miss) = ((own - asked.length).abs(), (rival - asked.length).abs())
  rival > 580
    or (sized.size > 0
      and own_miss <= rival_miss
      and (own_miss < rival_miss or own >= rival)
      and (own != rival or sized.batch.slots.size <= other.slots.size))
}

// With a clasp, the beads are centered as on a drawn strand. With none, a repeat or a mirror has to
// meet itself too.
pub spec fn keeps_its_pattern(sized: Sized, rule: Rule, asked: Measurements, jar: Jar) -> Bool {
  (slots, size) = (sized.batch.slots, rule.motif.size)
  is_centered = follows(rule, sized.batch) and (rule.manner is not :mirror(_) or is_paired(slots))
  if asked.clasp > 0 or slots.is_empty() { return is_centered }
  match rule.manner {
    :grow(_) => is_centered
    :repeat => slots.size % size == 0
      and every i, slot in slots { slot.wanted == rule.motif[i % size] }
    :mirror(:between_beads) => is_centered and slots.size % (2 * size) == 0
    :mirror(:on_a_bead) =>
      turns_at_the_knot(slots, sized.has_bead_at_knot(rule, asked, jar), rule, jar)
  }
}

// From the foot, the pattern runs to one of its turns at the last bead, and comes back the same
// way.
spec fn turns_at_the_knot(slots: [Slot], has_bead_at_knot: Bool, rule: Rule, jar: Jar) -> Bool {
  last = slots.last() else return false
  paired = slots.size - (if has_bead_at_knot { 1 } else { 0 })
  (foot, turn) = (paired / 2, rule.motif.size - 1)
  is_paired(slots[..paired])
    and (every i in foot..slots.size { slots[i].wanted == rule.bead_at(turn + i - foot) })
    and (turn == 0 or (slots.size - 1 - foot) % turn == 0)
    // The bead at the knot only gives way to a pair if the middle leaves none of it.
    and if has_bead_at_knot {
      last.used == last.wanted
    } else {
      turn == 0 or jar.amount(last.wanted) <= (if last.wanted == rule.motif[turn] { 1 } else { 0 })
    }
}

// A mirror's beads face each other in pairs, apart from its middle and this one. A middle that has
// run out is a pair too.
pub fn Sized.has_bead_at_knot(self, rule: Rule, asked: Measurements, jar: Jar) -> Bool {
  has_middle = jar.amount(rule.motif[rule.motif.size - 1]) > 0
  rule.manner == :mirror(:on_a_bead)
    and asked.clasp == 0
    and @size > 0
    and has_middle == (@batch.slots.size % 2 == 0)
}

// A substitute may be another width than the bead that it replaces, so a larger size can be shorter
// than a smaller one. Each has to be supplied before it can be measured.
pub fn nearest_size(rule: Rule, asked: Measurements, jar: Jar) -> Sized {
  claim is_nearest(result, rule, asked, jar)
  claim keeps_its_pattern(result, rule, asked, jar)
  claim accounts_for(result.batch, jar)
  claim replaces_only_what_ran_out(result.batch, rule.beads_at_a_time())

  var best = Sized { size: 0, batch: Batch { slots: [], left: jar } }, limit = longest_piece
  for size in 1..=last_size {
    invariant best.size == 0 or is_size(best, rule, asked.clasp, jar)
    invariant best.size > 0 or identical(best.batch, Batch { slots: [], left: jar })
    invariant asked.finished_length(best.batch) <= longest_piece
    invariant limit
      == if best.size == 0 {
        longest_piece
      } else {
        min(longest_piece, asked.length + (asked.finished_length(best.batch) - asked.length).abs())
      }

    invariant every smaller: Size {
      smaller >= size or is_no_better(smaller, best, rule, asked, jar)
    }

    if asked.clasp + narrowest * size * beads_per_size(rule, asked.clasp) > limit { break }
    batch = batch_of_size(rule, asked.clasp, size, jar) else {
      prove every larger in size..=last_size {
        batch_of_size(rule, asked.clasp, larger, jar) is none
      } by {
        larger_sizes_cost_more(rule, asked.clasp, jar, size, larger)
      }

      break
    }

    length = asked.finished_length(batch)

    // Two sizes of a one-bead mirror can be the same beads. The later is kept, so that the next
    // size is always a larger one.
    if length <= limit and (best.size == 0 or rank(asked, batch) <= rank(asked, best.batch)) {
      best = Sized { size, batch }
      limit = min(longest_piece, asked.length + (length - asked.length).abs())
    }
  }

  best
}

// The nearest comes first, then the longer, and then the one with fewer beads.
fn rank(asked: Measurements, batch: Batch) -> (Int, Int, Int) {
  length = asked.finished_length(batch)
  ((length - asked.length).abs(), -length, batch.slots.size)
}

// The beads of one size, or none if the jar has too few.
fn batch_of_size(rule: Rule, clasp: Clasp, size: Size, jar: Jar) -> Batch? {
  require size > 0
  claim (result is none)
    == (servings_for(rule, clasp, size, jar) > jar.servings(rule.beads_at_a_time()))
  claim if result is some(batch) { accounts_for(batch, jar) }
  claim if result is some(batch) { replaces_only_what_ran_out(batch, rule.beads_at_a_time()) }
  claim if result is some(batch) {
    batch.length() >= narrowest * size * beads_per_size(rule, clasp)
  }

  claim if result is some(batch) {
    keeps_its_pattern(Sized { size, batch }, rule, Measurements { length: 100, clasp }, jar)
  }

  count = size * beads_per_size(rule, clasp)
  match rule.manner {
    :repeat | :grow(_) => batch_for(rule, count, jar)
    :mirror(:between_beads) => batch_for(rule, if clasp > 0 { size } else { count / 2 }, jar)
    :mirror(:on_a_bead) => if clasp > 0 {
      batch_for(rule, size - 1, jar)
    } else if count % 2 == 1 {
      batch_for(rule, count / 2, jar)
    } else {
      with_bead_at_knot(rule, count / 2 - 1, jar)
    }
  }
}

// How many beads, or pairs, a size costs the jar.
spec fn servings_for(rule: Rule, clasp: Clasp, size: Size, jar: Jar) -> Int {
  count = size * beads_per_size(rule, clasp)
  :mirror(turn) = rule.manner else return count
  if turn == :between_beads {
    return if clasp > 0 { size } else { count / 2 }
  }

  middle = rule.motif[rule.motif.size - 1]
  if clasp > 0 { return size - 1 + pairs_for_middle(jar, middle) }

  // The bead at the knot costs a pair, unless the middle leaves an odd one of its kind.
  last = rule.bead_at(rule.motif.size - 1 + count / 2)
  left = jar.amount(last) - (if last == middle { 1 } else { 0 })
  count / 2 + pairs_for_middle(jar, middle) - (if count % 2 == 0 and left % 2 == 1 { 1 } else { 0 })
}

// So a jar that can't supply one size can't supply a larger one.
proof fn larger_sizes_cost_more(rule: Rule, clasp: Clasp, jar: Jar, size: Size, larger: Size) {
  require size <= larger <= last_size
  claim servings_for(rule, clasp, size, jar) <= servings_for(rule, clasp, larger, jar)
}

// With a clasp, a piece can end anywhere. Without one, it takes its pattern in whole rounds.
fn beads_per_size(rule: Rule, clasp: Clasp) -> Int {
  if clasp > 0 { return 1 }
  match rule.manner {
    :repeat => rule.motif.size
    :mirror(:between_beads) => 2 * rule.motif.size
    :mirror(:on_a_bead) => max(1, 2 * rule.motif.size - 2)
    :grow(_) => 1
  }
}

// A mirror that reaches this far on each side of its middle, and the bead that joins its ends.
fn with_bead_at_knot(rule: Rule, reach: Size, jar: Jar) -> Batch? {
  (middle, last) = (rule.motif[rule.motif.size - 1], rule.bead_at(rule.motif.size + reach))
  var left = jar
  is_kept_for_middle = last == middle and jar.amount(middle) == 1

  // A substitute at the knot would have no partner, so a pair takes that bead's place.
  if is_kept_for_middle or not left.take_out(last, 1) { return batch_for(rule, reach + 1, jar) }

  var batch = try batch_for(rule, reach, left)
  batch.slots.push(Slot { wanted: last, used: last })
  batch
}
