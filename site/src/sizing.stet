// Chooses the beads of a piece: a bracelet or a necklace that's made to size. Its lengths are in
// millimeters.
import ./bead { narrowest }
import ./centering { batch_for }
import ./jar { Jar }
import ./rule { Rule }
import ./supply { Batch, Slot }

pub type Length = Int where 100 <= it <= 550

// A clasp of 0 means knotted elastic.
pub type Clasp = Int where 0 <= it <= 40

// What the beader asks for.
pub data Measurements { length: Length, clasp: Clasp }

const longest_piece = 580

// A piece's sizes are numbered from 1, and each has one more bead, pair, repeat or round than the
// one before. An empty piece has a size of 0.
pub data Sized { size: Size, batch: Batch }

// Whether the piece is shorter than was asked, and the jar that it came from lacks the next size.
pub fn Sized.is_cut_short(self, rule: Rule, asked: Measurements, jar: Jar) -> Bool {
  asked.finished_length(@batch) < asked.length
    and batch_of_size(rule, asked.clasp, @size + 1, jar) is none
}

pub fn Measurements.finished_length(self, batch: Batch) -> Int { @clasp + batch.length() }

// A mirror's beads face each other in pairs, apart from its middle and this one. A middle that has
// run out is a pair too.
pub fn Sized.has_bead_at_knot(self, rule: Rule, asked: Measurements, jar: Jar) -> Bool {
  has_middle = jar.amount(rule.motif[rule.motif.size - 1]) > 0
  rule.manner == :mirror(:on_a_bead)
    and asked.clasp == 0
    and @size > 0
    and has_middle == (@batch.slots.size % 2 == 0)
}

// A substitute may be another width than the bead that it replaces, so a larger size can be shorter
// than a smaller one. Each has to be supplied before it can be measured.
pub fn nearest_size(rule: Rule, asked: Measurements, jar: Jar) -> Sized {
  var best = Sized { size: 0, batch: Batch { slots: [], left: jar } }, limit = longest_piece
  for size in 1..=longest_piece / narrowest {
    if asked.clasp + narrowest * size * beads_per_size(rule, asked.clasp) > limit { break }
    batch = batch_of_size(rule, asked.clasp, size, jar) else break
    length = asked.finished_length(batch)

    // Two sizes of a one-bead mirror can be the same beads. The later is kept, so that the next
    // size is always a larger one.
    if length <= limit and (best.size == 0 or rank(asked, batch) <= rank(asked, best.batch)) {
      best = Sized { size, batch }
      limit = min(longest_piece, asked.length + (length - asked.length).abs())
    }
  }

  best
}

// The nearest comes first, then the longer, and then the one with fewer beads.
fn rank(asked: Measurements, batch: Batch) -> (Int, Int, Int) {
  length = asked.finished_length(batch)
  ((length - asked.length).abs(), -length, batch.slots.size)
}

// The beads of one size, or none if the jar has too few.
fn batch_of_size(rule: Rule, clasp: Clasp, size: Size, jar: Jar) -> Batch? {
  require size > 0

  count = size * beads_per_size(rule, clasp)
  match rule.manner {
    :repeat | :grow(_) => batch_for(rule, count, jar)
    :mirror(:between_beads) => batch_for(rule, if clasp > 0 { size } else { count / 2 }, jar)
    :mirror(:on_a_bead) => if clasp > 0 {
      batch_for(rule, size - 1, jar)
    } else if count % 2 == 1 {
      batch_for(rule, count / 2, jar)
    } else {
      with_bead_at_knot(rule, count / 2 - 1, jar)
    }
  }
}

// With a clasp, a piece can end anywhere. Without one, it takes its pattern in whole rounds.
fn beads_per_size(rule: Rule, clasp: Clasp) -> Int {
  if clasp > 0 { return 1 }
  match rule.manner {
    :repeat => rule.motif.size
    :mirror(:between_beads) => 2 * rule.motif.size
    :mirror(:on_a_bead) => max(1, 2 * rule.motif.size - 2)
    :grow(_) => 1
  }
}

// A mirror that reaches this far on each side of its middle, and the bead that joins its ends.
fn with_bead_at_knot(rule: Rule, reach: Size, jar: Jar) -> Batch? {
  (middle, last) = (rule.motif[rule.motif.size - 1], rule.bead_at(rule.motif.size + reach))
  var left = jar
  is_kept_for_middle = last == middle and jar.amount(middle) == 1

  // A substitute at the knot would have no partner, so a pair takes that bead's place.
  if is_kept_for_middle or not left.take_out(last, 1) { return batch_for(rule, reach + 1, jar) }

  var batch = try batch_for(rule, reach, left)
  batch.slots.push(Slot { wanted: last, used: last })
  batch
}
