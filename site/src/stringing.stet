// Strings one strand: the longest stretch of its pattern that both the curve and the jar allow.
import ./bead { Bead, narrowest, widest }
import ./centering { batch_for, follows }
import ./curve { Curve }
import ./fitting { Fit, fit_centered, fit_anywhere }
import ./jar { Jar }
import ./rule { Rule, longest_run }
import ./supply { Batch, accounts_for, is_paired, replaces_only_what_ran_out }

pub data Strung { reach: Size, batch: Batch, fit: Fit } where fit.centers.size == batch.slots.size

// More beads can fit where fewer didn't, since they may get narrower substitutes or sit better in a
// bend. A repeat's ends come around within this many beads, and its substitutes with them.
pub const lookahead = longest_run

pub fn string(rule: Rule, curve: Curve, jar: Jar) -> Strung {
  claim accounts_for(result.batch, jar, 1)
  claim if rule.manner is :mirror(_) { is_paired(result.batch.slots) }
  claim replaces_only_what_ran_out(result.batch, rule.beads_at_a_time())
  claim follows(rule, result.batch)

  var best = search(rule, curve, jar).evened(rule, curve), misses = 0
  while misses < (if best.could_take_more(rule) { lookahead } else { 1 }) {
    if attempt(rule, best.reach + misses + 1, curve, jar) is some(longer) {
      (best, misses) = (longer.evened(rule, curve), 0)
    } else {
      misses += 1
    }
  }

  best
}

fn Strung.could_take_more(self, rule: Rule) -> Bool {
  @has_room(rule) and not has_run_out(@batch.left, rule)
}

// Whether it's the jar that stops the strand from being any longer, rather than the curve.
pub fn Strung.is_cut_short(self, rule: Rule) -> Bool {
  @has_room(rule) and has_run_out(@batch.left, rule)
}

// The bare thread is longer than the widest bead. A mirror needs that much at each end.
fn Strung.has_room(self, rule: Rule) -> Bool {
  bare = if rule.kind() == :mirror { min(@fit.before, @fit.after) } else { @fit.bare() }
  bare > F64(widest)
}

// A jar of odd beads has run out for a mirrored strand, though it isn't empty.
pub fn has_run_out(jar: Jar, rule: Rule) -> Bool {
  jar.beads().all(bead => jar.amount(bead) < rule.beads_at_a_time())
}

// A substitute may be another size than the bead that it replaces, so the beads have to be chosen
// before they can be measured. This tries a reach, and halves the range that's left. It can stop
// short of a longer strand, so `string` looks further.
fn search(rule: Rule, curve: Curve, jar: Jar) -> Strung {
  var best = attempt(rule, 0, curve, jar)
    else Strung { reach: 0, batch: Batch { slots: [], left: jar }, fit: Fit.empty(curve) }
  var too_long = (curve.length / F64(narrowest)).to_int_clamped(0, jar.total()) + 2
  while too_long - best.reach > 1 {
    reach = (best.reach + too_long) / 2
    if attempt(rule, reach, curve, jar) is some(found) { best = found } else { too_long = reach }
  }

  best
}

fn attempt(rule: Rule, reach: Size, curve: Curve, jar: Jar) -> Strung? {
  batch = try batch_for(rule, reach, jar)
  Strung { reach, batch, fit: try fit_for(rule, curve, batch.beads()) }
}

// A mirror has to turn at the middle of the curve, so its beads can't slide.
fn fit_for(rule: Rule, curve: Curve, beads: [Bead]) -> Fit? {
  if rule.kind() == :mirror { fit_centered(curve, beads) } else { fit_anywhere(curve, beads) }
}

fn Strung.evened(take self, rule: Rule, curve: Curve) -> Strung {
  if rule.kind() != :mirror { @fit = @fit.evened(curve, @batch.beads()) }
  self
}
