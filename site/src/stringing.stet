// Strings one strand: the longest stretch of its pattern that both the curve and the jar allow.
import ./bead { Bead, narrowest, widest }
import ./centering { batch_for }
import ./curve { Curve }
import ./fitting { Fit, fit_centered, fit_evenly }
import ./jar { Jar }
import ./rule { Rule }
import ./supply { Batch, accounts_for, is_paired }

pub data Strung { batch: Batch, fit: Fit } where fit.centers.size == batch.slots.size

pub fn string(rule: Rule, curve: Curve, jar: Jar) -> Strung {
  claim accounts_for(result.batch, jar, 1)
  claim if rule.manner is :mirror(_) { is_paired(result.batch.slots) }

  attempt(rule, longest_reach(rule, curve, jar), curve, jar)
    else Strung { batch: Batch { slots: [], left: jar }, fit: Fit.empty(curve) }
}

// Whether it's the jar that stops the strand from being any longer, rather than the curve.
pub fn Strung.is_cut_short(self, rule: Rule, curve: Curve) -> Bool {
  bare = curve.length - F64(@batch.slots.sum(slot => Int(slot.used.width)))
  bare > F64(beads_at_a_time(rule) * widest) and has_run_out(@batch.left, rule)
}

// A jar of odd beads has run out for a mirrored strand, though it isn't empty.
pub fn has_run_out(jar: Jar, rule: Rule) -> Bool {
  jar.beads().all(bead => jar.amount(bead) < beads_at_a_time(rule))
}

fn beads_at_a_time(rule: Rule) -> Int {
  if rule.kind() == :mirror { 2 } else { 1 }
}

// A substitute may be another size than the bead that it replaces, so the beads have to be chosen
// before they can be measured. This tries a reach, and halves the range that's left.
fn longest_reach(rule: Rule, curve: Curve, jar: Jar) -> Size {
  var fits = 0, too_long = (curve.length / F64(narrowest)).to_int_clamped(0, jar.total()) + 2
  while too_long - fits > 1 {
    reach = (fits + too_long) / 2
    if attempt(rule, reach, curve, jar) is none { too_long = reach } else { fits = reach }
  }

  fits
}

fn attempt(rule: Rule, reach: Size, curve: Curve, jar: Jar) -> Strung? {
  batch = try batch_for(rule, reach, jar)
  Strung { batch, fit: try fit_for(rule, curve, batch.slots.map(slot => slot.used)) }
}

// A mirror has to turn at the middle of the curve, so its beads can't slide.
fn fit_for(rule: Rule, curve: Curve, beads: [Bead]) -> Fit? {
  if rule.kind() == :mirror { fit_centered(curve, beads) } else { fit_evenly(curve, beads) }
}
