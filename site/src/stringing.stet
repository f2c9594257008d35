// Strings one strand: a stretch of its pattern, for as far as the curve and the jar allow.
import ./bead { Bead, narrowest, widest }
import ./centering { batch_for, follows, reach_of, with_one_more }
import ./curve { Curve }
import ./fitting { Fit, fit_anywhere, fit_mirrored, holds_any_bead }
import ./jar { Jar, serves_while_any_bead_lasts, singly }
import ./rule { Rule, longest_run }
import ./supply { Batch, accounts_for, is_paired, replaces_only_what_ran_out }

pub data Strung { reach: Size, batch: Batch, fit: Fit } where fit.centers.size == batch.slots.size

// More beads can fit where fewer didn't, since they may get narrower substitutes or sit better in a
// bend. A repeat's ends come around within this many beads, and its substitutes with them.
const lookahead = longest_run

// The beads are those that the rule asks for at this reach, as far as this jar has them.
pub spec fn is_supplied(strung: Strung, rule: Rule, jar: Jar) -> Bool {
  batch = strung.batch
  accounts_for(batch, jar)
    and (rule.manner is not :mirror(_) or is_paired(batch.slots))
    and replaces_only_what_ran_out(batch, rule.beads_at_a_time())
    and follows(rule, batch)
    and strung.reach == reach_of(rule, batch.slots.size)
}

// One more bead, or pair, couldn't be strung. And if there are both thread and beads to spare, then
// neither could any number up to `lookahead`.
pub spec fn fills(strung: Strung, rule: Rule, curve: Curve, jar: Jar) -> Bool {
  bare = if rule.manner is :mirror(_) {
    min(strung.fit.before, strung.fit.after)
  } else {
    strung.fit.before + strung.fit.after
  }

  has_spare = any bead: Bead { strung.batch.left.amount(bead) >= rule.beads_at_a_time() }
  most = if bare > F64(widest) and has_spare { lookahead } else { 1 }
  every reach: Size {
    if strung.reach < reach <= strung.reach + most { is_too_long(rule, reach, curve, jar) }
  }
}

// A mirror's middle is a bead by itself, which is strung even if no pair can go beside it.
pub spec fn keeps_its_middle(strung: Strung, rule: Rule, curve: Curve, jar: Jar) -> Bool {
  rule.manner != :mirror(:on_a_bead)
    or strung.batch.slots.size > 0
    or is_too_long(rule, 0, curve, jar)
}

// A strand that could hold any one bead is only empty if the jar is. A mirror may need two, and
// whether those fit is only tested.
pub spec fn is_never_left_bare(strung: Strung, rule: Rule, curve: Curve) -> Bool {
  rule.manner is :mirror(_)
    or not holds_any_bead(curve)
    or strung.batch.slots.size > 0
    or every bead: Bead { strung.batch.left.amount(bead) == 0 }
}

// The jar has too few beads for this reach, or those that it gives don't fit on the curve.
spec fn is_too_long(rule: Rule, reach: Size, curve: Curve, jar: Jar) -> Bool {
  batch = batch_for(rule, reach, jar) else return true
  if rule.manner is :mirror(_) {
    fit_mirrored(curve, batch.beads()) is none
  } else {
    fit_anywhere(curve, batch.beads()) is none
  }
}

spec fn must_take_one(rule: Rule, curve: Curve, jar: Jar) -> Bool {
  rule.manner is not :mirror(_) and holds_any_bead(curve) and jar.servings(singly) > 0
}

pub fn string(rule: Rule, curve: Curve, jar: Jar) -> Strung {
  claim is_supplied(result, rule, jar)
  claim fills(result, rule, curve, jar)
  claim is_never_left_bare(result, rule, curve)
  claim keeps_its_middle(result, rule, curve, jar)

  var best = search(rule, curve, jar).evened(rule, curve), misses = 0
  while misses < (if best.could_take_more(rule) { lookahead } else { 1 }) {
    invariant every reach: Size {
      if best.reach < reach <= best.reach + misses { is_too_long(rule, reach, curve, jar) }
    }

    invariant misses == 0 or best.reach > 0 or not must_take_one(rule, curve, jar)

    if attempt(rule, best.reach + misses + 1, curve, jar) is some(longer) {
      (best, misses) = (longer.evened(rule, curve), 0)
    } else {
      misses += 1
    }
  }

  proof serves_while_any_bead_lasts(jar, singly)
  best
}

// There are beads to spare, and the bare thread is longer than the widest. A mirror needs that much
// at each end.
fn Strung.could_take_more(self, rule: Rule) -> Bool {
  bare = if rule.kind() == :mirror { min(@fit.before, @fit.after) } else { @fit.bare() }
  bare > F64(widest) and not has_run_out(@batch.left, rule)
}

// Whether it's the jar that stops the strand from being any longer, rather than the curve.
pub fn Strung.is_cut_short(self, rule: Rule, curve: Curve) -> Bool {
  has_run_out(@batch.left, rule)
    and fit_for(rule, curve, with_one_more(rule, @reach, @batch.beads())) is not none
}

// A jar of odd beads has run out for a mirrored strand, though it isn't empty.
pub fn has_run_out(jar: Jar, rule: Rule) -> Bool {
  claim result == every bead: Bead { jar.amount(bead) < rule.beads_at_a_time() }

  jar.beads().all(bead => jar.amount(bead) < rule.beads_at_a_time())
}

// A substitute may be another size than the bead that it replaces, so the beads have to be chosen
// before they can be measured. This tries a reach, and halves the range that's left. It can stop
// short of a longer strand, so `string` looks further.
fn search(rule: Rule, curve: Curve, jar: Jar) -> Strung {
  claim is_supplied(result, rule, jar) and keeps_its_middle(result, rule, curve, jar)

  var best = attempt(rule, 0, curve, jar)
    else Strung { reach: 0, batch: Batch { slots: [], left: jar }, fit: Fit.empty(curve) }
  var too_long = (curve.length / F64(narrowest)).to_int_clamped(0, jar.total()) + 2
  while too_long - best.reach > 1 {
    reach = (best.reach + too_long) / 2
    if attempt(rule, reach, curve, jar) is some(found) { best = found } else { too_long = reach }
  }

  best
}

fn attempt(rule: Rule, reach: Size, curve: Curve, jar: Jar) -> Strung? {
  claim (result is none) == is_too_long(rule, reach, curve, jar)
  claim if result is some(strung) { strung.reach == reach and is_supplied(strung, rule, jar) }
  claim if rule.manner == :mirror(:on_a_bead) and result is some(strung) {
    strung.batch.slots.size > 0
  }

  claim if reach == 1 and must_take_one(rule, curve, jar) { result is not none }

  batch = try batch_for(rule, reach, jar)
  Strung { reach, batch, fit: try fit_for(rule, curve, batch.beads()) }
}

// A mirror has to turn at the middle of the curve, so its beads can't slide.
fn fit_for(rule: Rule, curve: Curve, beads: [Bead]) -> Fit? {
  if rule.kind() == :mirror { fit_mirrored(curve, beads) } else { fit_anywhere(curve, beads) }
}

fn Strung.evened(take self, rule: Rule, curve: Curve) -> Strung {
  claim result.reach == (old self).reach and identical(result.batch, (old self).batch)

  if rule.kind() != :mirror { @fit = @fit.evened(curve, @batch.beads()) }
  self
}
