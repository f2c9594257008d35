// Says what a rule or a row of beads is, in a beader's words.
import ./bead { Bead }
import ./plan { Made, Planned }
import ./rule { Growth, Rule }
import ./sizing { Clasp, Measurements }
import ./supply { Slot }

// Centimeters of thread to leave at each end, for a knot or a clasp.
const tail = 10

pub fn beads_text(count: Int) -> Text { count.with_noun("bead", "beads") }

pub fn names_text(beads: [Bead]) -> Text { beads.map(bead => bead.name()).join(", ") }

// This follows the rule's label, as in "Repeats every 3 beads".
pub fn rule_text(rule: Rule) -> Text {
  size = rule.motif.size
  match rule.manner {
    :repeat => if size == 1 { "one bead" } else { "every {size} beads" }
    :mirror(:on_a_bead) => "around bead {size}"
    :mirror(:between_beads) => "after bead {size}"
    :grow(growth) => "by {gains_text(rule.motif, growth)} each round"
  }
}

fn gains_text(motif: [Bead], growth: Growth) -> Text {
  var gains = Map<Text, Int>()
  for place, bead in motif {
    if growth.gain(place) > 0 {
      gains.get_or_insert(short_name(bead, motif), 0) += growth.gain(place)
    }
  }

  gains.map((name, gain) => "{gain} {name}").join(" and ")
}

// A bead goes by its color alone, unless the motif has that color in another size too.
fn short_name(bead: Bead, motif: [Bead]) -> Text {
  has_other_size = motif.any(other => other.color == bead.color and other.width != bead.width)
  if has_other_size { bead.name().lower_ascii() } else { bead.color.label.lower_ascii() }
}

pub fn in_centimeters(millimeters: Int) -> Text { "{millimeters / 10}.{millimeters % 10}" }

fn centimeters_text(millimeters: Int) -> Text { "{in_centimeters(millimeters)} cm" }

pub fn size_text(planned: Planned) -> Text {
  "{beads_text(planned.slots().size)} along {(planned.curve.length / 10.0).to_fixed(1)} cm"
}

// How many beads a strand has, how long it is, and how much thread to cut for it.
pub fn lengths_text(planned: Planned) -> Text {
  match planned.beading {
    :drawn(_) => drawn_lengths_text(planned)
    :piece(made) => piece_lengths_text(made)
  }
}

// A drawn strand's thread is cut for its curve.
fn drawn_lengths_text(planned: Planned) -> Text {
  verb = if planned.slots().size == 1 { "it measures" } else { "they measure" }
  thread = (planned.curve.length / 10.0).round_to(1).ceil().to_int_clamped()
  "{size_text(planned)}. Strung, {verb} {centimeters_text(planned.batch().length())}. "
    + cut_text(thread)
}

// A piece's thread is cut for its finished length.
pub fn piece_lengths_text(made: Made) -> Text {
  (asked, batch) = (made.asked, made.sized.batch)
  length = asked.finished_length(batch)
  "{beads_text(batch.slots.size)}. Finished length {centimeters_text(length)} "
    + "with {clasp_text(asked.clasp)} (asked for {centimeters_text(asked.length)}). "
    + cut_text(length.ceil_div(10))
}

// This follows what's said of one copy.
pub fn copies_text(planned: Planned) -> Text {
  if planned.strand.copies > 1 { " Make {planned.strand.copies} of these." } else { "" }
}

pub fn asked_text(asked: Measurements) -> Text {
  "Asked for {centimeters_text(asked.length)}, with {clasp_text(asked.clasp)}"
}

fn cut_text(centimeters: Int) -> Text { "Cut {centimeters + 2 * tail} cm of thread." }

fn clasp_text(clasp: Clasp) -> Text {
  match clasp {
    0 => "no clasp"
    8 | 11 | 18 => "an {clasp} mm clasp"
    else => "a {clasp} mm clasp"
  }
}

// This follows "ran out", since a mirrored strand has no use for odd beads.
pub fn pairs_text(rule: Rule) -> Str {
  if rule.kind() == :mirror { " of pairs" } else { "" }
}

// This is empty if the jar had all that the strand asked for, and its pattern is unbroken.
pub fn warnings_text(planned: Planned) -> Text {
  var counts = Map<Slot, Int>()
  for slot in planned.slots() {
    if slot.is_substitute() { counts.get_or_insert(slot, 0) += 1 }
  }

  var sentences = List<Text>()
  if counts.size > 0 {
    is_mirrored = planned.rule().kind() == :mirror
    swaps = counts.map((slot, count) => "{count} × {slot.used.name()} for {slot.wanted.name()}")
    sentences.push("Substitutes{if is_mirrored { ", in pairs" } else { "" }}: {swaps.join(", ")}.")
  }

  if planned.is_cut_short() {
    sentences.push("The jar ran out{pairs_text(planned.rule())} before the thread was full.")
  }

  if planned.rule().kind() == :grow and planned.fastening() == :knot {
    sentences.push("The pattern doesn't meet at the knot.")
  }

  sentences.join(" ")
}
