// Works out every bead of a design. All that the page draws, counts and lists comes from here.
import ./bead { Bead }
import ./board { Dot, Stroke }
import ./centering { follows }
import ./curve { Curve, Point }
import ./design { Design, Piece, Strand }
import ./fitting { Fit }
import ./jar { Jar, singly }
import ./ring { Ring }
import ./rule { Rule }
import ./sizing { Clasp, Measurements, Sized, is_nearest, keeps_its_pattern }
import ./stringing { Strung, fills, is_never_left_bare, is_supplied, keeps_its_middle }
import ./supply { Batch, Slot, accounts_for, is_paired, replaces_only_what_ran_out }

// One copy of a strand. `share` is its equal part of what the earlier strands left in the jar.
pub data Planned { strand: Strand, share: Jar, curve: Curve, beading: Beading }

// A drawn strand's beads are chosen to fill its curve. A piece's are chosen for its size, and its
// curve is then made to hold them.
pub type Beading = drawn(Strung) | piece(Made)

pub data Made { asked: Measurements, sized: Sized, fit: Fit }
  where fit.centers.size == sized.batch.slots.size

// What joins a strand's ends. A clasp's length is in millimeters.
pub type Fastening = open_ends | knot | clasp(Clasp)

fn Planned.new(strand: Strand, share: Jar) -> Planned {
  rule = strand.pattern.rule
  match strand.form {
    :drawn(stroke) => {
      curve = board.curve_of(stroke)
      Planned { strand, share, curve, beading: :drawn(stringing.string(rule, curve, share)) }
    }
    :piece(Piece { asked, center }) => {
      sized = sizing.nearest_size(rule, asked, share)
      Ring { curve, fit, .. } = ring_for(sized, rule, asked, share).placed(center)
      Planned { strand, share, curve, beading: :piece(Made { asked, sized, fit }) }
    }
  }
}

fn ring_for(sized: Sized, rule: Rule, asked: Measurements, share: Jar) -> Ring {
  at_least = if sized.is_cut_short(rule, asked, share) { asked.length } else { 0 }
  has_bead_at_knot = sized.has_bead_at_knot(rule, asked, share)
  Ring(sized.batch.beads(), has_bead_at_knot, F64(asked.clasp), F64(at_least))
}

pub fn Planned.rule(self) -> read Rule { @strand.pattern.rule }

pub fn Planned.batch(self) -> read Batch {
  match @beading {
    :drawn(strung) => strung.batch
    :piece(made) => made.sized.batch
  }
}

pub fn Planned.slots(self) -> [Slot] { @batch().slots }

pub fn Planned.fit(self) -> read Fit {
  match @beading {
    :drawn(strung) => strung.fit
    :piece(made) => made.fit
  }
}

pub fn Planned.fastening(self) -> Fastening {
  match @beading {
    :drawn(_) => :open_ends
    :piece(made) => if made.asked.clasp == 0 { :knot } else { :clasp(made.asked.clasp) }
  }
}

// Takes the beads for every copy out of the jar that they shared.
fn Planned.take_from(self, edit jar: Jar) {
  proved require every bead: Bead { @takes(bead) <= jar.amount(bead) }
  claim every bead: Bead { jar.amount(bead) == old jar.amount(bead) - @takes(bead) }
  claim never panics

  for slot in @slots() {
    if not jar.take_out(slot.used, @strand.copies) { panic("each copy keeps to its share") }
  }
}

pub fn Planned.substitutes(self) -> Int { @slots().count(slot => slot.is_substitute()) }

pub fn Planned.is_cut_short(self) -> Bool {
  match @beading {
    :drawn(strung) => strung.is_cut_short(@rule(), @curve)
    :piece(made) => made.sized.is_cut_short(@rule(), made.asked, @share)
  }
}

// The thread runs the whole curve, except that it stops at each end of a clasp.
pub fn Planned.thread(self) -> Curve {
  if @fastening() is :clasp(length) { @curve.trimmed(F64(length) / 2.0) } else { @curve }
}

// Where the strand lies, for a new shape to keep clear of.
pub fn Planned.stroke(self) -> Stroke {
  if @strand.form is :drawn(stroke) { stroke } else { board.stroke_of(@curve) }
}

// `spare` is what the strands leave in the jar, and `left` is what the loose beads leave of that.
// A loose bead is none if the strands have since taken it.
pub data Plan { strands: List<Planned>, spare: Jar, loose: List<Bead?>, left: Jar }

pub fn Plan.new(design: Design) -> Plan {
  // The design never uses more of a bead than the jar holds, and no bead goes missing.
  claim every bead: Bead { on_board(result, bead) <= design.jar.amount(bead) }
  claim every bead: Bead {
    on_board(result, bead) + result.left.amount(bead) == design.jar.amount(bead)
  }

  claim every bead: Bead {
    on_strands(result.strands, bead) + result.spare.amount(bead) == design.jar.amount(bead)
  }

  // Each bead that she has placed is counted as loose, unless the jar has none left for it.
  claim result.loose.size == design.loose_beads().size
  claim every i, bead in design.loose_beads() {
    result.loose[i] == some(bead) or (result.loose[i] is none and result.left.amount(bead) == 0)
  }

  // Earlier strands get first pick: each one's copies have equal shares of what those before it
  // left.
  claim result.strands.map(planned => planned.strand) == design.strands
  claim every i, planned in result.strands {
    planned.has_share_after(result.strands[..i], design.jar)
      and accounts_for(planned.batch(), planned.share)
  }

  claim every planned in result.strands {
    if planned.strand.form is :drawn(stroke) { planned.is_strung_along(stroke) }
  }

  // Each piece is the nearest size that its share allows, and its pattern is unbroken.
  claim every planned in result.strands {
    if planned.strand.form is :piece(piece) { planned.is_made_to(piece.asked) }
  }

  // A bead is only replaced once it has run out, or on a mirrored strand, once there's no pair of
  // it.
  claim every planned in result.strands {
    replaces_only_what_ran_out(planned.batch(), planned.rule().beads_at_a_time())
  }

  // So the beader never threads a substitute while her jar has the real bead for every copy.
  claim every planned in result.strands {
    every slot in planned.slots() {
      slot.used == slot.wanted
        or result.spare.amount(slot.wanted)
          < planned.strand.copies * planned.rule().beads_at_a_time()
    }
  }

  var strands = List<Planned>(), spare = design.jar
  for strand in design.strands {
    invariant every bead: Bead {
      on_strands(strands, bead) + spare.amount(bead) == design.jar.amount(bead)
    }

    planned = Planned(strand, spare.shared_among(strand.copies))
    planned.take_from(edit spare)
    strands.push(planned)
  }

  var left = spare
  loose = supply.set_aside(edit left, design.loose_beads(), singly)
  Plan { strands, spare, loose, left }
}

// A piece to follow these strands, in the roomiest part of the board.
pub fn Plan.next_piece(self, rule: Rule, asked: Measurements) -> Piece {
  claim result.asked == asked

  ring = ring_for(sizing.nearest_size(rule, asked, @spare), rule, asked, @spare)
  Piece { asked, center: ring.roomiest_center(@strands.map(it => board.stroke_of(it.curve))) }
}

// Records in a later design where each piece lies now. One that had to move to stay on the board
// would otherwise move back as soon as it shrank.
pub fn Plan.settle(self, edit design: Design) {
  claim identical(design, Design { ..old design, strands: design.strands })
  claim design.strands.size == old design.strands.size
  claim every i, strand in old design.strands {
    design.strands[i] == match (strand.form, design.strands[i].form) {
      (:piece(piece), :piece(moved)) => Strand {
        ..strand,
        form: :piece(Piece { ..piece, center: moved.center }),
      }
      else => strand
    }
  }

  for edit strand in design.strands {
    curve = @strands.first_where(planned => planned.strand.id == strand.id)?.curve else continue
    if edit strand.form is :piece(piece) {
      piece.center = Dot.near(curve.at(0.0).toward(curve.at(curve.length / 2.0), 0.5))
    }
  }
}

// The id of the strand whose thread is nearest to a point, if one is within a large bead's reach.
pub fn Plan.strand_at(self, point: Point) -> Int? {
  nearest = try @strands.min_by(planned => planned.curve.distance_from(point))
  if nearest.curve.distance_from(point) <= 6.0 { nearest.strand.id } else { none }
}

spec fn Planned.is_strung_along(self, stroke: Stroke) -> Bool {
  :drawn(strung) = @beading else return false

  // Substitutions on a mirrored strand always come in matching pairs.
  (@rule().manner is not :mirror(_) or is_paired(strung.batch.slots))
    // It's a centered stretch of its own rule's pattern.
    and follows(@rule(), strung.batch)
    and is_supplied(strung, @rule(), @share)
    // It fills the curve of its own stroke, for as long as the jar lasts.
    and identical(@curve, board.curve_of(stroke))
    and fills(strung, @rule(), @curve, @share)
    and is_never_left_bare(strung, @rule(), @curve)
    and keeps_its_middle(strung, @rule(), @curve, @share)
}

spec fn Planned.is_made_to(self, asked: Measurements) -> Bool {
  :piece(made) = @beading else return false
  made.asked == asked
    and is_nearest(made.sized, @rule(), asked, @share)
    and keeps_its_pattern(made.sized, @rule(), asked, @share)
}

spec fn Planned.has_share_after(self, earlier: [Planned], jar: Jar) -> Bool {
  every bead: Bead {
    @share.amount(bead) == (jar.amount(bead) - on_strands(earlier, bead)) / @strand.copies
  }
}

// How many of a bead it takes to thread every copy.
spec fn Planned.takes(self, bead: Bead) -> Int {
  @strand.copies * @slots().count(slot => slot.used == bead)
}

pub spec fn on_strands(strands: [Planned], bead: Bead) -> Int {
  strands.sum(planned => planned.takes(bead))
}

spec fn on_board(plan: Plan, bead: Bead) -> Int {
  on_strands(plan.strands, bead) + plan.loose.count(it => it == some(bead))
}
