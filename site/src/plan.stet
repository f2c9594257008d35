// Works out every bead of a design. All that the page draws, counts and lists comes from here.
import ./bead { Bead }
import ./board
import ./centering { follows }
import ./curve { Curve, Point }
import ./design { Design, Strand }
import ./jar { Jar }
import ./rule { Rule }
import ./stringing { Strung, fills, is_never_left_bare, is_supplied, keeps_its_middle }
import ./supply { Slot, is_paired, replaces_only_what_ran_out }

pub data Planned { strand: Strand, curve: Curve, strung: Strung }

pub fn Planned.rule(self) -> read Rule { @strand.pattern.rule }

pub fn Planned.slots(self) -> [Slot] { @strung.batch.slots }

pub fn Planned.substitutes(self) -> Int { @slots().count(slot => slot.is_substitute()) }

pub fn Planned.is_cut_short(self) -> Bool { @strung.is_cut_short(@rule(), @curve) }

// `spare` is what the strands leave in the jar, and `left` is what the loose beads leave of that.
// A loose bead is none if the strands have since taken it.
pub data Plan { strands: List<Planned>, spare: Jar, loose: List<Bead?>, left: Jar }

pub fn Plan.new(design: Design) -> Plan {
  // The design never uses more of a bead than the jar holds, and no bead goes missing.
  claim every bead: Bead { on_board(result, bead) <= design.jar.amount(bead) }
  claim every bead: Bead {
    on_board(result, bead) + result.left.amount(bead) == design.jar.amount(bead)
  }

  claim every bead: Bead {
    on_strands(result.strands, bead) + result.spare.amount(bead) == design.jar.amount(bead)
  }

  // Each bead that she has placed is counted as loose, unless the jar has none left for it.
  claim result.loose.size == design.loose_beads().size
  claim every i, bead in design.loose_beads() {
    result.loose[i] == some(bead) or (result.loose[i] is none and result.left.amount(bead) == 0)
  }

  // Substitutions on a mirrored strand always come in matching pairs.
  claim result.strands.map(planned => planned.strand) == design.strands
  claim every planned in result.strands {
    if planned.rule().manner is :mirror(_) { is_paired(planned.strung.batch.slots) }
  }

  // Each strand is a centered stretch of its own rule's pattern.
  claim every planned in result.strands { follows(planned.rule(), planned.strung.batch) }

  // Each strand fills the curve of its own stroke, for as long as the jar lasts.
  claim every i, planned in result.strands {
    identical(planned.curve, board.curve_of(planned.strand.stroke))
      and fills(
        planned.strung,
        planned.rule(),
        planned.curve,
        jar_before(result.strands, i, design.jar),
      )
  }

  claim every planned in result.strands {
    is_never_left_bare(planned.strung, planned.rule(), planned.curve)
  }

  claim every i, planned in result.strands {
    keeps_its_middle(
      planned.strung,
      planned.rule(),
      planned.curve,
      jar_before(result.strands, i, design.jar),
    )
  }

  // Earlier strands get first pick: each takes its beads from what the one before it left.
  claim every i, planned in result.strands {
    is_supplied(planned.strung, planned.rule(), jar_before(result.strands, i, design.jar))
  }

  // A bead is only replaced once it has run out, or on a mirrored strand, once there's no pair of
  // it.
  claim every planned in result.strands {
    replaces_only_what_ran_out(planned.strung.batch, planned.rule().beads_at_a_time())
  }

  // So the beader never threads a substitute while the real bead is still in her jar.
  claim every planned in result.strands {
    every slot in planned.strung.batch.slots {
      slot.used == slot.wanted
        or result.spare.amount(slot.wanted) < planned.rule().beads_at_a_time()
    }
  }

  var strands = List<Planned>(), spare = design.jar
  for strand in design.strands {
    invariant every bead: Bead {
      on_strands(strands, bead) + spare.amount(bead) == design.jar.amount(bead)
    }

    invariant identical(spare, jar_before(strands, strands.size, design.jar))

    curve = board.curve_of(strand.stroke)
    strung = stringing.string(strand.pattern.rule, curve, spare)
    spare = strung.batch.left
    strands.push(Planned { strand, curve, strung })
  }

  var left = spare
  loose = supply.set_aside(edit left, design.loose_beads(), 1)
  Plan { strands, spare, loose, left }
}

// The id of the strand whose thread is nearest to a point, if one is within a large bead's reach.
pub fn Plan.strand_at(self, point: Point) -> Int? {
  nearest = try @strands.min_by(planned => planned.curve.distance_from(point))
  if nearest.curve.distance_from(point) <= 6.0 { nearest.strand.id } else { none }
}

spec fn jar_before(strands: [Planned], place: Int, jar: Jar) -> Jar {
  if 0 < place <= strands.size { strands[place - 1].strung.batch.left } else { jar }
}

pub spec fn on_strands(strands: [Planned], bead: Bead) -> Int {
  strands.sum(planned => planned.strung.batch.slots.count(slot => slot.used == bead))
}

spec fn on_board(plan: Plan, bead: Bead) -> Int {
  on_strands(plan.strands, bead) + plan.loose.count(it => it == some(bead))
}
