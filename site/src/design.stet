// Everything that a beader has decided. The beads themselves are worked out from it, in plan.stet.
import json { Json }
import ./bead { Bead }
import ./board { Dot, Row, Stroke }
import ./inference
import ./jar { Amount, Jar }
import ./ring { Ring }
import ./rule { Beads, Rule, longest_run }
import ./sizing { Measurements }

// The beads that were placed by hand, and the rule that continues them.
pub type Pattern { pub readonly start: Beads, pub readonly rule: Rule }
  claim @rule.explains(@start)

pub Pattern is Json

pub fn Pattern.new(start: Beads) -> Pattern {
  claim result.start == start and result.rule == inference.offers(start)[0]
  claim result.is_shortest()

  Pattern { start, rule: inference.offers(start)[0] }
}

spec fn Pattern.is_shortest(self) -> Bool {
  every other: Rule {
    if other.explains(@start) { @rule.length() <= other.length() }
  }
}

// A bracelet or a necklace. It lies around `center`, or as near to that as keeps it on the board.
pub data Piece { asked: Measurements, center: Dot }

pub type Form = drawn(Stroke) | piece(Piece)

pub type Copies = Int where 1 <= it <= 12

// One strand stands for all of its copies, so they can't differ.
pub data Strand { key id: Int, pattern: Pattern, form: Form, copies: Copies = 1 }

pub Strand is Json {
  version = 2
  fn upgrade(take old: StrandV1) -> Strand {
    Strand { id: old.id, pattern: old.pattern, form: :drawn(old.stroke) }
  }
}

// A strand as it was saved before there were pieces.
data StrandV1 { id: Int, pattern: Pattern, stroke: Stroke }
pub StrandV1 is Json

// About where the strand lies. A piece's own outline depends on its beads, so only a plan has that.
fn Strand.rough_stroke(self) -> Stroke {
  match @form {
    :drawn(stroke) => stroke
    :piece(piece) => board.stroke_of(Ring.bare(F64(piece.asked.length)).placed(piece.center).curve)
  }
}

// What the current pattern belongs to: beads that are lying loose, or a selected strand.
pub type Focus = nothing | loose(Dot) | strand(Int)

// `pattern` is what the next stroke will continue. Earlier strands get first pick of the jar.
pub data Design {
  jar: Jar,
  // Whether she has worked on the jar's list. A saved design that doesn't say is taken to be hers.
  is_list_own: Bool = true,
  strands: List<Strand> = [],
  pattern: Pattern? = none,
  focus: Focus = :nothing,
}

pub Design is Json { is_saved = true }

// The beads that have been placed, and aren't on a strand yet.
pub fn Design.loose_beads(self) -> List<Bead> {
  if @focus is :loose(_) and @pattern is some(pattern) { pattern.start } else { [] }
}

pub fn Design.loose_row(self) -> Row? {
  :loose(dot) = @focus else return none
  board.row_at(dot, @loose_beads())
}

// The selected strand's place in the list.
pub fn Design.selected(self) -> Int? { @strands.find_where(strand => @focus == :strand(strand.id)) }

// Whether replacing the jar would lose a list that she has worked on.
pub fn Design.has_own_list(self) -> Bool {
  claim result == (@is_list_own and any bead: Bead { @jar.lists(bead) })

  @is_list_own and not @jar.beads().is_empty()
}

spec fn Design.has_list_of(self, before: Design) -> Bool {
  identical(@jar, before.jar) and @is_list_own == before.is_list_own
}

// What a beader would least like to lose: her list of beads, and the strands that she has drawn.
spec fn Design.has_work_of(self, before: Design) -> Bool {
  @has_list_of(before) and @strands == before.strands
}

// Adds to the loose beads, or starts a new row of them.
pub fn Design.place(edit self, bead: Bead) {
  claim @has_work_of(old self)

  spec row = old @loose_beads() + [bead]
  claim if row.size <= longest_run {
    @loose_beads() == row and @takes_first_offer()
  } else {
    identical(self, old self)
  }

  start = @loose_beads() + [bead]
  if start.size > longest_run { return }
  @pattern = Pattern(start)
  if @focus is not :loose(_) {
    @focus = :loose(board.clear_spot(@strands.map(it => it.rough_stroke())))
  }
}

// Puts the last loose bead back in the jar.
pub fn Design.take_back(edit self) {
  claim @has_work_of(old self)

  spec row = old @loose_beads()
  claim if row.size > 0 { @loose_beads() == row[..row.size - 1] }
  claim if row.size > 1 { @takes_first_offer() }

  var start = @loose_beads()
  if start.pop() is none { return }
  if start.is_empty() { @restart_pattern() } else { @pattern = Pattern(start) }
}

spec fn Design.takes_first_offer(self) -> Bool {
  @pattern is some(pattern)
    and pattern.rule == inference.offers(pattern.start)[0]
    and pattern.is_shortest()
}

pub fn Design.restart_pattern(edit self) {
  claim @has_work_of(old self)

  (@pattern, @focus) = (none, :nothing)
}

// The rule applies to the selected strand, and to the strokes that follow. One that doesn't explain
// the start is ignored.
pub fn Design.choose(edit self, rule: Rule) {
  claim if old @pattern is some(it) and rule.explains(it.start) {
    @pattern?.rule == rule and @pattern?.start == it.start
  } else {
    identical(self, old self)
  }

  claim @has_list_of(old self) and @strands.size == old @strands.size
  claim every i, strand in old @strands {
    @strands[i].form == strand.form
      and @strands[i].copies == strand.copies
      and (@strands[i] == strand or @focus == :strand(strand.id))
  }

  start = @pattern?.start else return
  if not rule.explains(start) { return }
  pattern = Pattern { start, rule }
  @pattern = pattern
  if @selected() is some(at) { @strands[at].pattern = pattern }
}

pub fn Design.draw(edit self, stroke: Stroke) {
  claim @has_added(:drawn(stroke), old self)

  @add_strand(:drawn(stroke))
}

// The new strand takes up any loose beads, and is selected.
pub fn Design.add_strand(edit self, form: Form) {
  claim @has_added(form, old self)

  pattern = @pattern else return
  id = (@strands.map(strand => strand.id).max() else 0) + 1
  @strands.push(Strand { id, pattern, form })
  @focus = :strand(id)
}

spec fn Design.has_added(self, form: Form, before: Design) -> Bool {
  pattern = before.pattern else return identical(self, before)
  @has_list_of(before)
    and @strands.last() is some(last)
    and last.pattern == pattern
    and last.form == form
    and last.copies == 1
    and @strands == before.strands + [last]
}

// A strand that was drawn has no measurements, and is left as it is.
pub fn Design.resize(edit self, id: Int, asked: Measurements) {
  claim @has_list_of(old self) and @strands.size == old @strands.size
  claim every i, strand in old @strands {
    if strand.id == id and strand.form is :piece(piece) {
      @strands[i] == Strand { ..strand, form: :piece(Piece { ..piece, asked }) }
    } else {
      @strands[i] == strand
    }
  }

  for edit strand in @strands {
    if strand.id == id and edit strand.form is :piece(piece) { piece.asked = asked }
  }
}

pub fn Design.set_copies(edit self, id: Int, copies: Copies) {
  claim @has_list_of(old self) and @strands.size == old @strands.size
  claim every i, strand in old @strands {
    @strands[i] == if strand.id == id { Strand { ..strand, copies } } else { strand }
  }

  for edit strand in @strands {
    if strand.id == id { strand.copies = copies }
  }
}

// Selecting a strand also picks up its pattern, to draw more like it.
pub fn Design.select(edit self, id: Int) {
  claim @has_work_of(old self)

  strand = @strands.first_where(it => it.id == id) else return
  @pattern = strand.pattern
  @focus = :strand(id)
}

pub fn Design.deselect(edit self) {
  claim @has_work_of(old self)

  if @focus is :strand(_) { @focus = :nothing }
}

// Puts every bead back in the jar.
pub fn Design.clear(edit self) {
  claim @has_list_of(old self)

  self = Design { jar: @jar, is_list_own: @is_list_own }
}

// Adding a bead or changing an amount makes the list hers. Typing the same amount again doesn't.
pub fn Design.set_amount(edit self, bead: Bead, amount: Amount) {
  claim @jar.lists(bead) and @jar.amount(bead) == amount and @differs_only_in(bead, old self)
  claim if old @jar.lists(bead) and old @jar.amount(bead) == amount {
    identical(self, old self)
  } else {
    @has_own_list()
  }

  if @jar.lists(bead) and @jar.amount(bead) == amount { return }
  @jar.set(bead, amount)
  @is_list_own = true
}

pub fn Design.unlist(edit self, bead: Bead) {
  claim not @jar.lists(bead) and @differs_only_in(bead, old self)
  claim if old @jar.lists(bead) { @is_list_own } else { identical(self, old self) }

  if not @jar.lists(bead) { return }
  @jar.unlist(bead)
  @is_list_own = true
}

spec fn Design.differs_only_in(self, bead: Bead, before: Design) -> Bool {
  @strands == before.strands and every other: Bead {
    if other != bead {
      @jar.lists(other) == before.jar.lists(other)
        and @jar.amount(other) == before.jar.amount(other)
    }
  }
}

// The strands are strung again from the new jar. The current pattern's beads went with the old one.
pub fn Design.replace_jar(edit self, take jar: Jar) {
  claim @strands == old @strands and not @has_own_list()

  self = Design { jar, is_list_own: false, strands: @strands }
}

pub fn Design.unstring(edit self, id: Int) {
  claim @has_list_of(old self) and @strands == (old @strands).filter(it => it.id != id)

  @strands.retain(strand => strand.id != id)
  if @focus == :strand(id) { @focus = :nothing }
}
