// Everything that a beader has decided. The beads themselves are worked out from it, in plan.stet.
import json { Json }
import ./bead { Bead }
import ./board { Dot, Row, Stroke }
import ./inference
import ./jar { Jar }
import ./rule { Beads, Rule, longest_run }

// The beads that were placed by hand, and the rule that continues them.
pub data Pattern { start: Beads, rule: Rule }

pub fn Pattern.new(start: Beads) -> Pattern { Pattern { start, rule: inference.offers(start)[0] } }

pub data Strand { key id: Int, pattern: Pattern, stroke: Stroke }

// What the current pattern belongs to: beads that are lying loose, or a selected strand.
pub type Focus = nothing | loose(Dot) | strand(Int)

// `pattern` is what the next stroke will continue. Earlier strands get first pick of the jar.
pub data Design {
  jar: Jar,
  strands: List<Strand> = [],
  pattern: Pattern? = none,
  focus: Focus = :nothing,
}

pub Design is Json

// The beads that have been placed, and aren't on a strand yet.
pub fn Design.loose_beads(self) -> List<Bead> {
  if @focus is :loose(_) and @pattern is some(pattern) { pattern.start } else { [] }
}

pub fn Design.loose_row(self) -> Row? {
  :loose(dot) = @focus else return none
  board.row_at(dot, @loose_beads())
}

// The selected strand's place in the list.
pub fn Design.selected(self) -> Int? { @strands.find_where(strand => @focus == :strand(strand.id)) }

// Adds to the loose beads, or starts a new row of them.
pub fn Design.place(edit self, bead: Bead) {
  start = @loose_beads() + [bead]
  if start.size > longest_run { return }
  @pattern = Pattern(start)
  if @focus is not :loose(_) {
    @focus = :loose(board.clear_spot(@strands.map(it => it.stroke)))
  }
}

// Puts the last loose bead back in the jar.
pub fn Design.take_back(edit self) {
  var start = @loose_beads()
  if start.pop() is none { return }
  if start.is_empty() { @restart_pattern() } else { @pattern = Pattern(start) }
}

pub fn Design.restart_pattern(edit self) { (@pattern, @focus) = (none, :nothing) }

// The rule applies to the selected strand, and to the strokes that follow.
pub fn Design.choose(edit self, rule: Rule) {
  pattern = Pattern { start: @pattern?.start else return, rule }
  @pattern = pattern
  if @selected() is some(at) { @strands[at].pattern = pattern }
}

// Turns a stroke into a strand, which takes up any loose beads, and selects it.
pub fn Design.draw(edit self, stroke: Stroke) {
  pattern = @pattern else return
  id = (@strands.map(strand => strand.id).max() else 0) + 1
  @strands.push(Strand { id, pattern, stroke })
  @focus = :strand(id)
}

// Selecting a strand also picks up its pattern, to draw more like it.
pub fn Design.select(edit self, id: Int) {
  strand = @strands.first_where(it => it.id == id) else return
  @pattern = strand.pattern
  @focus = :strand(id)
}

pub fn Design.deselect(edit self) {
  if @focus is :strand(_) { @focus = :nothing }
}

// Puts every bead back in the jar.
pub fn Design.clear(edit self) { self = Design { jar: @jar } }

// The strands are strung again from the new jar. The current pattern's beads went with the old one.
pub fn Design.replace_jar(edit self, take jar: Jar) { self = Design { jar, strands: @strands } }

pub fn Design.unstring(edit self, id: Int) {
  @strands.retain(strand => strand.id != id)
  if @focus == :strand(id) { @focus = :nothing }
}
