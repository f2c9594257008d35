// A rule continues a few beads into a pattern that never ends.
import ./bead { Bead }
import ./jar { BeadsAtATime, in_pairs, singly }

pub const longest_run = 16

// A few beads in a row: those that were placed by hand, or a rule's motif.
pub type Beads = List<Bead> where 1 <= it.size <= longest_run

// A mirror turns either on a bead, as in A B C B A, or between two, as in A B C C B A.
pub type Turn = on_a_bead | between_beads

pub const largest_step = 3
pub type Step = Int where 1 <= it <= largest_step

// Bit i of `marks` is set if each round adds `step` more of the motif's bead i. So only the
// first eight can grow, which is all that sixteen beads have room to show twice.
pub data Growth { marks: u8, step: Step }

pub type Manner = repeat | mirror(Turn) | grow(Growth)

pub table Kind | label: Str {
  repeat       | "Repeats"
  mirror       | "Mirrors"
  grow         | "Grows"
}

pub data Rule { motif: Beads, manner: Manner } where manner.suits(motif.size)

// A growing rule has to mark at least one bead, and none beyond its motif.
pub fn Manner.suits(self, motif_size: Size) -> Bool {
  :grow(growth) = self else return true
  growth.marks > 0 and (motif_size >= 8 or growth.marks >> motif_size == 0)
}

// How many more of the motif's bead at this place each round adds.
pub fn Growth.gain(self, place: Size) -> Int {
  if place < 8 and (@marks >> place) & 1 == 1 { @step } else { 0 }
}

pub fn Rule.kind(self) -> Kind {
  match @manner {
    :repeat => :repeat
    :mirror(_) => :mirror
    :grow(_) => :grow
  }
}

// A mirrored strand takes its beads in pairs.
pub fn Rule.beads_at_a_time(self) -> BeadsAtATime {
  if @manner is :mirror(_) { in_pairs } else { singly }
}

// A rule is as long as the beads that it names: its motif, and any that it adds in each round.
pub fn Rule.length(self) -> Int {
  :grow(growth) = @manner else return @motif.size
  @motif.size + growth.step * Int(growth.marks.count_ones())
}

// Every pattern begins with its motif.
pub fn Rule.bead_at(self, index: Size) -> Bead {
  claim if index < @motif.size { result == @motif[index] } else { @motif.has(result) }

  if index < @motif.size { return @motif[index] }
  place = match @manner {
    :repeat => index % @motif.size
    :mirror(turn) => mirrored_place(index, @motif.size, turn)
    :grow(growth) => grown_place(index, @motif.size, growth)
  }

  @motif[place]
}

// A repeat comes around after its motif.
pub proof fn repeats_its_motif(rule: Rule, index: Size) {
  require rule.manner == :repeat, index >= rule.motif.size
  claim rule.bead_at(index) == rule.bead_at(index - rule.motif.size)
}

// A mirror goes back the way that it came, and comes around when it has returned to its first bead.
pub proof fn mirrors_its_motif(rule: Rule, turn: Turn, index: Size) {
  require rule.manner == :mirror(turn), index >= rule.motif.size

  last = 2 * rule.motif.size - (if turn == :on_a_bead { 2 } else { 1 })
  period = if turn == :on_a_bead { max(1, last) } else { last + 1 }
  claim rule.bead_at(index)
    == rule.bead_at(if index < period { last - index } else { index - period })
}

// A mirror reads alike both ways from each of its turns, so a piece can be knotted at any of them.
// The turn is on the bead at `at`, or just before it.
pub proof fn reads_alike_from_a_turn(rule: Rule, turn: Turn, at: Size, before: Size, after: Size) {
  require rule.manner == :mirror(turn)
  require at % (if turn == :on_a_bead { max(1, rule.motif.size - 1) } else { rule.motif.size }) == 0
  require before + after == 2 * at - (if turn == :on_a_bead { 0 } else { 1 })
  claim rule.bead_at(before) == rule.bead_at(after)
}

pub fn Rule.first(self, count: Size) -> List<Bead> { List.filled_by(count, i => @bead_at(i)) }

pub fn Rule.explains(self, start: [Bead]) -> Bool {
  claim result == every i in 0..start.size { start[i] == @bead_at(i) }

  for i, bead in start {
    if bead != @bead_at(i) { return false }
  }

  true
}

fn mirrored_place(index: Size, size: Size, turn: Turn) -> Int {
  if size == 1 { return 0 }
  doubled = if turn == :between_beads { 1 } else { 0 }
  period = 2 * (size - 1 + doubled)
  phase = index % period
  if phase < size { phase } else { period - phase - doubled }
}

fn grown_place(index: Size, size: Size, growth: Growth) -> Int {
  require size > 0
  claim never panics
  claim 0 <= result < size

  var ahead: Int = index
  for round in 0..index + 1 {
    invariant 0 <= ahead <= index - round

    for place in 0..size {
      ahead -= 1 + round * growth.gain(place)
      if ahead < 0 { return place }
    }
  }

  panic("every round has at least one bead")
}
