// How many of each bead a beader has.
import json { Json }
import random
import ./bead { Bead, Color, Width }

pub const max_amount = 9999

pub type Amount = Int where 0 <= it <= max_amount, "Enter a number from 0 to 9999."

// A strand takes its beads singly, or in pairs if it's mirrored.
pub type BeadsAtATime = Int where singly <= it <= in_pairs
pub const singly = 1
pub const in_pairs = 2

// A bead that has run out stays listed, with an amount of 0.
pub type Jar { amounts: Map<Bead, Amount> = Map() }

pub Jar is Json

pub fn Jar.new() -> Jar { Jar {} }

pub fn Jar.amount(self, bead: Bead) -> Amount { @amounts.get(bead) else 0 }

pub fn Jar.lists(self, bead: Bead) -> Bool { @amounts.has(bead) }

pub fn Jar.total(self) -> Int { @amounts.values().sum(amount => Int(amount)) }

// How many single beads, or how many matching pairs, could be taken out.
pub spec fn Jar.servings(self, at_a_time: BeadsAtATime) -> Int {
  @amounts.values().sum(amount => if at_a_time == in_pairs { amount / 2 } else { amount })
}

pub fn Jar.beads(self) -> List<Bead> {
  claim every bead: Bead { @amount(bead) == 0 or result.has(bead) }

  @amounts.keys().sorted_by(bead => bead.rank())
}

// These are in no particular order, which saves sorting them for each of a piece's many sizes.
pub fn Jar.with_at_least(self, count: Size) -> List<Bead> {
  require count > 0
  claim every bead: Bead { result.has(bead) == (@amount(bead) >= count) }

  var found = List<Bead>()
  for bead, amount in @amounts {
    if amount >= count { found.push(bead) }
  }

  found
}

pub fn Jar.set(edit self, bead: Bead, amount: Amount) { @amounts[bead] = amount }

pub fn Jar.unlist(edit self, bead: Bead) { @amounts.swap_remove(bead) }

// What each gets when the jar is shared out equally. What doesn't divide is in none of the shares.
pub fn Jar.shared_among(self, count: Size) -> Jar {
  require count > 0
  claim every bead: Bead { result.amount(bead) == @amount(bead) / count }

  var share = self
  for _, edit amount in share.amounts { amount /= count }
  share
}

// Takes all of `count` beads, or else takes none and returns false.
pub fn Jar.take_out(edit self, bead: Bead, count: Size) -> Bool {
  claim result == (old @amount(bead) >= count)
  claim every other: Bead {
    @amount(other) == old @amount(other) - (if result and other == bead { count } else { 0 })
  }

  claim if singly <= count <= in_pairs {
    @servings(count) == old @servings(count) - (if result { 1 } else { 0 })
  }

  // Taking one bead only breaks a pair if there wasn't an odd one.
  claim if result and count == 1 {
    @servings(in_pairs) == old @servings(in_pairs) - (1 - old @amount(bead) % 2)
  }

  amount = @amount(bead)
  if amount < count { return false }
  @amounts[bead] = amount - count
  true
}

pub proof fn serves_while_any_bead_lasts(jar: Jar, at_a_time: BeadsAtATime) {
  claim jar.servings(at_a_time) >= 0
  claim (jar.servings(at_a_time) > 0) == any bead: Bead { jar.amount(bead) >= at_a_time }
}

// An assortment as it might come from a shop: many small beads, and a few large ones.
pub fn shake(seed: Int) -> Jar {
  var rng = random.new(seed), jar = Jar()
  widths: List<Width> = [3, 3, 4, 4, 4, 4, 6, 6, 6, 8, 8, 10]
  colors = rng.sample(Color.all, widths.size)
  for i, width in widths {
    usual = 2400 / (width * width)
    jar.set(Bead { color: colors[i], width }, rng.between(usual / 2, usual * 3 / 2))
  }

  jar
}
