import ./helpers { Letter, jar_of, spelled }

test "beads are taken all together or not at all" {
  var jar = jar_of([(:r, 3)])
  expect jar.take_out(Letter.r.bead, 2)
  expect not jar.take_out(Letter.r.bead, 2)
  expect not jar.take_out(Letter.g.bead, 1)
  expect jar.amount(Letter.r.bead) == 1
}

test "a bead is listed in rainbow order until it's unlisted, even when it has run out" {
  var jar = jar_of([(:p, 5), (:c, 0), (:r, 2), (:g, 1)])
  jar.unlist(Letter.g.bead)
  expect spelled(jar.beads()) == "rcp"
  expect jar.total() == 7
}

test "a shaken jar has some of twelve different beads" (seed: Int) {
  jar = shake(seed)
  expect jar.beads().size == 12
  expect jar.beads().all(bead => jar.amount(bead) >= 12)
}

expect shake(1) != shake(2)
