test "a neighboring color is closer than a distant one, or than a much larger bead" {
  cobalt = Bead { color: :cobalt, width: 4 }
  amethyst = cobalt.difference(Bead { color: :amethyst, width: 4 })
  expect cobalt.difference(cobalt) == 0.0
  expect amethyst < cobalt.difference(Bead { color: :amber, width: 4 })
  expect amethyst < cobalt.difference(Bead { color: :cobalt, width: 10 })
}
