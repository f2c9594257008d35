import ./helpers { CommonLetter, beads, spelled }

// Each offer as its kind, its length, and the first twelve beads of its pattern.
fn offered(start: Str) -> List<Text> {
  offers(beads(start)).map(it => "{it.kind().name} {it.length()} {spelled(it.first(12))}")
}

test "beads that repeat, mirror or grow are recognized" {
  expect offered("rcprc")[0] == "repeat 3 rcprcprcprcp"
  expect offered("rcpcr")[0] == "mirror 3 rcpcrcpcrcpc"
  expect offered("rccr")[0] == "mirror 2 rccrrccrrccr"
  expect offered("rcrcc")[0] == "grow 3 rcrccrcccrcc"
  expect offered("rcrrcc")[0] == "grow 4 rcrrccrrrccc"
  expect offered("rcrccc")[0] == "grow 4 rcrcccrccccc"
  expect offered("rcprrcpp")[0] == "grow 5 rcprrcpprrrc"
}

test "a start that could go any way is offered all three, with repeating first" {
  expect offered("rcp") == ["repeat 3 rcprcprcprcp", "mirror 3 rcpcrcpcrcpc", "grow 4 rcprcpprcppp"]
}

test "the longer rules follow the shortest" {
  expect offered("rcrcc")
    == ["grow 3 rcrccrcccrcc", "mirror 4 rcrccrcrrcrc", "repeat 5 rcrccrcrccrc"]
}

test "the same color in another size is another bead" {
  start: List<Bead> = [Bead { color: :ruby, width: 4 }, Bead { color: :ruby, width: 6 }]
  expect offers(start)[0].length() == 2
}

test "the longest start is explained" {
  expect offered("rfcspgrrffccsspp")[0] == "grow 11 rfcspgrrffcc"
}

type Few = List<CommonLetter> where 1 <= it.size <= 5

test "a start that was made by a rule gets one that's no longer, and one offer of each kind" (
  letters: Few,
  manner: Manner,
) {
  if not manner.suits(letters.size) { return }
  rule = Rule { motif: letters.map(it => it.bead), manner }
  found = offers(rule.first(12))
  expect found[0].length() <= rule.length() and found[0].first(12) == rule.first(12)
  expect found.count(it => it.kind() == rule.kind()) == 1
}
