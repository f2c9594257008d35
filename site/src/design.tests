import ./helpers { Letter, beads, draw_with, jar_of, level_stroke, spelled }

fn kinds(design: Design) -> List<Text> { design.strands.map(it => "{it.pattern.rule.kind().name}") }

test "each bead that's placed or taken back changes the rule" {
  var design = Design { jar: Jar() }
  for bead in beads("rcpc") { design.place(bead) }
  expect design.pattern?.rule.kind() == :mirror
  design.take_back()
  expect design.pattern?.rule.kind() == :repeat and spelled(design.loose_beads()) == "rcp"
  for _ in 0..4 { design.take_back() }
  expect design == Design { jar: Jar() }
}

test "a start has room for sixteen beads" {
  var design = Design { jar: Jar() }
  for _ in 0..20 { design.place(Letter.r.bead) }
  expect design.loose_beads().size == 16
}

test "a stroke takes up the loose beads, and the next bead starts a new row clear of it" {
  var design = Design { jar: Jar() }
  draw_with(edit design, "rc", List.filled_by(100, i => Dot { x: 100 + 10 * i, y: 800 }))
  expect design.loose_beads().is_empty() and design.selected() == 0
  design.place(Letter.g.bead)
  expect spelled(design.loose_beads()) == "g" and design.selected() is none
  expect design.loose_row()?.from.y == 40.0
}

test "choosing a rule changes only the selected strand, and those drawn afterward" {
  var design = Design { jar: Jar() }
  draw_with(edit design, "rcp", level_stroke(50))
  design.draw(level_stroke(60))
  offers = inference.offers(beads("rcp"))
  design.choose(offers[1])
  design.deselect()
  design.choose(offers[2])
  design.draw(level_stroke(70))
  expect kinds(design) == ["repeat", "mirror", "grow"]
}

test "a row of loose beads stays on the board" {
  row = board.row_at(Dot { x: 2300, y: 500 }, beads("g".repeat(16)))
  expect row.from.x == 61.0 and row.to.x == 221.0
}

test "a list is hers once she has added a bead, changed an amount or removed a bead" {
  var design = Design { jar: Jar() }
  design.replace_jar(jar_of([(:r, 5), (:p, 0)]))
  design.set_amount(Letter.r.bead, 5)
  design.unlist(Letter.c.bead)
  design.clear()
  expect not design.has_own_list()

  match each("add", "change", "remove") {
    "add" => design.set_amount(Letter.c.bead, 0)
    "change" => design.set_amount(Letter.r.bead, 6)
    else => design.unlist(Letter.r.bead)
  }

  design.clear()
  expect design.has_own_list()
}

test "a saved list is hers unless the design says otherwise, or it lists nothing" {
  listed = `"jar":{"amounts":[[{"color":"ruby","width":4},0]]}`
  expect json.decode<Design>("\{{listed}}").has_own_list()
  expect not json.decode<Design>(`{"jar":{"amounts":[]}}`).has_own_list()
  shaken = Design { jar: jar_of([(:r, 5)]), is_list_own: false }
  expect json.decode<Design>(json.encode(shaken)) == shaken
}

test "a number of copies stays with its strand, and a new strand begins at one" {
  var design = Design { jar: Jar() }
  draw_with(edit design, "rcp", level_stroke(50))
  design.set_copies(1, 5)
  design.choose(inference.offers(beads("rcp"))[1])
  design.draw(level_stroke(60))
  design.set_copies(7, 2)
  design.replace_jar(jar_of([(:r, 5)]))
  expect design.strands.map(it => it.copies) == [5, 1]
}

test "a number of copies is saved, and one that's out of range can't be read" {
  var design = Design { jar: Jar() }
  draw_with(edit design, "r", level_stroke(50))
  design.set_copies(1, 12)
  text = json.encode(design)
  expect json.decode<Design>(text) == design
  expect json.try_decode<Design>(text.replace(`"copies":12`, `"copies":` + each("0", "13"))) is none
}
