import ./design { Design }
import ./helpers { beads, draw_with, jar_of, level_stroke, spelled }

test "the beads to set out are in rainbow order, and leave out those that are only loose" {
  var design = Design { jar: jar_of([(:p, 9), (:c, 9), (:g, 9), (:r, 2)]) }
  draw_with(edit design, "pcr", level_stroke(28))
  draw_with(edit design, "c", level_stroke(13))
  design.place(beads("g")[0])
  found = needs(Plan(design))
  expect spelled(found.map(need => need.kind)) == "rcp"
  expect found.map(need => (need.needed, need.spare)) == [(2, 0), (4, 5), (2, 7)]
}
