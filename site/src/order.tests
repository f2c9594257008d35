import ./bead { Color, narrowest, widest }
import ./design { Design }
import ./helpers { beads, draw_with, jar_of, level_stroke, scarce_design, spelled }
import ./piece_helpers { make_with, scarce_copies, scarce_pieces, stock }
import ./sample

test "the beads to set out are in rainbow order, and leave out those that are only loose" {
  var design = Design { jar: jar_of([(:p, 9), (:c, 9), (:g, 9), (:r, 2)]) }
  draw_with(edit design, "pcr", level_stroke(28))
  draw_with(edit design, "c", level_stroke(13))
  design.place(beads("g")[0])
  found = needs(Plan(design))
  expect spelled(found.map(need => need.kind)) == "rcp"
  expect found.map(need => (need.needed, need.spare)) == [(2, 0), (4, 5), (2, 7)]
}

test "the beads to set out count every copy of every strand" {
  var design = Design { jar: jar_of([(:p, 30), (:c, 30), (:r, 30)]) }
  draw_with(edit design, "pcr", level_stroke(28))
  draw_with(edit design, "c", level_stroke(19))
  design.set_copies(1, 2)
  design.set_copies(2, 5)
  expect needs(Plan(design)).map(need => (need.needed, need.spare)) == [(4, 26), (19, 11), (4, 26)]
}

test "a drawn strand's summary gives the length of its beads once they're strung" {
  expect summary_text(Plan(sample.design()).strands[0])
    == "Mirrors, with 33 beads along 16.3 cm. Strung, they measure 16.0 cm. Cut 37 cm of thread."

  // It's the substitute that's measured, and not the 4 mm bead that it replaces.
  var design = Design { jar: jar_of([(:c, 1)]) }
  draw_with(edit design, "r", level_stroke(7))
  expect summary_text(Plan(design).strands[0])
    == "Repeats, with 1 bead along 0.7 cm. Strung, it measures 0.6 cm. Cut 21 cm of thread."
}

test "no two beads have the same name" {
  var names = Set<Text>()
  for color in Color.all {
    for width in narrowest..=widest { names.add(Bead { color, width }.name()) }
  }

  expect names.size == 20 * 11
}

fn number_in(text: Str) -> Int { text.to_int() else panic("that isn't a number: {text}") }

// Reads "2 × Ruby 4 mm (for Gold 3 mm)" as two beads that are named "Ruby 4 mm".
fn picked(words: Str) -> List<Text> {
  (count, some(name)) = words.trim().cut_text(" × ") else panic("that isn't a run: {words}")
  List.filled_by(number_in(count), _ => "{name.cut_text(" (for ").0}")
}

// Does what one strand's lines say, and checks the count against each line's numbers.
fn threaded(section: Str) -> List<Text> {
  var thread = List<Text>()
  for line in section.lines().filter(it => it.starts_with("  ")) {
    parts = line.trim().split_text(": ").list()
    (first, last) = parts[0].cut_text("–")
    expect number_in(first) == thread.size + 1
    for _ in 0..(if parts.size == 3 { number_in(parts[1].replace(" times", "")) } else { 1 }) {
      for run in parts[parts.size - 1].split(',') { thread.extend(picked(run)) }
    }

    expect number_in(last else first) == thread.size
  }

  thread
}

test "following the saved order threads each strand, and uses up just what was set out" (
  seed: Int,
) {
  plan = Plan(scarce_design(seed))
  text = as_text(plan)
  sections = text.split_text("\n\n").list()
  expect sections.size == 2 + plan.strands.size

  var used = List<Text>()
  for i, planned in plan.strands {
    section = sections[2 + i]
    expect section.starts_with("Strand {i + 1}\n")
    thread = threaded(section)
    expect thread == planned.slots().map(slot => slot.used.name())
    used.extend(thread)

    // She cuts enough for the curve and two tails of 10 cm, to the nearest millimeter.
    cut = number_in((section.cut_text("Cut ").1 else "").cut(' ').0)
    expect 199.5 <= F64(10 * cut) - planned.curve.length < 210.0
  }

  expect sections[1].lines()[1..].flat_map(picked).sorted() == used.sorted()
}

test "making as many as the saved order says uses up what was set out, which the jar holds" (
  seed: Int,
) {
  design = scarce_copies(seed)
  plan = Plan(design)
  sections = as_text(plan).split_text("\n\n").list()
  var used = List<Text>()
  for i, strand in design.strands {
    section = sections[2 + i]
    ending = section.lines()[1].cut_text(" cm of thread.").1
    expect ending == (if strand.copies == 1 { "" } else { " Make {strand.copies} of these." })
    for _ in 0..strand.copies { used.extend(threaded(section)) }
  }

  expect sections[1].lines()[1..].flat_map(picked).sorted() == used.sorted()
  for bead in design.jar.beads() {
    expect used.count(it => it == bead.name()) + plan.spare.amount(bead) == design.jar.amount(bead)
  }
}

test "a piece's summary gives its finished length, its clasp and the length that was asked for" {
  (length, clasp, words) = each(
    (450, 12, "73 beads. Finished length 44.8 cm with a 12 mm clasp (asked for 45.0 cm). Cut 65"),
    (180, 0, "32 beads. Finished length 19.2 cm with no clasp (asked for 18.0 cm). Cut 40"),
    (199, 8, "32 beads. Finished length 20.0 cm with an 8 mm clasp (asked for 19.9 cm). Cut 40"),
    (200, 9, "32 beads. Finished length 20.1 cm with a 9 mm clasp (asked for 20.0 cm). Cut 41"),
  )
  var design = Design { jar: stock([]) }
  make_with(edit design, "rwwyr", length, clasp)
  expect notes_text(Plan(design).strands[0]) == "Repeats, with {words} cm of thread.\n"
}

test "a piece's finished length is what its saved order and its clasp add up to" (seed: Int) {
  design = scarce_pieces(seed)
  sections = as_text(Plan(design)).split_text("\n\n").list()
  for i, strand in design.strands {
    :piece(piece) = strand.form else continue
    section = sections[2 + i]
    length = piece.asked.clasp + threaded(section).sum(name => number_in(name.words().list()[1]))
    expect section.contains("Finished length {(F64(length) / 10.0).to_fixed(1)} cm")
    cut = number_in((section.cut_text("Cut ").1 else "").cut(' ').0)
    expect 200 <= 10 * cut - length < 210
  }
}
