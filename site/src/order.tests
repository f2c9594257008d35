import ./bead { Color, narrowest, widest }
import ./design { Design }
import ./helpers { beads, draw_with, jar_of, level_stroke, scarce_design, spelled }
import ./sample

test "the beads to set out are in rainbow order, and leave out those that are only loose" {
  var design = Design { jar: jar_of([(:p, 9), (:c, 9), (:g, 9), (:r, 2)]) }
  draw_with(edit design, "pcr", level_stroke(28))
  draw_with(edit design, "c", level_stroke(13))
  design.place(beads("g")[0])
  found = needs(Plan(design))
  expect spelled(found.map(need => need.kind)) == "rcp"
  expect found.map(need => (need.needed, need.spare)) == [(2, 0), (4, 5), (2, 7)]
}

test "a drawn strand's summary gives the length of its beads once they're strung" {
  expect summary_text(Plan(sample.design()).strands[0])
    == "Mirrors, with 33 beads along 16.3 cm. Strung, they measure 16.0 cm. Cut 37 cm of thread."

  // It's the substitute that's measured, and not the 4 mm bead that it replaces.
  var design = Design { jar: jar_of([(:c, 1)]) }
  draw_with(edit design, "r", level_stroke(7))
  expect summary_text(Plan(design).strands[0])
    == "Repeats, with 1 bead along 0.7 cm. Strung, it measures 0.6 cm. Cut 21 cm of thread."
}

test "no two beads have the same name" {
  var names = Set<Text>()
  for color in Color.all {
    for width in narrowest..=widest { names.add(Bead { color, width }.name()) }
  }

  expect names.size == 20 * 11
}

fn number_in(text: Str) -> Int { text.to_int() else panic("that isn't a number: {text}") }

// Reads "2 × Ruby 4 mm (for Gold 3 mm)" as two beads that are named "Ruby 4 mm".
fn picked(words: Str) -> List<Text> {
  (count, some(name)) = words.trim().cut_text(" × ") else panic("that isn't a run: {words}")
  List.filled_by(number_in(count), _ => "{name.cut_text(" (for ").0}")
}

// Does what one strand's lines say, and checks the count against each line's numbers.
fn threaded(section: Str) -> List<Text> {
  var thread = List<Text>()
  for line in section.lines().filter(it => it.starts_with("  ")) {
    parts = line.trim().split_text(": ").list()
    (first, last) = parts[0].cut_text("–")
    expect number_in(first) == thread.size + 1
    for _ in 0..(if parts.size == 3 { number_in(parts[1].replace(" times", "")) } else { 1 }) {
      for run in parts[parts.size - 1].split(',') { thread.extend(picked(run)) }
    }

    expect number_in(last else first) == thread.size
  }

  thread
}

test "following the saved order threads each strand, and uses up just what was set out" (
  seed: Int,
) {
  plan = Plan(scarce_design(seed))
  text = as_text(plan)
  sections = text.split_text("\n\n").list()
  expect sections.size == 2 + plan.strands.size

  var used = List<Text>()
  for i, planned in plan.strands {
    section = sections[2 + i]
    expect section.starts_with("Strand {i + 1}\n")
    thread = threaded(section)
    expect thread == planned.slots().map(slot => slot.used.name())
    used.extend(thread)

    // She cuts enough for the curve and two tails of 10 cm, to the nearest millimeter.
    cut = number_in((section.cut_text("Cut ").1 else "").cut(' ').0)
    expect 199.5 <= F64(10 * cut) - planned.curve.length < 210.0
  }

  expect sections[1].lines()[1..].flat_map(picked).sorted() == used.sorted()
}
