import test_tabs { BrowserTab, css, open_tab, wait }
import ./board { Dot }
import ./design { Design, Piece }
import ./helpers { beads, spelled }
import ./inference
import ./page_helpers {
  draw_line, left, open_on, save_elsewhere, saved_plan, saved_text, seen, start_afresh, status,
  strand_buttons, strand_count, tap_board,
}
import ./piece_helpers { stock }
import ./piece_page_helpers { change_size, fill_in, make_piece, placed }
import ./sheet_helpers { notes }

with test_tabs

expect ["10", " 18.5 ", "18,5", "18.50", "55.0"].map(read_length)
  == [some(100), some(185), some(185), some(185), some(550)]

expect ["0", "40", "12.0"].map(read_clasp) == [some(0), some(40), some(12)]

expect ["abc", "18.5.0", "9".repeat(30)].all(
  it => read_length(it) is none and read_clasp(it) is none
)

fn saved_beads(tab: BrowserTab) -> Text { spelled(saved_plan(tab).strands[0].batch().beads()) }

test "a piece begins at 18 cm with a 12 mm clasp, and takes up the loose beads" {
  tab = placed("rwwyr", [(:y, 3), (:b, 100)])
  tab.click("Make a piece")
  expect (tab.value("Length (cm)"), tab.value("Clasp (mm)")) == ("18", "12")
  tab.click("Make it")
  lengths =
    "27 beads. Finished length 18.2 cm with a 12 mm clasp (asked for 18.0 cm). Cut 39 cm of thread."
  note = "Substitutes: 4 × Amber 10 mm for Gold 8 mm."
  expect status(tab) == "Strand 1: {lengths} {note}" and left(tab, "Ruby 4 mm") == "93"
  expect notes(tab) == ["Repeats, with {lengths}", note]
  tab.click("Undo")
  expect strand_count(tab) == "0 strands" and left(tab, "Ruby 4 mm") == "98"
}

test "with no pattern there's nothing to make, and with no beads a piece waits for them" {
  tab = placed("", [(:r, 0), (:w, 10), (:y, 0)])
  tab.click("Make a piece")
  expect tab.is_visible("Pick a few beads from the jar first, to start a pattern.")
  expect tab.count(css("dialog[open]")) == 0
  tab.click("Place Pearl 6 mm")
  for _ in 0..2 { make_piece(tab, "18", "0") }
  expect notes(tab)[2..] == [
    "Repeats, with 0 beads. Finished length 0.0 cm with no clasp (asked for 18.0 cm). Cut 20 cm of thread.",
    "The jar ran out before the thread was full.",
  ]
}

fn expect_refusals(tab: BrowserTab) {
  before = saved_text(tab)
  for length in ["9.9", "55.1", "18.25", ""] {
    fill_in(tab, length, "12")
    expect tab.texts(css("dialog [role=alert]")) == [length_reason]
      and tab.is_focused("Length (cm)")
  }

  for clasp in ["-1", "41", "2.5", ""] {
    fill_in(tab, "18", clasp)
    expect tab.texts(css("dialog [role=alert]")) == [clasp_reason] and tab.is_focused("Clasp (mm)")
  }

  // The board's own keys don't reach it through the dialog.
  for key in ["backspace", "delete", "control+z", "escape"] { tab.press_in("Cancel", key) }
  expect tab.count(css("dialog[open]")) == 0 and saved_text(tab) == before
}

test "a length or a clasp that's out of range is refused with the reason, and nothing is made" {
  tab = placed("rwwyr", [])
  tab.click("Make a piece")
  expect_refusals(tab)
}

test "with no clasp, the page and the saved order say when a pattern doesn't meet" {
  warning = "The pattern doesn't meet at the knot."
  tab = placed("wrwrr", [])
  make_piece(tab, "18", "0")
  expect status(tab).ends_with(warning)
  expect (left(tab, "Pearl 6 mm"), left(tab, "Ruby 4 mm")) == ("92", "67")
  expect notes(tab) == [
    "Grows, with 41 beads. Finished length 18.0 cm with no clasp (asked for 18.0 cm). Cut 38 cm of thread.",
    warning,
  ]

  // It's strung to size again for another rule, as seven repeats of 24 mm or else eight.
  tab.click("Repeats")
  expect notes(tab) == [
    "Repeats, with 40 beads. Finished length 19.2 cm with no clasp (asked for 18.0 cm). Cut 40 cm of thread.",
  ]
  tab.click("Grows")
  make_piece(tab, "18", "12")
  expect not status(tab).contains(warning) and notes(tab).count(it => it == warning) == 1
}

test "a mirror's bead at the knot gives way to a pair when the jar changes" {
  tab = placed("rwyw", [(:y, 2), (:a, 100)])
  make_piece(tab, "19", "0")
  expect status(tab).starts_with("Strand 1: 32 beads. Finished length 19.2 cm with no clasp")
  wait(1s)

  // The ring is 61.2 mm across, with a gold bead at its top and another at its foot.
  expect [49.4, 110.6].map(y => seen(tab, [120.0], y, [:gold, :ruby, :pearl])) == ["gold", "gold"]
  tab.click("List my beads")
  tab.type("Amount of Gold 8 mm", "1")
  tab.click("Done")
  expect notes(tab) == [
    "Mirrors, with 33 beads. Finished length 20.0 cm with no clasp (asked for 19.0 cm). Cut 40 cm of thread.",
    "Substitutes, in pairs: 8 × Amber 8 mm for Gold 8 mm.",
  ]
}

test "pieces take their turns at the jar" {
  ran_out = "The jar ran out before the thread was full."
  tab = placed("w", [(:r, 0), (:w, 50), (:y, 0)])
  make_piece(tab, "18", "12")
  make_piece(tab, "25", "12")
  expect notes(tab) == [
    "Repeats, with 28 beads. Finished length 18.0 cm with a 12 mm clasp (asked for 18.0 cm). Cut 38 cm of thread.",
    "Repeats, with 22 beads. Finished length 14.4 cm with a 12 mm clasp (asked for 25.0 cm). Cut 35 cm of thread.",
    ran_out,
  ]
  tab.drag("Strand 2", "Strand 1")
  expect notes(tab) == [
    "Repeats, with 40 beads. Finished length 25.2 cm with a 12 mm clasp (asked for 25.0 cm). Cut 46 cm of thread.",
    "Repeats, with 10 beads. Finished length 7.2 cm with a 12 mm clasp (asked for 18.0 cm). Cut 28 cm of thread.",
    ran_out,
  ]
  expect strand_buttons(tab) == ["1", "2 !"]
}

test "the board's buttons and the dialog fit in any window" {
  tab = placed("rw", [])
  for (width, height) in [
    (360, 740), (580, 800), (730, 800), (900, 700), (1280, 500), (1120, 800),
  ] {
    tab.resize(width, height)
    expect not tab.overflows_horizontally(css("html"))
      and not tab.overflows_horizontally(css(".stage > header"))
    tab.click("Make a piece")
    fill_in(tab, "", "")
    box = tab.bounding_box(css(".size-dialog"))
    expect box.x >= 0.0 and box.x + box.width <= F64(width)
    expect not tab.overflows_horizontally(css(".size-dialog"))
    tab.click("Cancel")
  }
}

test "a necklace can be made longer, which is one step to undo, and it outlasts a reload" {
  summary = "Repeats, with 73 beads. Finished length 44.8 cm with a 12 mm clasp (asked for 45.0 cm). Cut 65 cm of thread."
  tab = placed("rwwyr", [])
  make_piece(tab, "45", "12")
  expect notes(tab) == [summary] and saved_beads(tab) == "rwwy".repeat(18) + "r"
  change_size(tab, "55", "12")
  expect status(tab).starts_with("Strand 1: 90 beads. Finished length 55.2 cm")
  centers = saved_plan(tab).strands[0].fit().centers
  expect centers.all(it => 4.0 < it.x < 236.0 and 4.0 < it.y < 156.0)
    and centers.any(it => it.x < 25.0)

  tab.click("Undo")
  expect notes(tab) == [summary]
  tab.reload()
  expect notes(tab) == [summary] and saved_beads(tab) == "rwwy".repeat(18) + "r"
  tab.click("Change size")
  expect (tab.value("Length (cm)"), tab.value("Clasp (mm)")) == ("45", "12")
  expect_refusals(tab)
}

test "a mirror's length and clasp change together, and only while it's selected" {
  tab = placed("rwyw", [])
  make_piece(tab, "18", "12")
  expect saved_beads(tab) == "rwyw".repeat(7) + "r"
  change_size(tab, "17", "0")
  expect saved_beads(tab) == "wywr".repeat(7) and tab.is_visible("Asked for 17.0 cm, with no clasp")
  wait(1s)
  expect [53.2, 106.8].map(y => seen(tab, [120.0], y, [:gold, :ruby, :pearl])) == ["ruby", "gold"]

  // Asking for the same again isn't a step.
  change_size(tab, "17.0", "0")
  tab.click("Undo")
  expect status(tab).starts_with("Strand 1: 29 beads. Finished length 18.4 cm with a 12 mm clasp")
  draw_line(tab, 20.0, 60.0, 20.0)
  expect not tab.is_visible("Change size")
  tap_board(tab, 120.0, 109.0)
  expect tab.is_visible("Change size")
}

test "a piece's beads make up for its clasp, which is “a” or “an” as it's spoken" {
  tab = start_afresh(["Pearl 4 mm"])
  make_piece(tab, "18", "11")
  expect status(tab).starts_with("Strand 1: 42 beads. Finished length 17.9 cm with an 11 mm clasp")
  change_size(tab, "18", "18")
  expect status(tab).starts_with("Strand 1: 41 beads. Finished length 18.2 cm with an 18 mm clasp")
  change_size(tab, "18", "1")
  expect status(tab).starts_with("Strand 1: 45 beads. Finished length 18.1 cm with a 1 mm clasp")
}

// The middle of the first strand's ring, in whole millimeters.
fn center_of(tab: BrowserTab) -> Text {
  points = saved_plan(tab).strands[0].curve.points
  (across, down) = (points.map(it => it.x).sorted(), points.map(it => it.y).sorted())
  [across, down].map(it => ((it[0] + it[it.size - 1]) / 2.0).to_fixed(0)).join(" ")
}

test "a piece only moves to stay on the board, whatever changes its size" {
  var design = Design { jar: stock([]) }
  for bead in beads("yyyyyyyyyyyw") { design.place(bead) }
  design.choose(
    inference.offers(beads("yyyyyyyyyyyw")).first_where(it => it.kind() == :repeat)
      else panic("it's offered")
  )
  design.add_strand(:piece(Piece {
    asked: Measurements { length: 150, clasp: 12 },
    center: Dot { x: 350, y: 800 },
  }))

  tab = open_on(design)
  change_size(tab, "10", "12")
  expect center_of(tab) == "35 80"

  // Two whole repeats make a ring of 30 mm in radius, which keeps 7 mm from the edge.
  change_size(tab, "15", "0")
  expect center_of(tab) == "37 80"
  tab.click("Grows")
  expect center_of(tab) == "37 80"
  change_size(tab, "55", "12")
  expect saved_plan(tab).strands[0].curve.points.any(it => it.x.is_near(7.0, 0.1))
  moved = center_of(tab)
  change_size(tab, "10", "12")
  expect moved == "107 80" and center_of(tab) == moved
  for _ in 0..2 { tab.click("Undo") }
  expect center_of(tab) == "37 80"
}

test "a size is changed in the newest saved design, though another tab works meanwhile" {
  tab = placed("w", [])
  make_piece(tab, "18", "12")
  tab.click("Change size")
  other = open_tab("/")
  other.click("List my beads")
  other.type("Amount of Ruby 4 mm", "7")
  other.click("Done")
  fill_in(tab, "24", "0")
  wait(1s)
  expect status(other).starts_with("Strand 1: 40 beads") and left(tab, "Ruby 4 mm") == "7"

  // If the piece has gone without this tab hearing of it, it isn't brought back.
  tab.click("Change size")
  save_elsewhere(tab, Design { jar: stock([]) }, is_heard: false)
  fill_in(tab, "30", "0")
  expect saved_plan(tab).strands.is_empty() and strand_count(tab) == "0 strands"
}
