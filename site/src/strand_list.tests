import test_tabs { css, open_tab }
import ./bead { Color }
import ./design { Design }
import ./helpers { draw_with, jar_of, level_stroke }
import ./page_helpers {
  chosen, click_slowly, draw_line, left, notices, open_on, open_with, pick, seen, status,
  strand_buttons,
}

with test_tabs

const colors: List<Color> = [:ruby, :pearl, :gold, :cobalt]

test "a mirrored strand's substitutes are drawn and reported in pairs" {
  tab = open_with([(:r, 3), (:c, 9), (:g, 1), (:p, 9)])
  pick(tab, "rcgc")
  draw_line(tab, 100.0, 142.0, 20.0)
  expect status(tab) == "Strand 1: 7 beads along 4.2 cm."
  tab.click("Unstring")
  draw_line(tab, 100.0, 163.0, 20.0)

  // The one gold bead is in the middle, so the two others are replaced. That makes 62 mm.
  expect status(tab)
    == "Strand 1: 11 beads along 6.3 cm. Substitutes, in pairs: 2 × Pearl 4 mm for Gold 10 mm."
  expect seen(tab, [108.5, 113.5, 118.5, 123.5, 131.5, 139.5, 144.5, 149.5, 154.5], 20.0, colors)
    == "pearl cobalt ruby cobalt gold cobalt ruby cobalt pearl"
  expect left(tab, "Ruby 4 mm") == "1" and left(tab, "Pearl 4 mm") == "7"
}

test "a strand that empties the jar says so, and the next stroke is refused" {
  tab = open_with([(:r, 5)])
  pick(tab, "r")
  draw_line(tab, 100.0, 200.0, 20.0)
  expect status(tab)
    == "Strand 1: 5 beads along 10.0 cm. The jar ran out before the thread was full."
  draw_line(tab, 100.0, 200.0, 50.0)
  expect tab.is_visible("The jar has run out. Add some beads, or unstring a strand.")
  expect tab.count(css(".strand")) == 1
}

test "a mirrored strand says so when only odd beads are left, and Backspace unstrings it" {
  tab = open_with([(:r, 3), (:c, 1), (:p, 1)])
  pick(tab, "rcr")
  tab.click("Mirrors")
  draw_line(tab, 100.0, 200.0, 20.0)
  expect status(tab)
    == "Strand 1: 3 beads along 10.0 cm. The jar ran out of pairs before the thread was full."
  draw_line(tab, 100.0, 200.0, 50.0)
  expect tab.is_visible("The jar has run out of pairs. Add some beads, or unstring a strand.")
  tab.press("backspace")
  expect left(tab, "Ruby 4 mm") == "3"
}

test "moving a strand ahead gives it first pick" {
  tab = open_with([(:r, 6), (:p, 30)])
  pick(tab, "r")
  draw_line(tab, 100.0, 121.0, 20.0)
  draw_line(tab, 100.0, 113.0, 50.0)
  expect status(tab) == "Strand 2: 3 beads along 1.3 cm. Substitutes: 2 × Pearl 4 mm for Ruby 4 mm."
  tab.drag("Strand 2", "Strand 1")
  expect status(tab) == "Strand 1: 3 beads along 1.3 cm."
  expect strand_buttons(tab) == ["1", "2 !"]
}

test "a strand that's moved to the front is Strand 1 wherever it's named" {
  tab = open_tab("/")
  tab.click("Strand 6")
  tab.drag("Strand 6", "Strand 1")
  expect status(tab) == "Strand 1: 10 beads along 3.1 cm."
  expect tab.texts(css(".caption")) == ["Strand 1"]
  tab.type("How many", "13")
  click_slowly(tab, "Threading order")
  expect notices(tab)
    == ["Strand 1: “How many” wasn't changed. It has to be a whole number from 1 to 12."]
  expect tab.texts(css(".order:first-child h2")) == ["Strand 1"]
  expect tab.texts(css(".order:first-child li")) == ["1–10 10 × Gold 3 mm"]
}

test "selecting a strand picks up its pattern, and Undo brings back the beads that were loose" {
  tab = open_with([(:r, 30), (:c, 30), (:p, 30)])
  pick(tab, "rcpc")
  draw_line(tab, 100.0, 160.0, 20.0)
  pick(tab, "pp")
  expect chosen(tab) == ["Repeats"]
  tab.click("Strand 1")
  expect chosen(tab) == ["Mirrors"]
  tab.click("Undo")
  expect tab.name_of(css(".start .thread")) == "Pearl 4 mm, Pearl 4 mm"
}

test "a strand with copies says how many, and counts its beads and substitutes for one" {
  var design = Design { jar: jar_of([(:r, 11), (:f, 20)]) }
  draw_with(edit design, "r", level_stroke(21))
  draw_with(edit design, "f", level_stroke(13, 80))
  design.set_copies(1, 3)
  tab = open_on(design)
  expect status(tab) == "Strand 2: 3 beads along 1.3 cm."
  tab.click("Strand 1")
  expect status(tab)
    == "Strand 1: 5 beads along 2.1 cm. Make 3 of these. Substitutes: 2 × Fuchsia 4 mm for Ruby 4 mm."
  expect strand_buttons(tab) == ["1 × 3 !", "2"]
  expect ["Strand 1", "Strand 2"].map(it => tab.attribute(it, "aria-description") else "none")
    == ["Make 3 of these.", "none"]
  expect (left(tab, "Ruby 4 mm"), left(tab, "Fuchsia 4 mm")) == ("2", "11")
}
