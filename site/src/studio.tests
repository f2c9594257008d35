import json
import test_tabs { open_tab, wait }
import ./helpers { draw_with, jar_of, level_stroke }
import ./page_helpers {
  begin_line, chosen, draw_line, enter_how_many, left, offers, open_on_text, open_with, pick,
  save_elsewhere, saved_design, status, strand_buttons, strand_count, tap_board,
}
import ./sheet_helpers { download }

with test_tabs

test "a bead can't be placed once the jar has none left" {
  tab = open_with([(:r, 2), (:p, 30)])
  pick(tab, "rrr")
  expect tab.is_visible("There's no Ruby 4 mm left in the jar.") and left(tab, "Ruby 4 mm") == "0"
  pick(tab, "p".repeat(15))
  expect tab.is_visible("A start has up to 16 beads. Draw on from here, or take one back.")
  expect left(tab, "Pearl 4 mm") == "16"
}

test "each change can be undone and redone, and selecting isn't one" {
  tab = open_with([(:r, 30)])
  expect tab.is_disabled("Undo") and tab.is_disabled("Clear board")
  pick(tab, "r")
  draw_line(tab, 100.0, 142.0, 20.0)
  tab.press("escape")
  tap_board(tab, 120.0, 20.0)
  expect left(tab, "Ruby 4 mm") == "20"
  tab.press("control+z")
  expect left(tab, "Ruby 4 mm") == "29" and strand_count(tab) == "0 strands"
  tab.click("Redo")
  tab.press("delete")
  expect left(tab, "Ruby 4 mm") == "30"
  tab.click("Undo")
  tab.click("Clear board")
  expect left(tab, "Ruby 4 mm") == "30" and offers(tab).is_empty()
  tab.click("Undo")
  expect left(tab, "Ruby 4 mm") == "20"
}

test "Undo keeps just 200 steps" {
  set_time_limit(120s)
  tab = open_with([(:r, 5)])
  for _ in 0..100 {
    pick(tab, "r")
    tab.click("Take back")
  }

  pick(tab, "r")
  for _ in 0..200 {
    expect tab.is_enabled("Undo")
    tab.click("Undo")
  }

  expect tab.is_disabled("Undo") and left(tab, "Ruby 4 mm") == "4"
  expect saved_design(tab).loose_beads().size == 1
}

test "selecting a strand in another tab is enough to clear Undo" {
  tab = open_tab("/")
  tab.click("Strand 6")
  enter_how_many(tab, "4")
  other = open_tab("/")
  expect tab.is_enabled("Undo")
  other.click("Strand 2")
  wait(1s)
  expect tab.is_disabled("Undo") and status(tab).starts_with("Strand 2:")
  expect strand_buttons(tab)[5] == "6 × 4"
}

test "Escape or Undo in the middle of a stroke drops it" {
  tab = open_with([(:r, 30)])
  pick(tab, "rr")
  for key in ["escape", "control+z"] {
    begin_line(tab, 100.0, 142.0, 20.0)
    tab.press(key)
    tab.pointer_up()
  }

  expect strand_count(tab) == "0 strands" and left(tab, "Ruby 4 mm") == "29"
}

test "the design outlasts a reload, and another tab's work can't be undone" {
  tab = open_with([(:r, 30), (:p, 30)])
  pick(tab, "rp")
  draw_line(tab, 100.0, 142.0, 20.0)
  tab.click("Grows")
  other = open_tab("/")
  expect chosen(other) == ["Grows"] and left(other, "Pearl 4 mm") == "24"
  other.click("Unstring")
  wait(1s)
  expect strand_count(tab) == "0 strands" and tab.is_disabled("Undo")
  tab.reload()
  expect left(tab, "Pearl 4 mm") == "30"
}

test "a tab that slept through another's work doesn't save over it" {
  tab = open_with([(:r, 30), (:p, 30)])
  pick(tab, "r")
  var newer = Design { jar: jar_of([(:r, 30), (:p, 30)]) }
  draw_with(edit newer, "p", level_stroke(41))
  save_elsewhere(tab, newer, is_heard: false)

  // These are a change, a step back, and a key that's neither.
  (target, key) = each(("Place Ruby 4 mm", "enter"), ("Undo", "enter"), ("Undo", "escape"))
  tab.press_in(target, key)
  expect saved_design(tab).strands == newer.strands and strand_count(tab) == "1 strand"
}

test "the page goes on working when nothing can be saved" {
  tab = open_with([(:r, 30)])
  tab.set_storage_full(true)
  pick(tab, "rr")
  expect left(tab, "Ruby 4 mm") == "28"
}

test "a saved design that's damaged gives way to the sample" {
  tab = open_on_text(`{"jar":{"amounts":[[{"color":"ruby","width":0},5]]}}`)
  expect strand_count(tab) == "12 strands"
}

test "the page says when the sample stands in for a design that it couldn't read" {
  warning = "Your saved design couldn't be read, so this is the sample."
  tab = open_tab("/")
  expect not tab.is_visible(warning)
  damaged = each("", `{"jar":`, `{"jar":{"amounts":[[{"color":"teal","width":4},5]]}}`)
  tab.store(:local, "design", damaged)
  tab.reload()
  expect tab.is_visible(warning)
  tab.click("Threading order")
  expect tab.is_visible(warning)

  // Her next change is saved, and the text that couldn't be read is put aside.
  tab.click("Design")
  tab.click("Clear board")
  expect not tab.is_visible(warning) and tab.stored(:local, "design.unread") == damaged
}

test "a saved strand is read back, unless its rule doesn't explain its start" {
  (start, expected) = each(("ruby", "1 strand"), ("pearl", "12 strands"))
  text = `{"jar":{"amounts":[[{"color":"ruby","width":4},9]]},"focus":"nothing","strands":[`
    + `{"id":1,"stroke":[{"x":100,"y":500},{"x":310,"y":500}],"pattern":{`
    + `"start":[{"color":"START","width":4}],`
    + `"rule":{"motif":[{"color":"ruby","width":4}],"manner":"repeat"}}}]}`
  expect strand_count(open_on_text(text.replace("START", start))) == expected
}

// Beaders have designs like this one in their browsers, so leave its text as it is.
const early_design = `{"jar":{"amounts":[[RUBY,9],[PEARL,12],[{"color":"fuchsia","width":4},4]]},`
  + `"strands":[{"id":1,"pattern":{"start":[RUBY,PEARL,RUBY,PEARL,PEARL],`
  + `"rule":{"motif":[RUBY,PEARL],"manner":{"grow":{"marks":2,"step":1}}}},`
  + `"stroke":[{"x":100,"y":200},{"x":510,"y":200}]},`
  + `{"id":2,"pattern":{"start":[RUBY,PEARL],`
  + `"rule":{"motif":[RUBY,PEARL],"manner":{"mirror":"on_a_bead"}}},`
  + `"stroke":[{"x":100,"y":600},{"x":250,"y":700},{"x":400,"y":600}]},`
  + `{"id":3,"pattern":{"start":[RUBY],"rule":{"motif":[RUBY],"manner":"repeat"}},`
  + `"stroke":[{"x":100,"y":900},{"x":510,"y":900}]}],`
  + `"pattern":{"start":[RUBY],"rule":{"motif":[RUBY],"manner":"repeat"}},"focus":{"strand":3}}`

fn early_text() -> Text {
  early_design
    .replace("RUBY", `{"color":"ruby","width":4}`)
    .replace("PEARL", `{"color":"pearl","width":4}`)
}

fn places_in(text: Str) -> List<Text> {
  Plan(json.decode_saved<Design>(text)).strands.map(planned => {
    planned.fit().centers.map(it => "{it.x.to_fixed(1)},{it.y.to_fixed(1)}").join(" ")
  })
}

test "a design that an earlier version saved has its beads in the same places" {
  expect places_in(early_text()) == [
    "12.5,20.0 16.5,20.0 20.5,20.0 24.5,20.0 28.5,20.0 32.5,20.0 36.5,20.0 40.5,20.0 44.5,20.0 48.5,20.0",
    "14.6,63.1 17.9,65.3 21.3,67.5 25.0,69.0 28.7,67.5 32.1,65.3 35.4,63.1",
    "16.5,90.0 20.5,90.0 24.5,90.0 28.5,90.0 32.5,90.0 36.5,90.0 40.5,90.0 44.5,90.0",
  ]
}

test "a design that an earlier version saved gives the same strands and threading order" {
  tab = open_on_text(early_text())
  tab.click("Threading order")
  expect download(tab, "Save order").text() == """
    From the Bead Jar: threading order

    Beads to set out
      9 × Ruby 4 mm
      4 × Fuchsia 4 mm
      12 × Pearl 4 mm

    Strand 1
    Grows, with 10 beads along 4.1 cm. Strung, they measure 4.0 cm. Cut 25 cm of thread.
      1–5: 1 × Ruby 4 mm, 1 × Pearl 4 mm, 1 × Ruby 4 mm, 2 × Pearl 4 mm
      6–10: 1 × Ruby 4 mm, 3 × Pearl 4 mm, 1 × Ruby 4 mm

    Strand 2
    Mirrors, with 7 beads along 3.5 cm. Strung, they measure 2.8 cm. Cut 24 cm of thread.
      1–6: 3 times: 1 × Ruby 4 mm, 1 × Pearl 4 mm
      7: 1 × Ruby 4 mm

    Strand 3
    Repeats, with 8 beads along 4.1 cm. Strung, they measure 3.2 cm. Cut 25 cm of thread.
    Substitutes: 4 × Fuchsia 4 mm for Ruby 4 mm, 3 × Pearl 4 mm for Ruby 4 mm. The jar ran out before the thread was full.
      1–8: 1 × Ruby 4 mm, 4 × Fuchsia 4 mm (for Ruby 4 mm), 3 × Pearl 4 mm (for Ruby 4 mm)

    """
}

// This one has pieces, and is from before a strand had a number of copies. Leave its text too.
fn text_with_pieces() -> Text {
  text = `{"jar":{"amounts":[[RUBY,100],[PEARL,100],[GOLD,5]]},"is_list_own":true,"strands":[`
    + `{"stet_version":2,"id":1,"pattern":MIRROR,`
    + `"form":{"piece":{"asked":{"length":100,"clasp":12},"center":{"x":1200,"y":800}}}},`
    + `{"stet_version":2,"id":2,"pattern":MIRROR,`
    + `"form":{"drawn":[{"x":100,"y":200},{"x":400,"y":200}]}},`
    + `{"stet_version":2,"id":3,"pattern":REPEAT,`
    + `"form":{"piece":{"asked":{"length":100,"clasp":0},"center":{"x":1200,"y":236}}}}],`
    + `"pattern":REPEAT,"focus":{"strand":3}}`
  mirror = `{"start":[RUBY,PEARL,GOLD,PEARL],`
    + `"rule":{"motif":[RUBY,PEARL,GOLD],"manner":{"mirror":"on_a_bead"}}}`
  text
    .replace("MIRROR", mirror)
    .replace("REPEAT", `{"start":[GOLD,PEARL],"rule":{"motif":[GOLD,PEARL],"manner":"repeat"}}`)
    .replace("RUBY", `{"color":"ruby","width":4}`)
    .replace("PEARL", `{"color":"pearl","width":6}`)
    .replace("GOLD", `{"color":"gold","width":8}`)
}

test "a design that was saved with pieces has one of each, and the same beads, places and order" {
  expect places_in(text_with_pieces()) == [
    "128.5,66.5 132.3,69.8 134.9,74.1 136.0,81.0 134.0,87.7 131.0,91.6 126.8,94.5 120.0,96.0 "
      + "113.2,94.5 109.0,91.6 106.0,87.7 104.0,81.0 105.1,74.1 107.7,69.8 111.5,66.5",
    "13.0,20.0 18.0,20.0 25.0,20.0 32.0,20.0 37.0,20.0",
    "124.0,7.5 130.3,10.5 133.7,14.2 135.9,18.7 136.6,23.6 135.9,28.6 133.7,33.1 130.2,36.7 "
      + "125.9,39.1 121.0,40.2 116.0,39.7 111.4,37.8 107.6,34.6 104.8,30.4 103.5,25.6 103.6,20.6 "
      + "105.3,15.9 108.2,11.9 112.3,8.9 117.0,7.3",
  ]

  for text in [early_text(), text_with_pieces()] {
    expect json.decode_saved<Design>(text).strands.map(it => it.copies) == [1, 1, 1]
  }

  tab = open_on_text(text_with_pieces())
  tab.click("Threading order")
  expect download(tab, "Save order").text() == """
    From the Bead Jar: threading order

    Beads to set out
      15 × Ruby 4 mm
      5 × Gold 8 mm
      20 × Pearl 6 mm

    Strand 1
    Mirrors, with 15 beads. Finished length 10.0 cm with a 12 mm clasp (asked for 10.0 cm). Cut 30 cm of thread.
      1–12: 3 times: 1 × Pearl 6 mm, 1 × Ruby 4 mm, 1 × Pearl 6 mm, 1 × Gold 8 mm
      13–15: 1 × Pearl 6 mm, 1 × Ruby 4 mm, 1 × Pearl 6 mm

    Strand 2
    Mirrors, with 5 beads along 3.0 cm. Strung, they measure 2.8 cm. Cut 23 cm of thread.
      1–4: 1 × Ruby 4 mm, 1 × Pearl 6 mm, 1 × Gold 8 mm, 1 × Pearl 6 mm
      5: 1 × Ruby 4 mm

    Strand 3
    Repeats, with 20 beads. Finished length 10.4 cm with no clasp (asked for 10.0 cm). Cut 31 cm of thread.
    Substitutes: 9 × Ruby 4 mm for Gold 8 mm.
      1: 1 × Gold 8 mm
      2–19: 9 times: 1 × Pearl 6 mm, 1 × Ruby 4 mm (for Gold 8 mm)
      20: 1 × Pearl 6 mm

    """
}
