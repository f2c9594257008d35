import test_tabs { css, open_tab }
import ./page_helpers { chosen, left, offers, open_with, pick, status }
import ./helpers { beads }
import ./sheet_helpers { download }

with test_tabs

test "the first visit opens on a picture" {
  tab = open_tab("/")
  expect tab.name_of(css("#board")) == "The beading board, with 12 strands"
}

test "each bead that's placed leaves the jar, and the shortest rule is offered first" {
  tab = open_tab("/")
  tab.click("Restart")
  expect offers(tab).is_empty() and left(tab, "Emerald 8 mm") == "24"
  for name in ["Emerald 8 mm", "Coral 6 mm", "Emerald 8 mm", "Coral 6 mm", "Coral 6 mm"] {
    tab.click("Place {name}")
  }

  expect left(tab, "Emerald 8 mm") == "22"
  expect offers(tab)
    == ["Grows by 1 coral each round", "Mirrors after bead 4", "Repeats every 5 beads"]
  expect tab.texts(css(".length")) == ["Shortest: 3 beads", "4 beads", "5 beads"]
  expect chosen(tab) == ["Grows"]
  tab.click("Repeats")
  expect chosen(tab) == ["Repeats"]
}

test "the README's example runs as it's shown" {
  tab = open_tab("/")
  for button in ["Clear board", "List my beads", "Empty the jar"] { tab.click(button) }
  for (color, size, count) in [
    ("Ruby", "4 mm", "40"), ("Pearl", "6 mm", "40"), ("Gold", "8 mm", "5"), ("Amber", "8 mm", "10"),
  ] {
    tab.click(color)
    tab.type("Size", size)
    tab.type("How many", count)
    tab.click("Add {color} {size}")
  }

  tab.click("Done")
  pick(tab, "rwyw")
  expect offers(tab)[0] == "Mirrors around bead 3"
  for button in ["Make a piece", "Make it"] { tab.click(button) }
  pick(tab, "rrwrrw")
  expect offers(tab)[0] == "Repeats every 3 beads"
  for button in ["Draw a shape", "Wave", "Threading order"] { tab.click(button) }
  expect download(tab, "Save order").text() == """
    From the Bead Jar: threading order

    Beads to set out
      22 × Ruby 4 mm
      2 × Amber 8 mm
      5 × Gold 8 mm
      21 × Pearl 6 mm

    Strand 1
    Mirrors, with 29 beads. Finished length 18.4 cm with a 12 mm clasp (asked for 18.0 cm). Cut 39 cm of thread.
    Substitutes, in pairs: 2 × Amber 8 mm for Gold 8 mm.
      1–3: 1 × Ruby 4 mm, 1 × Pearl 6 mm, 1 × Amber 8 mm (for Gold 8 mm)
      4–23: 5 times: 1 × Pearl 6 mm, 1 × Ruby 4 mm, 1 × Pearl 6 mm, 1 × Gold 8 mm
      24–27: 1 × Pearl 6 mm, 1 × Ruby 4 mm, 1 × Pearl 6 mm, 1 × Amber 8 mm (for Gold 8 mm)
      28–29: 1 × Pearl 6 mm, 1 × Ruby 4 mm

    Strand 2
    Repeats, with 21 beads along 9.9 cm. Strung, they measure 9.8 cm. Cut 30 cm of thread.
      1–21: 7 times: 2 × Ruby 4 mm, 1 × Pearl 6 mm

    """
}

test "a strand can be made with only the keyboard" {
  tab = open_with([(:r, 99), (:c, 99)])
  for name in ["Ruby 4 mm", "Cobalt 6 mm"] { tab.press_in("Place {name}", "enter") }
  tab.press("backspace")
  tab.press_in("Draw a shape", "enter")
  tab.press_in("Ring", "enter")

  // A ring that's 72 mm across is 226 mm around.
  expect status(tab) == "Strand 1: 56 beads along 22.6 cm."
}

test "on a phone, the board comes first and nothing runs off the side" {
  tab = open_tab("/")
  tab.resize(390, 800)
  expect tab.bounding_box(css("#board")).y < 200.0 and not tab.overflows_horizontally(css("html"))
  tab.click("List my beads")
  expect not tab.overflows_horizontally(css(".contents"))
  tab.click("Done")
  tab.click("Threading order")
  expect not tab.overflows_horizontally(css("html"))
    and not tab.overflows_horizontally(css(".needs"))
}

test "on a narrow phone, the last tab's label has room before the edge that would cut it off" {
  tab = open_tab("/")
  tab.resize(360, 740)
  for screen in ["Design", "Threading order"] {
    tab.click(screen)
    (label, list) = (tab.bounding_box("Threading order"), tab.bounding_box(css("[role=tablist]")))
    expect label.x + label.width + 2.0 <= list.x + list.width <= 360.0
    expect list.y < 20.0 and not tab.overflows_horizontally(css("[role=tablist]"))
  }
}

test "the board's buttons fit in a window that's only just wide enough for two columns" {
  tab = open_tab("/")
  tab.resize(900, 700)
  expect not tab.overflows_horizontally(css("html"))
}

test "clicking and typing at random breaks nothing" {
  set_time_limit(120s)
  tab = open_tab("/")
  tab.set_reduced_motion(true)
  tab.run_random_steps(80)
}

test "each offer previews its own rule, and a tile's bar shows the share that's left" {
  tab = open_with([(:r, 4), (:c, 9), (:p, 9)])
  pick(tab, "rcp")
  for (kind, letters) in [
    ("Repeats", "rcprcprcprcp"), ("Mirrors", "rcpcrcpcrcpc"), ("Grows", "rcprcpprcppp"),
  ] {
    expect tab.name_of(css("[aria-label={kind}] .thread"))
      == beads(letters).map(it => it.name()).join(", ")
  }

  expect tab.attribute(css("[aria-label='Place Ruby 4 mm'] .level"), "style") == "width: 75%;"
}
