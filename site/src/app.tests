import test_tabs { css, open_tab }
import ./page_helpers { chosen, left, offers, open_with, pick, status }
import ./helpers { beads }

with test_tabs

test "the first visit opens on a picture" {
  tab = open_tab("/")
  expect tab.name_of(css("#board")) == "The beading board, with 12 strands"
}

test "each bead that's placed leaves the jar, and the shortest rule is offered first" {
  tab = open_tab("/")
  tab.click("Restart")
  expect offers(tab).is_empty() and left(tab, "Emerald 8 mm") == "24"
  for name in ["Emerald 8 mm", "Coral 6 mm", "Emerald 8 mm", "Coral 6 mm", "Coral 6 mm"] {
    tab.click("Place {name}")
  }

  expect left(tab, "Emerald 8 mm") == "22"
  expect offers(tab)
    == ["Grows by 1 coral each round", "Mirrors after bead 4", "Repeats every 5 beads"]
  expect tab.texts(css(".length")) == ["Shortest: 3 beads", "4 beads", "5 beads"]
  expect chosen(tab) == ["Grows"]
  tab.click("Repeats")
  expect chosen(tab) == ["Repeats"]
}

test "a strand can be made with only the keyboard" {
  tab = open_with([(:r, 99), (:c, 99)])
  for name in ["Ruby 4 mm", "Cobalt 6 mm"] { tab.press_in("Place {name}", "enter") }
  tab.press("backspace")
  tab.press_in("Draw a shape", "enter")
  tab.press_in("Ring", "enter")

  // A ring that's 72 mm across is 226 mm around.
  expect status(tab) == "Strand 1: 56 beads along 22.6 cm."
}

test "on a phone, the board comes first and nothing runs off the side" {
  tab = open_tab("/")
  tab.resize(390, 800)
  expect tab.bounding_box(css("#board")).y < 200.0 and not tab.overflows_horizontally(css("html"))
  tab.click("List my beads")
  expect not tab.overflows_horizontally(css(".contents"))
  tab.click("Done")
  tab.click("Threading order")
  expect not tab.overflows_horizontally(css("html"))
    and not tab.overflows_horizontally(css(".needs"))
}

test "on a narrow phone, the last tab's label has room before the edge that would cut it off" {
  tab = open_tab("/")
  tab.resize(360, 740)
  for screen in ["Design", "Threading order"] {
    tab.click(screen)
    (label, list) = (tab.bounding_box("Threading order"), tab.bounding_box(css("[role=tablist]")))
    expect label.x + label.width + 2.0 <= list.x + list.width <= 360.0
    expect list.y < 20.0 and not tab.overflows_horizontally(css("[role=tablist]"))
  }
}

test "the board's buttons fit in a window that's only just wide enough for two columns" {
  tab = open_tab("/")
  tab.resize(900, 700)
  expect not tab.overflows_horizontally(css("html"))
}

test "clicking and typing at random breaks nothing" {
  set_time_limit(120s)
  tab = open_tab("/")
  tab.set_reduced_motion(true)
  tab.run_random_steps(80)
}

test "each offer previews its own rule, and a tile's bar shows the share that's left" {
  tab = open_with([(:r, 4), (:c, 9), (:p, 9)])
  pick(tab, "rcp")
  for (kind, letters) in [
    ("Repeats", "rcprcprcprcp"), ("Mirrors", "rcpcrcpcrcpc"), ("Grows", "rcprcpprcppp"),
  ] {
    expect tab.name_of(css("[aria-label={kind}] .thread"))
      == beads(letters).map(it => it.name()).join(", ")
  }

  expect tab.attribute(css("[aria-label='Place Ruby 4 mm'] .level"), "style") == "width: 75%;"
}
