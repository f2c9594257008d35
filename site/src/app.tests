import test_tabs { css, open_tab }
import ./page_helpers { chosen, left, offers }

with test_tabs

test "the first visit opens on a picture" {
  tab = open_tab("/")
  expect tab.name_of(css("#board")) == "The beading board, with 12 strands"
}

test "each bead that's placed leaves the jar, and the shortest rule is offered first" {
  tab = open_tab("/")
  for _ in 0..5 { tab.click("Take back") }
  expect offers(tab).is_empty() and left(tab, "Emerald 8 mm") == "24"
  for name in ["Emerald 8 mm", "Coral 6 mm", "Emerald 8 mm", "Coral 6 mm", "Coral 6 mm"] {
    tab.click("Place {name}")
  }

  expect left(tab, "Emerald 8 mm") == "22"
  expect offers(tab)
    == ["Grows by 1 coral each round", "Mirrors after bead 4", "Repeats every 5 beads"]
  expect tab.texts(css(".length")) == ["Shortest: 3 beads", "4 beads", "5 beads"]
  expect chosen(tab) == ["Grows"]
  tab.click("Repeats")
  expect chosen(tab) == ["Repeats"]
}
