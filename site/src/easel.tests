// These start from the sample, whose loose beads run from 142 to 169 mm across, at 80 mm down.
import test_tabs { css, open_tab, wait }
import ./bead { Color }
import ./page_helpers {
  begin_line, canvas, chosen, draw_line, left, open_touch_screen, open_with, pick, pixels, seen,
  strand_count, tap_board,
}

with test_tabs

const colors: List<Color> = [:turquoise, :gold, :cobalt, :emerald]

test "drawing onward continues the loose beads, and letting go centers the pattern" {
  tab = open_tab("/")
  expect seen(tab, [144.0, 147.5, 152.0, 159.0, 166.0, 185.0], 80.0, colors)
    == "turquoise gold cobalt emerald cobalt cloth"
  begin_line(tab, 172.0, 225.0, 80.0)
  expect seen(tab, [144.0, 159.0, 174.0, 189.0], 80.0, colors)
    == "turquoise emerald turquoise emerald"
  tab.pointer_up()
  wait(1s)

  // The thread runs from 142 to 225, and the pattern comes around every 30 mm.
  expect seen(tab, [146.5, 153.5, 168.5, 183.5, 198.5, 213.5, 220.5], 80.0, colors)
    == "cobalt emerald turquoise emerald turquoise emerald cobalt"
  expect strand_count(tab) == "13 strands" and left(tab, "Emerald 8 mm") == "21"
}

test "a tap moves the loose beads, and once they're strung, it selects a strand" {
  tab = open_tab("/")
  tap_board(tab, 150.0, 30.0)
  expect seen(tab, [167.0], 30.0, colors) == "emerald"
    and seen(tab, [159.0], 80.0, colors) == "cloth"
  draw_line(tab, 150.0, 220.0, 120.0)
  expect seen(tab, [167.0], 30.0, colors) == "cloth"
  tap_board(tab, 68.0, 56.0)
  expect tab.texts(css(".caption")) == ["Strand 6"] and chosen(tab) == ["Repeats"]
  tap_board(tab, 200.0, 20.0)
  expect tab.texts(css(".caption")) == ["Your start"] and strand_count(tab) == "13 strands"
}

test "a stroke with no pattern, or no room for a bead, says why and leaves nothing" {
  tab = open_tab("/")
  draw_line(tab, 200.0, 204.0, 20.0)
  expect tab.is_visible("No beads would fit on that stroke.")
  for _ in 0..5 { tab.click("Take back") }
  draw_line(tab, 150.0, 220.0, 20.0)
  expect tab.is_visible("Pick a few beads from the jar first, to start a pattern.")
  expect strand_count(tab) == "12 strands"
}

test "a second finger doesn't disturb a stroke, and a canceled touch leaves nothing" {
  tab = open_touch_screen(1280, 800, has_motion: true)
  tab.finger_down(canvas, pixels(tab, 150.0), pixels(tab, 20.0))
  tab.finger_move(canvas, pixels(tab, 220.0), pixels(tab, 20.0))
  tab.cancel_touch()
  expect strand_count(tab) == "12 strands" and seen(tab, [167.0], 20.0, colors) == "cloth"

  tab.finger_down(canvas, pixels(tab, 150.0), pixels(tab, 20.0))
  tab.finger_down(canvas, pixels(tab, 150.0), pixels(tab, 140.0), finger: 2)
  tab.finger_move(canvas, pixels(tab, 200.0), pixels(tab, 140.0), finger: 2)
  tab.finger_up(finger: 2)
  tab.finger_move(canvas, pixels(tab, 220.0), pixels(tab, 20.0))
  tab.finger_up()
  wait(1s)
  expect strand_count(tab) == "13 strands" and seen(tab, [185.0], 20.0, colors) == "emerald"
}

test "a new strand ripples and then lies still, unless motion is turned down" {
  is_reduced = each(false, true)
  tab = open_with([(:g, 1)])
  tab.set_reduced_motion(is_reduced)
  pick(tab, "g")
  begin_line(tab, 100.0, 112.0, 20.0)
  tab.pointer_up()

  // This place is just outside the bead, until it swells. The swell peaks after 100 ms.
  wait(65ms)
  expect seen(tab, [106.6], 13.7, colors) == (if is_reduced { "cloth" } else { "gold" })
  wait(1s)
  expect seen(tab, [106.6], 13.7, colors) == "cloth"
}

test "a bead that other strands have used up is an outline, and then a ringed substitute" {
  tab = open_with([(:g, 3), (:c, 20)])
  pick(tab, "g")
  draw_line(tab, 20.0, 41.0, 140.0)
  begin_line(tab, 100.0, 123.0, 20.0)
  expect seen(tab, [105.0, 115.0], 21.5, colors) == "gold cloth"
  tab.pointer_up()
  wait(1s)

  // The beads are 10, 6 and 6 mm, from 100.5 mm. The last one's ring is 3.2 mm from its center.
  expect seen(tab, [105.5, 113.5, 119.5], 20.0, colors) == "gold cobalt cobalt"
  expect tab.color_at(canvas, pixels(tab, 119.5), pixels(tab, 16.8)).r > 150
  tab.press("escape")
  wait(50ms)
  expect tab.color_at(canvas, pixels(tab, 119.5), pixels(tab, 16.8)).r < 100
}
