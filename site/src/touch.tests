// The board under a finger. Places on it are in millimeters, and a finger's moves are in pixels.
import test_tabs { BrowserTab, open_blank_tab, wait }
import ./page_helpers { canvas, notices, pixels, seen, status, strand_count }

with test_tabs

fn open_sample(width: Int, height: Int) -> BrowserTab {
  tab = open_blank_tab()
  tab.add_touch_screen()
  tab.resize(width, height)
  tab.set_reduced_motion(true)
  tab.visit("/")
  tab
}

fn roll(tab: BrowserTab, x: F64, y: F64, across: F64, down: F64) {
  (left, top) = (pixels(tab, x), pixels(tab, y))
  tab.finger_down(canvas, left, top)
  tab.finger_move(canvas, left + across, top + down)
  tab.finger_up()
}

test "a tap on a strand selects it, though the finger rolls" {
  tab = open_sample(360, 740)
  for distance in [4.0, 6.0, 11.0] {
    for (across, down) in [(distance, 0.0), (0.0, distance)] {
      tab.tap("Strand 6")
      roll(tab, 68.0, 14.0, across, down)
      expect status(tab) == "Strand 1: 33 beads along 16.3 cm."
        and strand_count(tab) == "12 strands"
    }
  }
}

test "a tap that rolls moves the loose beads to where it landed" {
  tab = open_sample(360, 740)
  roll(tab, 150.0, 30.0, 6.0, 0.0)
  expect notices(tab).is_empty() and strand_count(tab) == "12 strands"
  expect seen(tab, [152.0, 160.0, 167.0], 30.0, [:turquoise, :cobalt, :emerald])
    == "turquoise cobalt emerald"
}

test "a finger that goes further draws from where it landed, and a mouse needn't go as far" {
  tab = open_sample(360, 740)
  tab.tap("Strand 6")
  roll(tab, 170.0, 30.0, 30.0, 0.0)
  expect status(tab) == "Strand 13: 7 beads along 2.1 cm."
  tab.tap("Undo")
  tab.point_at(canvas, 240.0, 40.0)
  tab.pointer_down()
  tab.point_at(canvas, 246.0, 40.0)
  tab.pointer_up()
  expect status(tab) == "Strand 13: 1 bead along 0.4 cm."
}
