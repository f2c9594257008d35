// The board under a finger. Places on it are in millimeters, and a finger's moves are in pixels.
import test_tabs { BrowserTab, becomes_true, css }
import ./curve { Point }
import ./design { Design }
import ./helpers { jar_of, beads }
import ./board { Dot }
import ./page_helpers {
  canvas, draw_line, notices, open_touch_screen, pixels, save_elsewhere, saved_design, saved_text,
  seen, status, strand_count,
}

with test_tabs

fn roll(tab: BrowserTab, x: F64, y: F64, across: F64, down: F64) {
  (left, top) = (pixels(tab, x), pixels(tab, y))
  tab.finger_down(canvas, left, top)
  tab.finger_move(canvas, left + across, top + down)
  tab.finger_up()
}

test "a tap on a strand selects it, though the finger rolls" {
  tab = open_touch_screen(360, 740)
  for distance in [4.0, 6.0, 11.0] {
    for (across, down) in [(distance, 0.0), (0.0, distance)] {
      tab.tap("Strand 6")
      roll(tab, 68.0, 14.0, across, down)
      expect status(tab) == "Strand 1: 33 beads along 16.3 cm."
        and strand_count(tab) == "12 strands"
    }
  }
}

test "a tap that rolls moves the loose beads to where it landed" {
  tab = open_touch_screen(360, 740)
  roll(tab, 150.0, 30.0, 6.0, 0.0)
  expect notices(tab).is_empty() and strand_count(tab) == "12 strands"
  expect seen(tab, [152.0, 160.0, 167.0], 30.0, [:turquoise, :cobalt, :emerald])
    == "turquoise cobalt emerald"
}

test "a finger that goes further draws from where it landed, and a mouse needn't go as far" {
  tab = open_touch_screen(360, 740)
  tab.tap("Strand 6")
  roll(tab, 170.0, 30.0, 30.0, 0.0)
  expect status(tab) == "Strand 13: 7 beads along 2.1 cm."
  tab.tap("Undo")
  tab.point_at(canvas, 240.0, 40.0)
  tab.pointer_down()
  tab.point_at(canvas, 246.0, 40.0)
  tab.pointer_up()
  expect status(tab) == "Strand 13: 1 bead along 0.4 cm."
}

type Pointer = finger | mouse

test "a mouse that wobbles taps where it's let go, and a finger where it landed" {
  (pointer, expected) = each((Pointer.mouse, 152.0), (Pointer.finger, 150.0))
  tab = open_touch_screen(1280, 900)
  match pointer {
    :mouse => draw_line(tab, 150.0, 152.0, 30.0)
    :finger => roll(tab, 150.0, 30.0, pixels(tab, 2.0), 0.0)
  }

  expect saved_design(tab).loose_row()?.from == Point { x: expected, y: 30.0 }
  expect strand_count(tab) == "12 strands"
}

// What's saved after a press at the first of these pixels goes through the others. There's a loose
// bead that ends at 104 by 80 mm, so a tap records just where it was, and a stroke its whole path.
fn saved_after(tab: BrowserTab, pointer: Pointer, path: [Point]) -> Text? {
  var design = Design { jar: jar_of([(:r, 99)]) }
  design.place(beads("r")[0])
  design.focus = :loose(Dot { x: 1000, y: 800 })
  save_elsewhere(tab, design)
  match pointer {
    :finger => {
      tab.finger_down(canvas, path[0].x, path[0].y)
      for to in path[1..] { tab.finger_move(canvas, to.x, to.y) }
      tab.finger_up()
    }
    :mouse => {
      tab.point_at(canvas, path[0].x, path[0].y)
      tab.pointer_down()

      // A test's finger goes to each point in eight moves.
      for i in 1..path.size {
        for step in 1..=8 {
          to = path[i - 1].toward(path[i], F64(step) / 8.0)
          tab.point_at(canvas, to.x, to.y)
        }
      }

      tab.pointer_up()
    }
  }

  saved_text(tab)
}

// Each is where a finger goes, in pixels from where it landed.
const rolls: List<List<(Int, Int)>> = [
  [(12, 0)],
  [(-8, 8)],
  [(0, -11), (0, 11)],
  [(13, 0)],
  [(-9, 9)],
  [(0, 30), (0, 2)],
]

test "a finger that stays within 12 pixels is a click, and any other does what a mouse would" {
  set_time_limit(120s)
  (width, height) = each((360, 740), (1920, 1200))
  tab = open_touch_screen(width, height)

  // Bare cloth, the board's margin, the ring, and the furthest that counts as being on the ring.
  ring_reach = max(8.0, 24.0 / pixels(tab, 1.0))
  (x, y) = each((50.0, 40.0), (5.0, 100.0), (104.0, 80.0), (103.0 + ring_reach, 80.0))
  landing = Point { x: pixels(tab, x), y: pixels(tab, y) }
  for offsets in rolls {
    path = [landing] + offsets.map(it => landing.moved(Point { x: F64(it.0), y: F64(it.1) }))
    is_tap = offsets.all(it => it.0 * it.0 + it.1 * it.1 <= 12 * 12)
    expect saved_after(tab, :finger, path)
      == saved_after(tab, :mouse, if is_tap { path[..1] } else { path[..] })
  }
}

// Swipes from a place in the window, and returns how far the page scrolled.
fn swipe(tab: BrowserTab, x: F64, y: F64, down: F64) -> F64 {
  page = css("html")
  top = tab.bounding_box(page).y
  tab.finger_down(page, x, y - top)
  tab.finger_move(page, x, y - top + down)
  tab.finger_up()
  top - tab.bounding_box(page).y
}

fn is_in_window(tab: BrowserTab, target: Str, height: Int) -> Bool {
  box = tab.bounding_box(target)
  0.0 <= box.y <= F64(height) - box.height
}

test "on a phone that's on its side, swipes beside the board reach the jar and then Undo" {
  set_time_limit(120s)
  (width, height) = each((844, 390), (800, 360), (667, 375))
  tab = open_touch_screen(width, height)
  box = tab.bounding_box(canvas)
  expect box.height <= F64(height) and box.width.is_near(1.5 * box.height, 0.1)

  for (target, down) in [("Place Coral 6 mm", -100.0), ("Undo", 100.0)] {
    while not is_in_window(tab, target, height) {
      expect swipe(tab, 43.0, F64(height) / 2.0, down) * down < 0.0
    }
  }

  expect strand_count(tab) == "12 strands" and saved_text(tab) is none
  roll(tab, 150.0, 20.0, pixels(tab, 70.0), 0.0)
  expect strand_count(tab) == "13 strands" and seen(tab, [185.0], 20.0, [:emerald]) == "emerald"
}

test "the board is as large as there's room for on an upright phone, and on a desk" {
  for (width, height, expected) in [(360, 740, 340.8), (1280, 900, 876.0)] {
    expect open_touch_screen(width, height).bounding_box(canvas).width.is_near(expected, 0.1)
  }
}

// She needs 44 pixels, and Chromium gives the board a touch that's up to 16 outside it.
const strip = 44.0 + 16.0

test "in any window, the board fits and leaves a strip to scroll by, however far it's scrolled" {
  set_time_limit(120s)
  tab = open_touch_screen(360, 740)
  width = each(320, 430, 568, 667, 768, 896, 897, 1000, 1400)
  for height in [200, 280, 320, 360, 390, 430, 500, 560, 640, 720, 900] {
    tab.resize(width, height)
    box = tab.bounding_box(canvas)
    expect 100.0 < box.height <= F64(height) and box.width.is_near(1.5 * box.height, 0.1)
    expect 0.0 <= box.x <= F64(width) - box.width

    // There's least room above and below it when it's in the middle of the window.
    beside = max(box.x, F64(width) - box.x - box.width)
    expect max(beside, (F64(height) - box.height) / 2.0) >= strip
  }
}

test "the board is only open to a pinch while the page is zoomed in" {
  tab = open_touch_screen(360, 740)
  heading = css("h1")
  expect tab.count(css("#board.zoomed")) == 0
  tab.finger_down(heading, 60.0, 10.0)
  tab.finger_down(heading, 90.0, 10.0, finger: 2)
  tab.finger_move(heading, 250.0, 10.0, finger: 2)
  expect becomes_true(1s, () => tab.count(css("#board.zoomed")) == 1)
  tab.finger_up(finger: 2)
  tab.finger_up()
  expect becomes_true(1s, () => tab.count(css("#board.zoomed")) == 0)
}
