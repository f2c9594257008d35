// What happens when she leaves "How many" without pressing Enter, whatever she goes on to.
import test_tabs { BrowserTab, css, wait }
import ./design { Design }
import ./helpers { draw_with, jar_of, level_stroke }
import ./page_helpers {
  click_slowly, draw_line, notices, open_touch_screen, save_elsewhere, saved_text, strand_buttons,
  tap_board,
}

with test_tabs

// The first of three strands has `copies`. At 3 the jar runs short, which lengthens the status line
// and puts a "!" on every strand's button, so changing between 1 and 3 moves all that can move.
fn start_over(tab: BrowserTab, copies: Int) {
  var design = Design { jar: jar_of([(:r, 15), (:p, 9)]) }
  for y in [20, 50, 80] {
    draw_with(edit design, "r", level_stroke(if y == 20 { 33 } else { 13 }, y))
  }

  design.set_copies(1, copies)
  design.select(1)
  save_elsewhere(tab, design)
  tab.visit("/")
}

type Move = click(Text) | tap(Text) | click_board | stroke | reorder | key(Text)

const moves: List<Move> = [
  :click("Strand 1"), :click("Strand 2"), :tap("Strand 2"), :click("Place Pearl 4 mm"),
  :tap("Place Pearl 4 mm"), :click("Mirrors"), :tap("Unstring"), :click("Clear board"),
  :click("Make a piece"), :tap("List my beads"), :click("Threading order"), :click_board, :stroke,
  :reorder, :key("tab"),
]

fn make(tab: BrowserTab, move: Move) {
  match move {
    :click(target) => click_slowly(tab, target)
    :tap(target) => tab.tap(target)
    :click_board => tap_board(tab, 15.0, 50.0)
    :stroke => draw_line(tab, 100.0, 140.0, 120.0)
    :reorder => tab.drag("Strand 3", "Strand 2")
    :key(key) => tab.press(key)
  }

  wait(500ms)
}

// What shows, what's saved, and what's saved after one Undo.
fn outcome(tab: BrowserTab) -> List<Text?> {
  var seen: List<Text?> = [tab.screen(), saved_text(tab)]
  if tab.count(css("dialog[open]")) > 0 { tab.press("escape") }
  tab.click("Design")
  tab.click("Undo")
  seen + [saved_text(tab)]
}

test "whatever she goes on to, it's just as if she had pressed Enter first" {
  set_time_limit(120s)
  move = each(moves)
  tab = open_touch_screen(360, 740)
  for (before, typed) in [(1, "3"), (3, "1")] {
    var outcomes = List<List<Text?>>()
    for presses_enter in [true, false] {
      start_over(tab, before)
      tab.type("How many", typed)
      if presses_enter { tab.press("enter") }
      make(tab, move)
      outcomes.push(outcome(tab))
    }

    expect outcomes[1] == outcomes[0]
  }
}

test "whatever she goes on to, she sees why a number was refused, and it changes nothing" {
  set_time_limit(120s)
  move = each(moves)
  tab = open_touch_screen(360, 740)
  start_over(tab, 3)
  make(tab, move)
  (saved, said) = (saved_text(tab), notices(tab))

  start_over(tab, 3)
  tab.type("How many", "13")
  make(tab, move)
  expect notices(tab)
    == said + ["Strand 1: “How many” wasn't changed. It has to be a whole number from 1 to 12."]
  expect saved_text(tab) == saved

  // The notice is in the window, and this step fails if anything covers it.
  refusal = css(".toast", showing: "Strand 1")
  box = tab.bounding_box(refusal)
  expect 0.0 <= box.x <= 360.0 - box.width and 0.0 <= box.y <= 740.0 - box.height
  tab.hover(refusal)
}

test "she's told if a number has no strand left to go to" {
  tab = open_touch_screen(360, 740)
  start_over(tab, 1)
  tab.type("How many", "2")
  save_elsewhere(tab, Design { jar: jar_of([]) }, is_heard: false)
  make(tab, each(Move.key("enter"), Move.click("Threading order")))
  expect notices(tab) == ["Strand 1: “How many” wasn't changed. Another tab has unstrung it."]
}

test "no button moves under a press that leaves the field, and the number counts once it's let go" {
  tab = open_touch_screen(360, 740)
  start_over(tab, 1)
  tab.type("How many", "3")
  tab.hover("Strand 2")
  before = tab.bounding_boxes(css("button"))
  tab.pointer_down()
  wait(2s)
  expect tab.bounding_boxes(css("button")) == before
  tab.pointer_up()
  expect strand_buttons(tab) == ["1 × 3 !", "2 !", "3 !"]
}

test "a click counts on a part of a button that the number takes away" {
  tab = open_touch_screen(360, 740)
  start_over(tab, 3)
  tab.type("How many", "1")
  click_slowly(tab, css("[aria-label='Strand 3'] .short"))
  expect strand_buttons(tab) == ["1", "2", "3"] and tab.texts(css(".caption")) == ["Strand 3"]
}

test "a press on Undo while it's grayed out does nothing, so the number stays" {
  tab = open_touch_screen(360, 740)
  start_over(tab, 1)
  tab.type("How many", "2")
  expect tab.is_disabled("Undo")
  if each(false, true) {
    // A test's finger refuses a target that's disabled, so it's aimed by way of the header.
    (undo, header) = (tab.bounding_box("Undo"), tab.bounding_box(css(".stage > header")))
    tab.finger_down(css(".stage > header"), undo.x - header.x + 15.0, undo.y - header.y + 15.0)
    tab.finger_up()
  } else {
    click_slowly(tab, "Undo")
  }

  wait(500ms)
  expect strand_buttons(tab)[0].starts_with("1 × 2")

  // Now there's a step, and a click on Undo takes back the newest.
  tab.type("How many", "3")
  click_slowly(tab, "Undo")
  expect strand_buttons(tab)[0].starts_with("1 × 2") and tab.value("How many") == "2"
}
