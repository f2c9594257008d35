// What happens when she leaves "How many" without pressing Enter, whatever she goes on to.
import test_tabs { BrowserTab, css, open_tab, wait }
import ./design { Design }
import ./helpers { draw_with, jar_of, level_stroke }
import ./page_helpers {
  canvas, click_slowly, draw_line, enter_how_many, notices, open_touch_screen, save_elsewhere,
  saved_text, status, strand_buttons, strand_count, tap_board,
}

with test_tabs

// The first of three strands has `copies`. At 3 the jar runs short, which lengthens the status line
// and puts a "!" on every strand's button, so changing between 1 and 3 moves all that can move.
fn start_over(tab: BrowserTab, copies: Int) {
  var design = Design { jar: jar_of([(:r, 15), (:p, 9)]) }
  for y in [20, 50, 80] {
    draw_with(edit design, "r", level_stroke(if y == 20 { 33 } else { 13 }, y))
  }

  design.set_copies(1, copies)
  design.select(1)
  save_elsewhere(tab, design)
  tab.visit("/")
}

// A way to leave the field. A click is by mouse and a tap by finger, and a place on the board is in
// millimeters.
type Exit =
  | click(Text)
  | tap(Text)
  | click_board(F64, F64)
  | tap_corner_of_board
  | stroke
  | reorder
  | key(Text)

fn leave(tab: BrowserTab, exit: Exit) {
  match exit {
    :click(target) => click_slowly(tab, target)
    :tap(target) => tab.tap(target)
    :click_board(x, y) => tap_board(tab, x, y)
    :tap_corner_of_board => {
      tab.finger_down(canvas, tab.bounding_box(canvas).width - 20.0, 20.0)
      tab.finger_up()
    }
    :stroke => draw_line(tab, 100.0, 140.0, 120.0)
    :reorder => tab.drag("Strand 3", "Strand 2")
    :key(key) => tab.press(key)
  }
}

// Each kind of control that she could go on to, in the design that `start_over` opens.
const exits: List<Exit> = [
  :click("Strand 1"), :click("Strand 2"), :tap("Strand 2"), :click("Place Pearl 4 mm"),
  :tap("Place Pearl 4 mm"), :click("Mirrors"), :tap("Unstring"), :click("Clear board"),
  :click("Make a piece"), :tap("List my beads"), :click("Threading order"),
  :click_board(15.0, 50.0), :stroke, :reorder, :key("tab"),
]

// What shows, what's saved, and what's saved after one Undo.
fn outcome(tab: BrowserTab) -> List<Text?> {
  var seen: List<Text?> = [tab.screen(), saved_text(tab)]
  if tab.count(css("dialog[open]")) > 0 { tab.press("escape") }
  tab.click("Design")
  tab.click("Undo")
  seen + [saved_text(tab)]
}

test "whatever she goes on to, it's just as if she had pressed Enter first" {
  set_time_limit(120s)
  exit = each(exits)
  tab = open_touch_screen(360, 740)
  for (before, typed) in [(1, "3"), (3, "1")] {
    var outcomes = List<List<Text?>>()
    for presses_enter in [true, false] {
      start_over(tab, before)
      tab.type("How many", typed)
      if presses_enter { tab.press("enter") }
      leave(tab, exit)
      wait(500ms)
      outcomes.push(outcome(tab))
    }

    expect outcomes[1] == outcomes[0]
  }
}

test "whatever she goes on to, she sees why a number was refused, and it changes nothing" {
  set_time_limit(120s)
  exit = each(exits)
  tab = open_touch_screen(360, 740)
  start_over(tab, 3)
  leave(tab, exit)
  wait(500ms)
  (saved, said) = (saved_text(tab), notices(tab))

  start_over(tab, 3)
  tab.type("How many", "13")
  leave(tab, exit)
  wait(500ms)
  expect notices(tab)
    == said + ["Strand 1: “How many” wasn't changed. It has to be a whole number from 1 to 12."]
  expect saved_text(tab) == saved

  // The notice is in the window, and this step fails if anything covers it.
  notice = css(".toast", showing: "Strand 1")
  box = tab.bounding_box(notice)
  expect 0.0 <= box.x <= 360.0 - box.width and 0.0 <= box.y <= 740.0 - box.height
  tab.hover(notice)
}

test "she's told if a number has no strand left to go to" {
  tab = open_touch_screen(360, 740)
  start_over(tab, 1)
  tab.type("How many", "2")
  save_elsewhere(tab, Design { jar: jar_of([]) }, is_heard: false)
  leave(tab, each(Exit.key("enter"), Exit.click("Threading order")))
  wait(500ms)
  expect notices(tab) == ["Strand 1: “How many” wasn't changed. Another tab has unstrung it."]
}

test "no button moves under a press that leaves the field, and the number counts once it's let go" {
  tab = open_touch_screen(360, 740)
  start_over(tab, 1)
  tab.type("How many", "3")
  tab.hover("Strand 2")
  before = tab.bounding_boxes(css("button"))
  tab.pointer_down()
  wait(2s)
  expect tab.bounding_boxes(css("button")) == before
  tab.pointer_up()
  expect strand_buttons(tab) == ["1 × 3 !", "2 !", "3 !"]
}

test "a click counts on a part of a button that the number takes away" {
  tab = open_touch_screen(360, 740)
  start_over(tab, 3)
  tab.type("How many", "1")
  click_slowly(tab, css("[aria-label='Strand 3'] .short"))
  expect strand_buttons(tab) == ["1", "2", "3"] and tab.texts(css(".caption")) == ["Strand 3"]
}

test "a press on Undo while it's grayed out does nothing, so the number stays" {
  tab = open_touch_screen(360, 740)
  start_over(tab, 1)
  tab.type("How many", "2")
  expect tab.is_disabled("Undo")
  if each(false, true) {
    // A test's finger refuses a target that's disabled, so it's aimed by way of the header.
    (undo, header) = (tab.bounding_box("Undo"), tab.bounding_box(css(".stage > header")))
    tab.finger_down(css(".stage > header"), undo.x - header.x + 15.0, undo.y - header.y + 15.0)
    tab.finger_up()
  } else {
    click_slowly(tab, "Undo")
  }

  wait(500ms)
  expect strand_buttons(tab)[0].starts_with("1 × 2")

  // Now there's a step, and a click on Undo takes back the newest.
  tab.type("How many", "3")
  click_slowly(tab, "Undo")
  expect strand_buttons(tab)[0].starts_with("1 × 2") and tab.value("How many") == "2"
}

// The rest of these tests start from the sample, where each of these takes the field away.
const deselecting_exits: List<Exit> = [
  :tap("Strand 2"), :click_board(230.0, 10.0), :tap_corner_of_board,
]

test "a number that's been typed goes to its own strand, however she leaves the field" {
  tab = open_touch_screen(1280, 800, has_motion: true)
  tab.click("Strand 1")
  tab.type("How many", "2")
  leave(tab, each(deselecting_exits))
  expect strand_buttons(tab)[..2].join(", ") == "1 × 2, 2"
    and not status(tab).starts_with("Strand 1")
}

fn typed_for(strand: Str, typed: Str) -> BrowserTab {
  tab = open_tab("/")
  tab.resize(1400, 900)
  tab.click(strand)
  tab.type("How many", typed)
  tab
}

test "a click on the next strand's button selects it, so the next number is that strand's" {
  tab = typed_for("Strand 6", "12")
  click_slowly(tab, "Strand 7")
  enter_how_many(tab, "2")
  expect strand_buttons(tab)[5..7].join(", ") == "6 × 12, 7 × 2"
  tab.click("Threading order")
  needs = tab.texts(css(".needs tbody td")).join("|")
  for need in ["Gold 3 mm|155|", "Cobalt 6 mm|14|", "Lavender 4 mm|56|", "Pearl 4 mm|35|"] {
    expect needs.contains(need)
  }

  tab.click("Design")
  tab.click("Undo")
  expect strand_buttons(tab)[5..7].join(", ") == "6 × 12, 7"
}

test "a click on any other strand's button selects it, though the number widens the first" {
  set_time_limit(120s)
  number = each(2..=12)
  tab = typed_for("Strand 1", "2")
  click_slowly(tab, "Strand {number}")
  expect status(tab).starts_with("Strand {number}:") and tab.value("How many") == "1"
  expect strand_buttons(tab)[0] == "1 × 2"
}

test "a press that slides off a button isn't a click, and the number still counts" {
  tab = typed_for("Strand 6", "4")
  tab.hover("Clear board")
  tab.pointer_down()
  tab.hover(css("h1"))
  tab.pointer_up()
  wait(500ms)
  expect strand_count(tab) == "12 strands" and strand_buttons(tab)[5] == "6 × 4"
}

const refusal = "Strand 6: “How many” wasn't changed. It has to be a whole number from 1 to 12."

fn three_of_strand_6() -> BrowserTab {
  tab = typed_for("Strand 6", "3")
  tab.press("enter")
  tab
}

test "a number that's refused on the way to the sheet is told of there, and isn't a step" {
  tab = three_of_strand_6()
  tab.type("How many", "15")
  click_slowly(tab, "Threading order")
  expect notices(tab) == [refusal] and tab.texts(css(".summary"))[5].ends_with("Make 3 of these.")
  expect tab.texts(css(".needs tbody td")).join("|").contains("|Gold 3 mm|65|")
  tab.click("Design")
  tab.click("Undo")
  expect strand_buttons(tab)[5] == "6"
}

test "a number that's refused on the way to another strand, or to bare cloth, is told of" {
  tab = three_of_strand_6()
  tab.type("How many", "2.5")
  exit = each(deselecting_exits)
  leave(tab, exit)
  expect notices(tab) == [refusal] and strand_buttons(tab)[5] == "6 × 3"
  expect tab.texts(css(".caption")) == [if exit is :tap(_) { "Strand 2" } else { "Your start" }]
}

test "Escape drops a number that would be refused, without a notice" {
  tab = three_of_strand_6()
  tab.type("How many", "15")
  tab.press("escape")
  wait(500ms)
  expect notices(tab).is_empty() and strand_buttons(tab)[5] == "6 × 3"
}
