// Steps and questions that the page tests share.
import json
import test_tabs { BrowserTab, TestColor, css, open_blank_tab, open_tab, wait }
import ./bead { Color }
import ./board
import ./design { Design }
import ./helpers { Letter, beads, jar_of }
import ./jar { Amount }
import ./plan { Plan }

// Opens the page on an empty board, with this jar.
pub fn open_with(amounts: [(Letter, Amount)]) -> BrowserTab {
  open_on(Design { jar: jar_of(amounts) })
}

pub fn open_on(design: Design) -> BrowserTab { open_on_text(json.encode(design)) }

// For a design that another version of the page saved, or one that's damaged.
pub fn open_on_text(saved: Str) -> BrowserTab {
  tab = open_blank_tab()
  tab.store(:local, "design", saved)
  tab.visit("/")
  tab
}

// Opens the sample on a touch screen, with motion turned down unless it's asked for.
pub fn open_touch_screen(width: Int, height: Int, has_motion: Bool = false) -> BrowserTab {
  tab = open_blank_tab()
  tab.add_touch_screen()
  tab.resize(width, height)
  tab.set_reduced_motion(not has_motion)
  tab.visit("/")
  tab
}

// Saves a design as another tab would. A tab that's frozen doesn't hear of it.
pub fn save_elsewhere(tab: BrowserTab, design: Design, is_heard: Bool = true) {
  tab.store(:local, "design", json.encode(design), is_heard: is_heard)
}

pub fn saved_text(tab: BrowserTab) -> Text? { tab.stored(:local, "design") }

pub fn saved_design(tab: BrowserTab) -> Design {
  json.decode_saved<Design>(saved_text(tab) else panic("no design is saved"))
}

pub fn saved_plan(tab: BrowserTab) -> Plan { Plan(saved_design(tab)) }

// Clicks as a hand does, with the mouse held still and down for a tenth of a second.
pub fn click_slowly(tab: BrowserTab, target: Str) {
  tab.hover(target)
  tab.pointer_down()
  wait(100ms)
  tab.pointer_up()
}

pub fn pick(tab: BrowserTab, letters: Str) {
  for bead in beads(letters) { tab.click("Place {bead.name()}") }
}

// Clears the sample's board, and places these beads from its jar.
pub fn start_afresh(bead_names: [Str]) -> BrowserTab {
  tab = open_tab("/")
  tab.click("Clear board")
  for name in bead_names { tab.click("Place {name}") }
  tab
}

pub fn enter_how_many(tab: BrowserTab, typed: Str) {
  tab.type("How many", typed)
  tab.press("enter")
}

// How many of a bead the jar shows as left.
pub fn left(tab: BrowserTab, bead_name: Str) -> Text {
  tab.texts(css("[aria-label='Place {bead_name}'] .left")).join(" ")
}

pub fn offers(tab: BrowserTab) -> List<Text> { tab.texts(css(".offer .words")) }

pub fn chosen(tab: BrowserTab) -> List<Text> { tab.texts(css(".offer[aria-pressed=true] strong")) }

pub const canvas = css("#board")

pub fn strand_count(tab: BrowserTab) -> Text {
  tab.name_of(canvas).replace("The beading board, with ", "")
}

// Places on the board are given in millimeters.
pub fn pixels(tab: BrowserTab, millimeters: F64) -> F64 {
  millimeters * tab.bounding_box(canvas).width / board.width
}

pub fn point(tab: BrowserTab, x: F64, y: F64) {
  tab.point_at(canvas, pixels(tab, x), pixels(tab, y))
}

pub fn tap_board(tab: BrowserTab, x: F64, y: F64) {
  point(tab, x, y)
  tab.pointer_down()
  tab.pointer_up()
}

// Drags along a level line, and doesn't let go.
pub fn begin_line(tab: BrowserTab, from: F64, to: F64, y: F64) {
  point(tab, from, y)
  tab.pointer_down()
  point(tab, to, y)
}

pub fn draw_line(tab: BrowserTab, from: F64, to: F64, y: F64) {
  begin_line(tab, from, to, y)
  tab.pointer_up()
  wait(1s)
}

// Reads the canvas at places along a level line, and names the color of glass at each, or "cloth".
pub fn seen(tab: BrowserTab, places: [F64], y: F64, among: [Color]) -> Text {
  wait(50ms)
  places
    .map(x => color_name(tab.color_at(canvas, pixels(tab, x - 0.6), pixels(tab, y + 0.7)), among))
    .join(" ")
}

fn color_name(pixel: TestColor, among: [Color]) -> Text {
  choices = [("cloth", 28, 46, 62)] + among.map(it => (it.name, it.red, it.green, it.blue))
  nearest = choices.min_by(
    ((_, r, g, b)) => (r - pixel.r).pow(2) + (g - pixel.g).pow(2) + (b - pixel.b).pow(2)
  )
  "{nearest?.0 else ""}"
}

pub fn status(tab: BrowserTab) -> Text { tab.texts(css("#status")).join("") }

// What each strand's button says, as in "6 × 4".
pub fn strand_buttons(tab: BrowserTab) -> List<Text> { tab.texts(css(".strand")) }

pub fn notices(tab: BrowserTab) -> List<Text> { tab.texts(css(".toast > span")) }

// What the open question says would be lost. It's empty if nothing is being asked.
pub fn question(tab: BrowserTab) -> Text { tab.texts(css("dialog.confirm p")).join(" ") }
