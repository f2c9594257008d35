// Steps and questions for the page tests that make pieces.
import json
import test_tabs { BrowserTab, css }
import ./design { Design }
import ./helpers { Letter }
import ./jar { Amount }
import ./page_helpers { open_on, pick }
import ./piece_helpers { stock }
import ./plan { Plan }

pub fn placed(start: Str, changes: [(Letter, Amount)]) -> BrowserTab {
  tab = open_on(Design { jar: stock(changes) })
  pick(tab, start)
  tab
}

pub fn fill_in(tab: BrowserTab, length: Str, clasp: Str) {
  tab.type("Length (cm)", length)
  tab.type("Clasp (mm)", clasp)
  tab.press("enter")
}

pub fn make(tab: BrowserTab, length: Str, clasp: Str) {
  tab.click("Make a piece")
  fill_in(tab, length, clasp)
}

pub fn resize(tab: BrowserTab, length: Str, clasp: Str) {
  tab.click("Change size")
  fill_in(tab, length, clasp)
}

pub fn saved_plan(tab: BrowserTab) -> Plan {
  Plan(json.decode_saved<Design>(tab.stored(:local, "design") else ""))
}

// What the sheet says about each strand, which the saved order has to say too.
pub fn notes(tab: BrowserTab) -> List<Text> {
  tab.click("Threading order")
  said = tab.texts(css(".order p"))
  tab.click("Save order")
  saved = tab.downloads().last()?.text() else ""
  expect saved.lines().filter(line => line.ends_with(".")).join("|") == said.join("|")
  tab.click("Design")
  said
}
