// Steps and questions for the page tests that make pieces.
import test_tabs { BrowserTab }
import ./design { Design }
import ./helpers { Letter }
import ./jar { Amount }
import ./page_helpers { open_on, pick }
import ./piece_helpers { stock }

pub fn placed(start: Str, changes: [(Letter, Amount)]) -> BrowserTab {
  tab = open_on(Design { jar: stock(changes) })
  pick(tab, start)
  tab
}

pub fn fill_in(tab: BrowserTab, length: Str, clasp: Str) {
  tab.type("Length (cm)", length)
  tab.type("Clasp (mm)", clasp)
  tab.press("enter")
}

pub fn make_piece(tab: BrowserTab, length: Str, clasp: Str) {
  tab.click("Make a piece")
  fill_in(tab, length, clasp)
}

pub fn change_size(tab: BrowserTab, length: Str, clasp: Str) {
  tab.click("Change size")
  fill_in(tab, length, clasp)
}
