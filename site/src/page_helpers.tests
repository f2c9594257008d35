// Steps and questions that the page tests share.
import test_tabs { BrowserTab, css }
import ./helpers { beads }

pub fn place(tab: BrowserTab, letters: Str) {
  for bead in beads(letters) { tab.click("Place {bead.name()}") }
}

// How many of a bead the jar shows as left.
pub fn left(tab: BrowserTab, bead_name: Str) -> Text {
  tab.texts(css("[aria-label='Place {bead_name}'] .left")).join(" ")
}

pub fn offers(tab: BrowserTab) -> List<Text> { tab.texts(css(".offer .words")) }

pub fn chosen(tab: BrowserTab) -> List<Text> { tab.texts(css(".offer[aria-pressed=true] strong")) }
