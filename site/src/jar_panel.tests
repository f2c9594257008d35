// Shake and "Empty the jar" ask before they replace a list that's the beader's own.
import test_tabs { BrowserTab, css, open_tab }
import ./page_helpers {
  left, open_on_text, open_with, question, save_elsewhere, saved_design, saved_text, status,
}

with test_tabs

fn tiles(tab: BrowserTab) -> List<Text> { tab.texts(css(".tile")) }

fn type_amount(tab: BrowserTab, bead_name: Str, amount: Str) {
  tab.click("List my beads")
  tab.type("Amount of {bead_name}", amount)
  tab.click("Done")
}

test "a list that was typed outlasts a click on Shake and a reload" {
  tab = open_tab("/")
  type_amount(tab, "Coral 6 mm", "905")
  tab.click("Shake")
  tab.reload()
  expect left(tab, "Coral 6 mm") == "900"
}

test "the sample can be shaken again and again, until an amount has been changed" {
  tab = open_tab("/")
  for _ in 0..2 {
    before = tiles(tab)
    tab.click("Shake")
    expect question(tab) == "" and tiles(tab) != before and tab.count(css(".rattling")) == 1
  }

  type_amount(tab, saved_design(tab).jar.beads()[0].name(), "905")
  tab.reload()
  before = (tiles(tab), saved_text(tab))
  tab.click("Shake")
  expect question(tab) == "You'd lose the 12 kinds of bead in your list."
  expect tab.texts(css("dialog button")) == ["Keep my list", "Replace it"]
  expect tab.is_focused("Keep my list") and tab.count(css(".rattling")) == 0
  tab.press("enter")
  expect question(tab) == "" and (tiles(tab), saved_text(tab)) == before and tab.is_disabled("Undo")
  expect tab.is_focused("Shake") and tab.count(css(".rattling")) == 0
}

// Empties the sample's jar and lists two kinds, leaving the list open.
fn list_two_kinds() -> BrowserTab {
  tab = open_tab("/")
  for button in ["List my beads", "Empty the jar"] { tab.click(button) }
  expect question(tab) == "" and tab.is_visible("Nothing is in the jar yet.")
  for button in ["Add Ruby 4 mm", "Pearl"] { tab.click(button) }
  tab.type("Size", "6 mm")
  tab.type("How many", "30")
  tab.click("Add Pearl 6 mm")
  tab
}

test "Escape closes the question and leaves the list open, and an emptied jar doesn't ask" {
  tab = list_two_kinds()
  for _ in 0..2 {
    tab.click("Empty the jar")
    expect question(tab) == "You'd lose the 2 kinds of bead in your list."
    expect tab.is_focused("Keep my list")
    tab.press("escape")
    expect question(tab) == "" and tab.is_focused("Empty the jar")
    expect tab.value("Amount of Ruby 4 mm") == "50" and tab.value("Amount of Pearl 6 mm") == "30"
  }

  for button in ["Empty the jar", "Empty it"] { tab.click(button) }
  expect tab.is_visible("Nothing is in the jar yet.")
  for button in ["Done", "Shake"] { tab.click(button) }
  expect question(tab) == "" and tiles(tab).size == 12
}

test "Undo and Redo restore whose list it is" {
  tab = list_two_kinds()
  tab.click("Done")
  typed = saved_text(tab)
  for button in ["Shake", "Replace it"] { tab.click(button) }
  expect tiles(tab).size == 12 and tab.count(css(".rattling")) == 1
  shaken = tiles(tab)
  tab.click("Undo")
  expect saved_text(tab) == typed and tab.has_text(css("#jar-total"), "left of 80")
  tab.click("Shake")
  expect question(tab) == "You'd lose the 2 kinds of bead in your list."
  for button in ["Keep my list", "Redo"] { tab.click(button) }
  expect tiles(tab) == shaken
  tab.click("Shake")
  expect question(tab) == "" and tiles(tab) != shaken
}

test "a list that an earlier version saved is hers, even if its only amount is 0" {
  text = `{"jar":{"amounts":[[{"color":"ruby","width":4},0]]},"strands":[],"focus":"nothing"}`
  tab = open_on_text(text)
  tab.click("Shake")
  expect question(tab) == "You'd lose the 1 kind of bead in your list."
}

test "a tab that slept while an amount was changed asks, and then shows that amount" {
  tab = open_with([])
  tab.click("Shake")
  var newer = saved_design(tab)
  bead = newer.jar.beads()[0]
  newer.set_amount(bead, 905)
  save_elsewhere(tab, newer, is_heard: false)
  tab.click("Shake")
  expect question(tab) == "You'd lose the 12 kinds of bead in your list."
  tab.click("Keep my list")
  expect left(tab, bead.name()) == "905"
}

test "she's asked again if another tab changes the list meanwhile, but not for other work" {
  tab = open_with([(:r, 30)])
  other = open_tab("/")
  tab.click("Shake")
  for button in ["List my beads", "Jet", "Add Jet 4 mm", "Done"] { other.click(button) }
  tab.click("Replace it")
  expect question(tab) == "You'd lose the 2 kinds of bead in your list."
  expect tab.has_text(css("dialog"), "Another tab has changed your list.")
  expect tab.is_focused("Keep my list")
  for button in ["Place Jet 4 mm", "Draw a shape", "Ring"] { other.click(button) }
  tab.click("Replace it")
  expect question(tab) == "" and tiles(tab).size == 12 and tab.is_visible("Strand 1")
}

test "an amount that's still being typed makes the list hers, unless it's the same amount" {
  tab = open_tab("/")
  tab.click("List my beads")
  (typed, is_asked) = each(("41", true), ("040", false))
  tab.type("Amount of Coral 6 mm", typed)
  tab.click("Empty the jar")
  expect (question(tab) != "") == is_asked
}

test "the board's keys do nothing while the question is open" {
  tab = open_with([(:r, 99)])
  for button in ["Place Ruby 4 mm", "Draw a shape", "Ring"] { tab.click(button) }
  before = saved_text(tab)
  tab.click("Shake")
  for key in ["control+z", "delete", "escape"] { tab.press(key) }
  expect question(tab) == "" and saved_text(tab) == before
  expect status(tab) == "Strand 1: 56 beads along 22.6 cm."
}
