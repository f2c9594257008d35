// Shake and "Empty the jar" ask before they replace a list that's the beader's own.
import test_tabs { BrowserTab, css, open_tab }
import ./page_helpers { left }

with test_tabs

fn type_amount(tab: BrowserTab, bead_name: Str, amount: Str) {
  tab.click("List my beads")
  tab.type("Amount of {bead_name}", amount)
  tab.click("Done")
}

test "a list that was typed outlasts a click on Shake and a reload" {
  tab = open_tab("/")
  type_amount(tab, "Coral 6 mm", "905")
  tab.click("Shake")
  tab.reload()
  expect left(tab, "Coral 6 mm") == "900"
}
