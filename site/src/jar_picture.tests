import test_tabs { BrowserTab, css }
import ./page_helpers { draw_line, open_with, pick }

with test_tabs

// The glass is nearly transparent, and a bead isn't.
fn has_bead_at(tab: BrowserTab, x: F64, y: F64) -> Bool { tab.color_at(css("#jar"), x, y).a > 200 }

test "the jar drains as its beads are strung" {
  tab = open_with([(:r, 80)])
  expect has_bead_at(tab, 40.0, 91.0) and has_bead_at(tab, 40.0, 38.0)
  pick(tab, "r")
  draw_line(tab, 20.0, 181.0, 20.0)
  expect has_bead_at(tab, 40.0, 91.0) and not has_bead_at(tab, 40.0, 38.0)
  expect tab.texts(css("#jar-total")) == ["40 beads left of 80"]
}
