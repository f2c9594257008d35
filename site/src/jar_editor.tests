import test_tabs { css }
import ./bead { Color }
import ./design { Design }
import ./helpers { jar_of }
import ./page_helpers { draw_line, left, offers, open_with, pick, save_elsewhere, seen }

with test_tabs

test "a beader lists her beads, and adding the same bead again tops it up" {
  tab = open_with([])
  tab.click("List my beads")
  expect tab.is_visible("Nothing is in the jar yet.")
  tab.click("Jet")
  tab.type("Size", "8 mm")
  tab.type("How many", "12")
  tab.click("Add Jet 8 mm")
  tab.click("Add Jet 8 mm")
  expect tab.value("Amount of Jet 8 mm") == "24" and tab.is_visible("The jar has 24 of these.")
  tab.click("Done")
  expect left(tab, "Jet 8 mm") == "24" and tab.texts(css("#jar-total")) == ["24 beads left of 24"]
}

test "a tab that slept tops up the amount that another tab typed, if there's room" {
  tab = open_with([(:r, 30)])
  tab.click("List my beads")
  (typed, expected) = each((500, "550"), (9949, "9999"), (9950, "9950"))
  save_elsewhere(tab, Design { jar: jar_of([(:r, typed)]) }, is_heard: false)
  tab.click("Add Ruby 4 mm")
  expect tab.value("Amount of Ruby 4 mm") == expected
}

test "an amount that's blank, not a count, or more than the jar can hold changes nothing" {
  tab = open_with([(:r, 9990)])
  tab.click("List my beads")
  expect tab.is_visible("The jar has 9990 of these, and room for 9 more.")
    and tab.is_disabled("Add Ruby 4 mm")
  for typed in ["", "-3", "1.5", "lots", "10000"] {
    tab.type("How many", typed)
    tab.press("enter")
    tab.type("Amount of Ruby 4 mm", typed)
    tab.press("enter")
  }

  tab.click("Done")
  expect left(tab, "Ruby 4 mm") == "9990"
}

test "lowering an amount restrings the picture with substitutes, and removing a bead does too" {
  colors: List<Color> = [:ruby, :pearl]
  tab = open_with([(:r, 30), (:p, 30)])
  pick(tab, "r")
  draw_line(tab, 100.0, 121.0, 20.0)
  tab.click("List my beads")
  expect tab.texts(css("tbody .used")) == ["5", "0"]
  tab.type("Amount of Ruby 4 mm", "3")
  tab.click("Done")
  tab.press("escape")
  expect seen(tab, [102.5, 106.5, 110.5, 114.5, 118.5], 20.0, colors)
    == "ruby ruby ruby pearl pearl"
  tab.click("List my beads")
  tab.click("Remove Ruby 4 mm")
  expect tab.texts(css("tbody .used")) == ["5"]
  tab.click("Empty the jar")
  tab.click("Empty it")
  tab.click("Done")
  expect tab.texts(css("#jar-total")) == ["0 beads left of 0"] and tab.count(css(".tile")) == 0
}

test "shaking swaps the jar for an assortment, and can be undone" {
  tab = open_with([(:r, 30)])
  pick(tab, "r")
  tab.click("Shake")
  tab.click("Replace it")
  expect tab.count(css(".tile")) == 12 and offers(tab).is_empty()
  tab.click("Undo")
  expect tab.count(css(".tile")) == 1 and left(tab, "Ruby 4 mm") == "29"
}

test "an amount that has been typed is kept when Escape closes the list" {
  tab = open_with([(:r, 30)])
  tab.click("List my beads")
  tab.type("Amount of Ruby 4 mm", "12")
  tab.press("escape")
  expect tab.count(css("dialog")) == 0 and left(tab, "Ruby 4 mm") == "12"
}

type Closing = done | escape | outside

test "however the list is closed, the jar holds what it showed" {
  tab = open_with([(:r, 30), (:p, 30)])
  tab.click("List my beads")
  tab.type("Amount of Ruby 4 mm", "12")
  tab.type("Amount of Pearl 4 mm", "7")
  match each(Closing.all) {
    :done => tab.click("Done")
    :escape => tab.press("escape")
    :outside => {
      tab.point_at(css("dialog"), -10.0, -10.0)
      tab.pointer_down()
      tab.pointer_up()
    }
  }

  expect tab.count(css("dialog")) == 0 and tab.is_focused("List my beads")
  expect tab.texts(css(".tile .left")) == ["12", "7"]
}
