import test_tabs { BrowserTab, css, open_tab, wait }
import ./design { Design }
import ./page_helpers {
  draw_line, enter_how_many, left, offers, save_elsewhere, saved_plan, saved_text, start_afresh,
  status, strand_buttons,
}
import ./piece_helpers { stock }
import ./piece_page_helpers { change_size, make_piece, placed }
import ./sheet_helpers { download, notes }

with test_tabs

fn bracelets(count: Str) -> BrowserTab {
  tab = placed("rwyw", [])
  make_piece(tab, "18", "12")
  enter_how_many(tab, count)
  tab
}

// The sheet's beads to set out, as in "8 Ruby, 7 Gold, 14 Pearl". The saved order has to ask for
// the same.
fn set_out(tab: BrowserTab) -> Text {
  tab.click("Threading order")
  rows = tab.texts(css(".needs tbody td")).chunks(3).map(row => (row[1], row[0]))
  saved = download(tab, "Save order").text()
  expect saved.split_text("\n\n").list()[1].lines()[1..].join("|")
    == rows.map(((count, name)) => "  {count} × {name}").join("|")
  tab.click("Design")
  rows.map(((count, name)) => "{count} {name.cut(' ').0}").join(", ")
}

// The saved picture, and every step on the sheet.
fn picture_and_steps(tab: BrowserTab) -> (List<u8>, List<Text>) {
  tab.click("Threading order")
  shown = (download(tab, "Save picture").body, tab.texts(css(".order li")))
  tab.click("Design")
  shown
}

const lengths =
  "29 beads. Finished length 18.4 cm with a 12 mm clasp (asked for 18.0 cm). Cut 39 cm of thread."

test "three of a bracelet take three times the beads, with one picture and one order" {
  set_time_limit(120s)
  tab = placed("rwyw", [])
  expect not tab.is_visible("How many")
  make_piece(tab, "18", "12")
  expect tab.value("How many") == "1" and set_out(tab) == "8 Ruby, 7 Gold, 14 Pearl"
  before = picture_and_steps(tab)

  enter_how_many(tab, "3")
  is_unchanged = picture_and_steps(tab) == before
  expect is_unchanged and strand_buttons(tab) == ["1 × 3"]
  expect notes(tab) == ["Mirrors, with {lengths} Make 3 of these."]
  expect status(tab) == "Strand 1: {lengths} Make 3 of these."
  expect set_out(tab) == "24 Ruby, 21 Gold, 42 Pearl"
  expect ["Ruby 4 mm", "Pearl 6 mm", "Gold 8 mm"].map(it => left(tab, it)) == ["76", "58", "79"]
  expect tab.texts(css("#jar-total")) == ["213 beads left of 300"]
}

test "changing the number is one step to undo, and it outlasts a reload" {
  tab = bracelets("3")

  // Asking for the same again isn't a step.
  enter_how_many(tab, " 03")
  tab.click("Undo")
  expect tab.value("How many") == "1" and set_out(tab) == "8 Ruby, 7 Gold, 14 Pearl"
  expect strand_buttons(tab) == ["1"] and status(tab) == "Strand 1: {lengths}"
  expect notes(tab) == ["Mirrors, with {lengths}"]
  tab.click("Redo")
  expect tab.value("How many") == "3"
  tab.reload()
  expect tab.value("How many") == "3" and set_out(tab) == "24 Ruby, 21 Gold, 42 Pearl"
}

test "anything but a whole number from 1 to 12 is refused with the reason" {
  tab = bracelets("3")
  before = saved_text(tab)
  for typed in ["0", "13", "-1", "2.5", "", "two", "9".repeat(30)] {
    for key in ["enter", "tab"] {
      tab.type("How many", typed)
      expect tab.count(css("[role=alert]")) == 0
      tab.press(key)
      expect tab.texts(css("[role=alert]")) == [reason] and tab.value("How many") == "3"
    }
  }

  expect saved_text(tab) == before
  tab.click("Undo")
  expect tab.value("How many") == "1" and tab.count(css("[role=alert]")) == 0
}

test "a new strand begins at 1, and a number stays with its strand" {
  set_time_limit(120s)
  tab = bracelets("3")
  make_piece(tab, "17", "0")
  expect tab.value("How many") == "1" and set_out(tab) == "31 Ruby, 28 Gold, 56 Pearl"
  tab.drag("Strand 2", "Strand 1")
  expect strand_buttons(tab) == ["1", "2 × 3"] and set_out(tab) == "31 Ruby, 28 Gold, 56 Pearl"

  tab.click("Strand 2")
  change_size(tab, "17", "0")
  expect tab.value("How many") == "3" and set_out(tab) == "28 Ruby, 28 Gold, 56 Pearl"
  tab.click("Repeats")
  draw_line(tab, 20.0, 60.0, 20.0)
  expect strand_buttons(tab) == ["1", "2 × 3", "3"] and tab.value("How many") == "1"
  tab.click("Unstring")
  tab.click("Strand 2")
  tab.click("Unstring")
  expect set_out(tab) == "7 Ruby, 7 Gold, 14 Pearl" and not tab.is_visible("How many")
}

test "twelve of one of the sample's strands leave its picture as it was" {
  set_time_limit(120s)
  tab = open_tab("/")
  tab.click("Strand 6")
  before = picture_and_steps(tab)
  expect set_out(tab).split_text(", ").list().has("45 Gold")
  enter_how_many(tab, "12")
  is_unchanged = picture_and_steps(tab) == before
  expect is_unchanged and set_out(tab).split_text(", ").list().has("155 Gold")
  expect status(tab) == "Strand 6: 10 beads along 3.1 cm. Make 12 of these."
  expect notes(tab)[5]
    == "Repeats, with 10 beads along 3.1 cm. Strung, they measure 3.0 cm. Cut 24 cm of thread. Make 12 of these."
  tab.click("Threading order")
  expect tab.texts(css(".needs tbody td")).join("|").contains("|Gold 3 mm|155|65|")
}

test "twelve bracelets that the jar can't fill are left equally short, and fewer are whole again" {
  tab = bracelets("12")

  // Each has eight of each bead to choose from, of which the middle leaves three pairs of gold.
  expect set_out(tab) == "96 Ruby, 84 Gold, 96 Pearl" and strand_buttons(tab) == ["1 × 12 !"]
  expect status(tab).starts_with("Strand 1: 23 beads. Finished length 14.8 cm")
    and status(tab).ends_with("The jar ran out of pairs before the thread was full.")
  expect tab.texts(css("#jar-total")) == ["24 beads left of 300"]
  enter_how_many(tab, "7")
  expect status(tab) == "Strand 1: {lengths} Make 7 of these."
}

test "a fifth bracelet from the sample's jar gives all five a pair of substitutes" {
  tab = start_afresh(["Turquoise 4 mm", "Gold 3 mm", "Cobalt 6 mm", "Emerald 8 mm", "Cobalt 6 mm"])
  expect offers(tab)[0] == "Mirrors around bead 4"
  make_piece(tab, "18", "12")
  enter_how_many(tab, "4")
  said = "Strand 1: 35 beads. Finished length 18.4 cm with a 12 mm clasp (asked for 18.0 cm). "
    + "Cut 39 cm of thread."
  expect status(tab) == "{said} Make 4 of these." and left(tab, "Emerald 8 mm") == "4"
  enter_how_many(tab, "5")
  expect status(tab)
    == "{said} Make 5 of these. Substitutes, in pairs: 2 × Amethyst 8 mm for Emerald 8 mm."
  expect set_out(tab) == "60 Gold, 15 Emerald, 30 Turquoise, 60 Cobalt, 10 Amethyst"
}

test "a number is changed in the newest saved design, though another tab works meanwhile" {
  tab = bracelets("3")
  other = open_tab("/")
  tab.type("How many", "2")
  make_piece(other, "17", "0")
  enter_how_many(other, "4")
  other.click("Strand 1")
  wait(1s)
  enter_how_many(tab, "2")
  wait(1s)
  expect strand_buttons(tab) == ["1 × 2", "2 × 4"] and strand_buttons(other) == strand_buttons(tab)

  // If the strand has gone without this tab hearing of it, it isn't brought back.
  save_elsewhere(tab, Design { jar: stock([]) }, is_heard: false)
  enter_how_many(tab, "5")
  expect saved_plan(tab).strands.is_empty()
}

test "in the field, Backspace and Delete only edit, and Escape drops what's typed" {
  tab = bracelets("3")
  for key in ["backspace", "delete"] { tab.press_in("How many", key) }
  tab.type("How many", "5")
  tab.press("escape")
  expect strand_buttons(tab) == ["1 × 3"] and not tab.is_visible("How many")
}

test "the keys for Undo and Redo work from the field, unless a number is half typed" {
  tab = bracelets("3")
  tab.press("control+z")
  expect strand_buttons(tab) == ["1"] and tab.value("How many") == "1"
  for _ in 0..2 { tab.press("control+shift+z") }
  expect strand_buttons(tab) == ["1 × 3"] and tab.value("How many") == "3"
  tab.type("How many", "5")
  tab.press("control+z")
  expect strand_buttons(tab) == ["1 × 3"]
}

test "the field and its reason fit a narrow phone, and the reason moves nothing" {
  tab = bracelets("12")
  for (width, height) in [(360, 740), (900, 700)] {
    tab.resize(width, height)
    tab.type("How many", "13")
    row = tab.bounding_box(css(".copies"))
    tab.press("enter")
    expect tab.is_visible(reason) and tab.bounding_box(css(".copies")).height == row.height
    expect not tab.overflows_horizontally(css("html"))
      and not tab.overflows_horizontally(css(".copies"))
  }
}
