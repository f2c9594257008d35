import test_tabs { BrowserTab, TestColor, css, open_tab, wait }
import ./bead { Bead, Color }
import ./board { Stroke }
import ./design { Design }
import ./helpers { draw_with, jar_of, level_stroke, scarce_design }
import ./jar { Jar }
import ./marker_helpers { necklaces }
import ./markers
import ./numeral_helpers { numeral_at }
import ./order
import ./plan { Plan }
import ./page_helpers { draw_line, open_on, open_with, pick, save_elsewhere, saved_text }
import ./sample
import ./sheet_helpers { download, finished, finished_picture }

with test_tabs

// Two strands of 4 mm beads, and one loose bead that's on neither. The second runs out of ruby.
fn two_strands() -> BrowserTab {
  tab = open_with([(:r, 7), (:p, 20), (:f, 9)])
  pick(tab, "rrp")
  draw_line(tab, 100.0, 129.0, 20.0)
  pick(tab, "rp")
  tab.click("Mirrors")
  draw_line(tab, 150.0, 121.0, 140.0)
  pick(tab, "p")
  tab.click("Threading order")
  tab
}

test "the sheet lists the beads to set out, and each strand's steps" {
  tab = two_strands()
  expect tab.texts(css(".needs tbody td")) == [
    "Ruby 4 mm", "7", "0",
    "Fuchsia 4 mm", "2", "7",
    "Pearl 4 mm", "5", "15",
  ]
  expect tab.texts(css(".summary")) == [
    "Repeats, with 7 beads along 2.9 cm. Strung, they measure 2.8 cm. Cut 23 cm of thread.",
    "Mirrors, with 7 beads along 2.9 cm. Strung, they measure 2.8 cm. Cut 23 cm of thread.",
  ]
  expect tab.texts(css(".order li")) == [
    "1–6 2 × Ruby 4 mm 1 × Pearl 4 mm 2 times",
    "7 1 × Ruby 4 mm",
    "1 1 × Fuchsia 4 mm (for Ruby 4 mm)",
    "2–5 1 × Pearl 4 mm 1 × Ruby 4 mm 2 times",
    "6–7 1 × Pearl 4 mm 1 × Fuchsia 4 mm (for Ruby 4 mm)",
  ]
}

test "the picture has each strand, with a marker at the end where its stroke began" {
  picture = finished_picture(two_strands())
  ruby = picture.color_at(106.0, 20.7)
  expect ruby.r > 150 and ruby.g < 90
  expect picture.color_at(154.3, 140.0).r == 255
  expect picture.color_at(116.7, 140.0).r < 60
}

test "the numeral on each strand leads to that strand's threading order" {
  set_time_limit(120s)

  // The lower a strand is, the more beads it has. Then one is unstrung and another moved to the
  // front, so that a number is neither a strand's id nor its place on the board.
  var design = Design { jar: jar_of([(:r, 999)]) }
  for row in 1..=13 {
    draw_with(edit design, "r", level_stroke(4 * row + 9, 10 * row))
  }

  design.unstring(3)
  design.strands.insert(0, design.strands.remove(6))
  tab = open_on(design)
  tab.click("Threading order")
  picture = finished_picture(tab)

  rows = [8, 1, 2, 4, 5, 6, 7, 9, 10, 11, 12, 13]
  numerals = rows.map(row => numeral_at(picture, 7.5, F64(10 * row)))
  expect numerals.join(" ") == "1 2 3 4 5 6 7 8 9 10 11 12"
  expect tab.texts(css(".order h2")) == numerals.map(numeral => "Strand {numeral}")
  expect tab.texts(css(".order .run")) == rows.map(row => "{row + 2} × Ruby 4 mm")
}

test "two strands that start at one place can both be told by their numerals" {
  var design = Design { jar: jar_of([(:r, 99)]) }
  for length in [21, 41] { draw_with(edit design, "r", level_stroke(length)) }
  tab = open_on(design)
  tab.click("Threading order")
  picture = finished_picture(tab)
  expect [7.5, 13.5].map(x => numeral_at(picture, x, 50.0)) == ["1", "2"]
}

test "two necklaces' numerals are painted in their clear places" {
  set_time_limit(120s)
  design = necklaces([500, 500])
  tab = open_on(design)
  tab.click("Threading order")
  picture = finished_picture(tab)
  centers = markers.markers_for(Plan(design).strands).map(it => it.center)
  expect centers.map(it => numeral_at(picture, it.x, it.y)) == ["1", "2"]
}

test "the order and the picture can be saved" {
  tab = two_strands()
  expect download(tab, "Save picture").body[1..4] == "PNG".bytes
  expect download(tab, "Save order").text() == """
    From the Bead Jar: threading order

    Beads to set out
      7 × Ruby 4 mm
      2 × Fuchsia 4 mm
      5 × Pearl 4 mm

    Strand 1
    Repeats, with 7 beads along 2.9 cm. Strung, they measure 2.8 cm. Cut 23 cm of thread.
      1–6: 2 times: 2 × Ruby 4 mm, 1 × Pearl 4 mm
      7: 1 × Ruby 4 mm

    Strand 2
    Mirrors, with 7 beads along 2.9 cm. Strung, they measure 2.8 cm. Cut 23 cm of thread.
    Substitutes, in pairs: 2 × Fuchsia 4 mm for Ruby 4 mm.
      1: 1 × Fuchsia 4 mm (for Ruby 4 mm)
      2–5: 2 times: 1 × Pearl 4 mm, 1 × Ruby 4 mm
      6–7: 1 × Pearl 4 mm, 1 × Fuchsia 4 mm (for Ruby 4 mm)

    """
}

// Swaps the design for some strands that are all ruby, and returns the picture that it saves.
fn picture_of(tab: BrowserTab, strokes: [Stroke]) -> List<u8> {
  var design = Design { jar: jar_of([(:r, 99)]) }
  for stroke in strokes { draw_with(edit design, "r", stroke) }
  save_elsewhere(tab, design)
  tab.click("Threading order")
  download(tab, "Save picture").body
}

test "the saved picture shows which strand is which" {
  tab = open_with([])
  (upper, lower) = (level_stroke(21, 20), level_stroke(21, 60))
  picture = picture_of(tab, [upper, lower])
  is_same = picture_of(tab, [upper, lower]) == picture
  is_same_renumbered = picture_of(tab, [lower, upper]) == picture
  expect is_same and not is_same_renumbered
}

test "each way of numbering the same strands has its own saved picture" {
  set_time_limit(120s)
  tab = open_with([])
  var pictures = Set<List<u8>>()
  for rows in [[1, 2, 3], [1, 3, 2], [2, 1, 3], [2, 3, 1], [3, 1, 2], [3, 2, 1]] {
    pictures.add(picture_of(tab, rows.map(row => level_stroke(21, 40 * row))))
  }

  expect pictures.size == 6
}

test "the sheet shows the same lines as the saved order, each under its own strand" {
  design = scarce_design(each(1..5))
  tab = open_on(design)
  tab.click("Threading order")
  plan = Plan(design)
  expect tab.texts(css(".needs tbody td"))
    == order.needs(plan).flat_map(it => [it.name, "{it.needed}", "{it.spare}"].list())

  for i, section in order.as_text(plan).split_text("\n\n").list()[2..] {
    article = ".order:nth-child({i + 1})"
    expect tab.texts(css("{article} h2")) == [section.lines()[0]]

    // The sheet has no punctuation, and puts the number of times last.
    expect tab.texts(css("{article} li"))
      == section.lines().filter(it => it.starts_with("  ")).map(line => {
        parts = line.trim().replace(",", "").split_text(": ").map(part => "{part}")
        if parts.size == 3 { "{parts[0]} {parts[2]} {parts[1]}" } else { parts.join(" ") }
      })
  }
}

test "with no strands there's nothing to thread, and the board's keys do nothing here" {
  tab = open_with([(:r, 7)])
  pick(tab, "r")
  tab.click("Threading order")
  expect tab.is_visible("There's nothing to thread yet. Draw a strand, and its order will be here.")
  tab.press("backspace")
  tab.click("Design")
  expect tab.is_visible("Take back")
}

test "a printout lists every kind of bead, however many there are" {
  var design = Design { jar: Jar() }
  for color in Color.all {
    for width in 2..=5 { design.jar.set(Bead { color, width }, 1) }
  }

  design.place(Bead { color: :ruby, width: 2 })
  for y in [20, 40] { design.draw(level_stroke(200, y)) }
  tab = open_on(design)
  tab.click("Threading order")
  tab.set_printing(true)
  wait(1s)
  expect tab.count(css(".needs .named")) == 80
}

// Whether the printed picture lies inside its frame, so that none of it is cut off.
fn prints_whole_picture(tab: BrowserTab) -> Bool {
  tab.set_printing(true)
  wait(50ms)
  (picture, frame) = (tab.bounding_box(finished), tab.bounding_box(css("figure")))
  picture.x.is_near(frame.x, 1.0)
    and picture.y.is_near(frame.y, 1.0)
    and picture.width.is_near(frame.width, 1.0)
}

test "a printout has the whole picture, though it's zoomed in on the screen" {
  tab = two_strands()
  tab.click("Zoom in")
  wait(1s)
  expect tab.bounding_box(finished).width > 1.9 * tab.bounding_box(css("figure")).width
  expect prints_whole_picture(tab)
}

test "a printout has the whole picture, wherever it has been panned to" {
  set_time_limit(120s)
  tab = two_strands()
  for _ in 0..each(1, 3) { tab.click("Zoom in") }
  for key in each(["left", "up"], ["right", "down"]) { tab.press_in(css(".zoomable-frame"), key) }
  wait(1s)
  expect prints_whole_picture(tab)
}

// How many of a plan's markers are painted, and how many of its strands, going by their middle
// beads.
fn painted(tab: BrowserTab, plan: Plan) -> (Int, Int) {
  picture = finished_picture(tab)
  marked = markers.markers_for(plan.strands).count(marker => {
    above_numeral = picture.color_at(marker.center.x, marker.center.y - 1.7)
    above_numeral == TestColor { r: 255, g: 230, b: 168, a: 255 }
  })

  strung = plan.strands.count(planned => {
    middle = planned.fit().centers[planned.slots().size / 2]
    pixel = picture.color_at(middle.x, middle.y)
    pixel.r + pixel.g + pixel.b > 250
  })

  (marked, strung)
}

test "the numbers can be taken off the picture and its printout, until the page is loaded again" {
  set_time_limit(120s)
  plan = Plan(sample.design())
  tab = open_tab("/")
  tab.click("Threading order")
  expect tab.is_checked("Show numbers") and painted(tab, plan) == (12, 12)
  (numbered, text) = (download(tab, "Save picture").body, download(tab, "Save order").body)

  tab.click("Show numbers")
  expect painted(tab, plan) == (0, 12) and tab.name_of(finished) == "The picture"
  is_same_picture = download(tab, "Save picture").body == numbered
  expect not is_same_picture and download(tab, "Save order").body == text

  tab.click("Design")
  expect tab.is_disabled("Undo") and saved_text(tab) is none
  tab.click("Threading order")
  expect not tab.is_checked("Show numbers") and painted(tab, plan) == (0, 12)

  tab.reload()
  tab.click("Threading order")
  expect tab.is_checked("Show numbers") and painted(tab, plan) == (12, 12)
  is_numbered_again = download(tab, "Save picture").body == numbered
  expect is_numbered_again
}

test "the screen and the printout have markers and their caption just when the box is ticked" {
  plan = Plan(sample.design())
  tab = open_tab("/")
  tab.click("Threading order")
  for is_ticked in [false, true] {
    tab.click("Show numbers")
    for is_printing in [true, false] {
      tab.set_printing(is_printing)
      expect painted(tab, plan) == (if is_ticked { 12 } else { 0 }, 12)
      expect tab.is_visible(css("figcaption")) == is_ticked
      expect tab.is_visible("Show numbers") != is_printing
    }
  }
}

test "without numbers, the saved picture has every strand, but not which is first or where it starts" {
  set_time_limit(120s)
  tab = open_with([])

  // Each strand has one bead, since the order in which neighbors are painted shows in their edges.
  (upper, lower) = (level_stroke(5, 20), level_stroke(5, 60))
  numbered = picture_of(tab, [upper, lower])
  tab.click("Show numbers")
  plain = picture_of(tab, [upper, lower])
  others: List<List<Stroke>> = [[lower, upper], [upper.reversed(), lower], [upper], [lower]]
  expect others.map(strokes => picture_of(tab, strokes) == plain) == [true, true, false, false]

  tab.click("Show numbers")
  is_numbered_again = picture_of(tab, [upper, lower]) == numbered
  expect is_numbered_again
}
