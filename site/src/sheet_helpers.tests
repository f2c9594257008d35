// Steps and questions for the page tests that read the "Threading order" screen.
import test_tabs { BrowserTab, TestColor, TestFile, css, wait }
import ./board

pub const finished = css("#finished")

// The finished picture as it now lies on the screen, which is measured just once.
pub type Picture { tab: BrowserTab, pixels_per_millimeter: F64 }

// Gives the page time to paint it.
pub fn finished_picture(tab: BrowserTab) -> Picture {
  wait(100ms)
  Picture { tab, pixels_per_millimeter: tab.bounding_box(finished).width / board.width }
}

// The place is in millimeters.
pub fn Picture.color_at(self, x: F64, y: F64) -> TestColor {
  @tab.color_at(finished, x * @pixels_per_millimeter, y * @pixels_per_millimeter)
}

// Clicks a button that saves a file, and returns the file.
pub fn download(tab: BrowserTab, button: Str) -> TestFile {
  earlier = tab.downloads().size
  tab.click(button)

  // The browser encodes a picture in real time, which the test's clock doesn't wait for.
  while tab.downloads().size == earlier { wait(100ms) }
  tab.downloads()[earlier]
}

// What the sheet says about each strand, which the saved order has to say too.
pub fn notes(tab: BrowserTab) -> List<Text> {
  tab.click("Threading order")
  said = tab.texts(css(".order p"))
  saved = download(tab, "Save order").text()
  expect saved.lines().filter(line => line.ends_with(".")).join("|") == said.join("|")
  tab.click("Design")
  said
}
