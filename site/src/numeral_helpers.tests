// Reads a number off the finished picture. It goes by features that any bold, sans-serif digits
// have, since the font depends on the machine.
import ./sheet_helpers { Picture }

// The dark pixels, as (x, y).
type Ink = List<(Int, Int)>

// Reads the dark digits on a marker's pale disk, whose center is at x and y in millimeters.
pub fn numeral_at(picture: Picture, x: F64, y: F64) -> Text {
  var digits = "", ink: Ink = []
  for across in -17..=17 {
    before = ink.size
    for down in -10..=10 {
      if across * across + down * down >= 17 * 17 { continue }
      pixel = picture.color_at(x + F64(across) / 8.0, y + F64(down) / 8.0)
      if pixel.r < 136 { ink.push((across, down)) }
    }

    // A blank column ends a digit.
    if ink.size == before and before > 0 {
      digits.add("{digit_of(ink)}")
      ink.clear()
    }
  }

  digits
}

fn digit_of(ink: Ink) -> Int {
  (left, right) = (ink.map(it => it.0).min() else 0, ink.map(it => it.0).max() else 0)
  (top, bottom) = (ink.map(it => it.1).min() else 0, ink.map(it => it.1).max() else 0)
  (quarter, height) = ((right - left) / 4, bottom - top)
  (upper, lower) = (top + height / 4, bottom - height / 4)

  // The rows that a loop passes through.
  loops = enclosed(ink).map(it => it.1)
  if not loops.is_empty() {
    if loops.any(y => y <= upper + 1) and loops.any(y => y >= lower - 1) {
      return if every y in upper + 1..lower { loops.has(y) } { 0 } else { 8 }
    }

    if not ink.any(((x, y)) => x <= left + quarter and y == upper) { return 4 }
    return if loops.any(y => y <= upper + 1) { 9 } else { 6 }
  }

  if ink.any(((x, _)) => ink.count(it => it.0 == x) > height) { return 1 }
  if not ink.any(((x, y)) => x >= right - quarter and y == upper) { return 5 }
  if ink.any(((x, y)) => x >= right - quarter and y == lower) { return 3 }
  if ink.any(((x, y)) => x >= right - quarter and y == bottom) { 2 } else { 7 }
}

// The blank pixels that can't be reached from outside.
fn enclosed(ink: Ink) -> Ink {
  var blank = Set<(Int, Int)>()
  for x in -18..=18 {
    for y in -11..=11 {
      if not ink.has((x, y)) { blank.add((x, y)) }
    }
  }

  var edge: Ink = [(-18, -11)]
  while edge.pop() is some((x, y)) {
    if not blank.has((x, y)) { continue }
    blank.swap_remove((x, y))
    edge.extend([(x - 1, y), (x + 1, y), (x, y - 1), (x, y + 1)])
  }

  blank.keys()
}
