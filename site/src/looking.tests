// Helpers for page tests, which point at the page and read it back, the canvases by their pixels.
import test_tabs { BrowserTab, TestColor, css }

pub const pyramid = css("#pyramid")
pub const chart = css("#chart")

// The heading of a notch's card.
pub const card = css(".trace h2")

const cow_ledge = TestColor { r: 0xb5, g: 0x56, b: 0x2f, a: 255 }
const bull_ledge = TestColor { r: 0x55, g: 0x70, b: 0x3f, a: 255 }
const notch_ledge = TestColor { r: 0x1f, g: 0x66, b: 0xa3, a: 255 }

// A point on the ledge under an animal, in a pyramid whose widest row is 24. `place` counts from
// the aisle, starting at 1 for the bulls and at -1 for the cows.
pub fn ledge_point(width: F64, height: F64, age: Int, place: Int) -> (F64, F64) {
  // A phone's counts are smaller.
  spacing = (width / 2.0 - if width < 500.0 { 88.0 } else { 100.0 }) / 24.0
  x = width / 2.0 + F64(place).sign() * (17.0 + (F64(place.abs()) - 0.5) * spacing)
  (x, height * (0.89 - 0.05 * F64(age)) + 1.5)
}

pub data DrawnRow { cows: Int, bulls: Int, missing: Int = 0 }

pub fn drawn_row(tab: BrowserTab, age: Int) -> DrawnRow {
  box = tab.bounding_box(pyramid)
  var colors = List<TestColor>()
  for place in -24..=24 {
    (x, y) = ledge_point(box.width, box.height, age, place)
    colors.push(tab.color_at(pyramid, x, y))
  }

  DrawnRow {
    cows: colors.count(color => color == cow_ledge),
    bulls: colors.count(color => color == bull_ledge),
    missing: colors.count(color => color == notch_ledge),
  }
}

// The middle of an age group's cell on the chart of all the years.
pub fn cell_point(tab: BrowserTab, year: Int, age: Int) -> (F64, F64) {
  box = tab.bounding_box(chart)
  ((F64(year) + 0.5) * box.width / 41.0, (15.5 - F64(age)) * box.height * 0.68 / 16.0)
}

pub fn cell_color(tab: BrowserTab, year: Int, age: Int) -> TestColor {
  (x, y) = cell_point(tab, year, age)
  tab.color_at(chart, x, y)
}

pub fn point_at_row(tab: BrowserTab, age: Int, place: Int) {
  box = tab.bounding_box(pyramid)
  (x, y) = ledge_point(box.width, box.height, age, place)
  tab.point_at(pyramid, x, y - 10.0)
}

// A notch's button, whose name goes on to its count and its winter.
pub fn notch_button(age: Int) -> Text { css("button[aria-label^='Trace age {age},']") }

pub fn press(tab: BrowserTab) {
  tab.pointer_down()
  tab.pointer_up()
}

pub fn tap_at(tab: BrowserTab, target: Str, point: (F64, F64)) {
  tab.finger_down(target, point.0, point.1)
  tab.finger_up()
}

// The year, the number of bison and the harsh winters.
pub fn on_show(tab: BrowserTab) -> Text {
  (year, bison) = (tab.texts(css(".stage h2"))[0], tab.texts(css(".ledger div:last-child dd"))[0])
  "{year} {bison} [{tab.texts(css(".winters [aria-pressed=true]")).join(" ")}]"
}

// How many of the matches lie wholly inside the frame, or stick out by no more than `slack` pixels.
pub fn count_within(tab: BrowserTab, target: Str, frame: Str, slack: F64 = 0.0) -> Int {
  outer = tab.bounding_box(frame)
  tab.bounding_boxes(target).count(box => {
    outer.x - slack <= box.x
      and box.x + box.width <= outer.x + outer.width + slack
      and outer.y - slack <= box.y
      and box.y + box.height <= outer.y + outer.height + slack
  })
}
