import test_tabs { BrowserTab, TestColor, css, wait }
import ./history { Plan }
import ./looking {
  card, cell_color, cell_point, chart, drawn_row, ledge_point, notch_button, point_at_row, pyramid,
}
import ./opening { open_at, open_still }
import ./presets { Preset }
import ./reading { FakeLettering, Side, labels, writing_after }
import ./samples { herd_of, simple_rates }
import ./surface { Lettering }

with test_tabs

const trail_color = TestColor { r: 0x33, g: 0x26, b: 0x1a, a: 255 }
const axis_color = TestColor { r: 0x7a, g: 0x5a, b: 0x36, a: 255 }

test "an echo lights its own row and its mothers', and its trail on the chart leads to the winter" {
  tab = open_at(4, [1])
  point_at_row(tab, 0, 20)
  wait(1s)

  // A dimmed row has none of the ledges' own colors.
  expect [0, 3, 4].map(age => drawn_row(tab, age).missing) == [12, 24, 0]
  for (year, age) in [(4, 0), (4, 3), (1, 0)] { expect cell_color(tab, year, age) == trail_color }
  expect cell_color(tab, 2, 0) != trail_color
}

test "the pyramid marks the place where a notch opened" {
  tab = open_at(4, [1])
  point_at_row(tab, 3, 8)
  wait(1s)

  // In year 1 the male calves' gap ran from the 5th place to the 23rd.
  box = tab.bounding_box(pyramid)
  middle = ledge_point(box.width, box.height, 0, 14).0
  expect tab.color_at(pyramid, middle, box.height * 0.87) == trail_color
}

test "a notch on the chart can be traced without going to its year" {
  tab = open_at(0, [1])
  (x, y) = cell_point(tab, 2, 1)
  tab.point_at(chart, x, y)
  expect tab.texts(card) == ["30 missing at age 1"] and tab.is_visible("Year 0")
}

// Winter 1 kills the only male as a calf. He would have fathered the calves of year 3.
const one_male = Plan { herd: herd_of([(3, 40, 0), (0, 0, 1)]), rates: simple_rates }

// The side and row of each tag that marks missing parents. It's one row above them, if there's
// room.
fn parents_tags(tab: BrowserTab) -> List<(Side, Int)> {
  labels(tab).filter(label => label.text == "their missing parents").map(tag => (tag.side, tag.row))
}

test "missing mothers are marked on the females' side" with Lettering = FakeLettering {} {
  set_time_limit(120s)  // Each label of each frame is sent to the fake.
  tab = open_still(Preset.settled.plan(), 4, [1])
  tab.click(notch_button(0))
  expect parents_tags(tab) == [(:left, 4)]

  // The mothers' own notch isn't an echo.
  tab.click("Stop following")
  tab.click(notch_button(3))
  expect parents_tags(tab).is_empty()
}

test "a missing father is named, and marked on the males' side for as long as he'd have lived"
    with Lettering = FakeLettering {} {
  set_time_limit(120s)  // Each label of each frame is sent to the fake.
  tab = open_still(one_male, 4, [1])
  point_at_row(tab, 1, 1)
  expect tab.texts(card) == ["20 missing at age 1"]
  expect tab.texts(css(".blame p")) == [
    "This is its echo. It left no bull to father the calves of year 3. Without it, there would be 20 more here.",
  ]
  expect parents_tags(tab) == [(:right, 5)]
  for (year, age) in [(4, 1), (3, 0), (2, 2), (1, 1)] {
    expect cell_color(tab, year, age) == trail_color
  }

  // He stood next to the aisle, but none of his tag hangs over the females.
  box = tab.bounding_box(pyramid)
  expect [-30.0, 30.0].map(
    x => tab.color_at(pyramid, box.width / 2.0 + x, box.height * 0.62) == trail_color
  ) == [false, true]

  looking.press(tab)
  tab.hover("Play")
  tab.type("Year", "15")
  expect parents_tags(tab) == [(:right, 16)]
  tab.type("Year", "16")
  expect tab.texts(card) == ["20 missing at age 13"] and parents_tags(tab).is_empty()
}

// Each tag that says when a notch opened, and its row. It's a row below that place, if there's
// room.
fn opening_tags(tab: BrowserTab) -> List<(Text, Int)> {
  labels(tab).filter(label => label.text.starts_with("opened")).map(tag => (tag.text, tag.row))
}

test "a notch opened in its winter, and an echo at the calves' birth"
    with Lettering = FakeLettering {} {
  set_time_limit(120s)  // Each label of each frame is sent to the fake.
  tab = open_still(Preset.settled.plan(), 7, [2])
  for (age, text, row) in [
    (5, "opened in year 2", -1), (7, "opened in year 2", 1), (2, "opened in year 5", -1),
  ] {
    tab.click(notch_button(age))
    expect opening_tags(tab) == [(text, row)]
    tab.click("Stop following")
  }
}

test "a notch that closed and opened again is dated from the second time"
    with Lettering = FakeLettering {} {
  set_time_limit(120s)  // Each label of each frame is sent to the fake.

  // Winter 1 took one of this generation, but by year 2 it would have died anyway.
  tab = open_still(Preset.settled.plan(), 6, [1, 6])
  tab.click(notch_button(12))
  expect tab.texts(css(".blame h3")) == ["Winter 6"]

  // The row below is too short to hold the tag, so it stands beside its own.
  expect opening_tags(tab) == [("opened in year 6", 12)]
}

test "a notch that opened among the females is marked there, though males have died since"
    with Lettering = FakeLettering {} {
  set_time_limit(120s)  // Each label of each frame is sent to the fake.

  // Winter 1 took a cow of this generation, and winter 2 a bull.
  tab = open_still(Preset.settled.plan(), 2, [1, 2])
  tab.click(notch_button(9))
  expect labels(tab).filter(label => label.text == "opened in year 1").map(tag => tag.side)
    == [:left]
}

test "with age 12 traced, the tag covers nothing that's written, on a laptop or a phone"
    with Lettering = FakeLettering {} {
  set_time_limit(120s)  // Each label of each frame is sent to the fake.
  tab = open_still(Preset.settled.plan(), 6, [1, 6])
  tab.click(notch_button(12))
  for (width, height, lines) in [(1280, 800, 1), (390, 844, 2)] {
    tab.resize(width, height)
    written = writing_after(250ms)
    (rest, tag) = (written[..written.size - lines], written[written.size - lines..])
    expect tag.map(line => line.text).join(" ") == "opened in year 6"
    expect rest.all(label => tag.all(line => label.area.is_clear_of(line.area)))

    // The fake paints no letters, so the axis behind age 11 is bare. It's not dimmed, either.
    eleven = rest.first_where(label => label.text == "11") else panic("every age is written")
    expect tab.color_at(pyramid, eleven.x + 6.0, eleven.y) == axis_color
  }
}
