import test_tabs { BrowserTab, css, wait }
import ./history { Plan }
import ./looking { card, cell_point, chart, count_within, notch_button, point_at_row, press }
import ./opening { open_at, open_still }
import ./presets { Preset }
import ./samples { crowded_plan, herd_of, simple_rates }

with test_tabs

const blamed = css(".blame")
const out_of_sight = css(".out-of-sight")

test "hovering over a notch compares it with the mild years, and names its winter" {
  tab = open_at(2, [1, 20])
  point_at_row(tab, 1, 10)
  expect tab.texts(card) == ["30 missing at age 1"]
  expect tab.texts(css(".comparison"))
    == ["In year 2 this generation has 7 bison. With only mild winters it would have 37."]
  expect tab.name_of(css(".life li:first-child")) == "Year 1: 9 of 46"
  expect tab.name_of(css(".life li:last-child")) == "Year 2: 7 of 37"
  bars = tab.bounding_boxes(css(".life span"))
  expect bars.map(bar => (46.0 * bar.height / bars[0].height).round()) == [46.0, 9.0, 37.0, 7.0]
  expect tab.texts(blamed) == [
    "Winter 1 Fewer calves were born in the spring that followed it. Without it, there would be 30 more here.",
  ]
  expect tab.count(css(".caveat")) == 0

  point_at_row(tab, 2, -10)
  expect tab.has_text(blamed, "It struck when they were calves.")
  point_at_row(tab, 3, -10)
  expect tab.has_text(blamed, "It struck when they were 1 year old.")
}

test "nothing is traced over a full row, beside the pyramid, or once the pointer has left" {
  tab = open_at(2, [1])
  point_at_row(tab, 8, 4)
  expect tab.count(card) == 0
  point_at_row(tab, 2, 23)
  expect tab.count(card) == 0
  point_at_row(tab, 2, 21)  // This is the far end of its count.
  expect tab.count(card) == 1
  point_at_row(tab, 2, 10)
  expect tab.count(card) == 1
  tab.hover("Play")
  expect tab.count(card) == 0
}

test "a notch that's clicked is followed as it climbs, until its winter is made mild" {
  tab = open_at(1, [1])
  point_at_row(tab, 0, 10)
  press(tab)
  tab.click("Next year")
  expect tab.texts(card) == ["30 missing at age 1"]
  tab.click("Make it mild: winter 1")
  expect tab.count(card) == 0 and tab.attribute("Winter 1", "aria-pressed") == "false"
  tab.click("Winter 1")
  expect tab.count(card) == 0
}

test "two winters each get their own share, and the card says that those don't add up" {
  tab = open_at(2, [1, 2])
  point_at_row(tab, 1, 10)
  expect tab.texts(card) == ["36 missing at age 1"]
  expect tab.texts(css(".blame h3")) == ["Winter 1", "Winter 2"]
  expect tab.texts(css(".blame b")) == ["6 more", "6 more"]
  expect tab.has_text(css(".caveat"), "doesn't add up to 36.")
}

test "an echo is put down to the missing mothers" {
  tab = open_at(4, [1])
  point_at_row(tab, 0, -20)
  expect tab.texts(css(".blame p")) == [
    "This is its echo. It left 34 fewer cows to give birth in year 4. Without it, there would be 12 more here.",
  ]
}

test "an echo is traced though the grass is crowded" {
  tab = open_still(crowded_plan, 3, [1])
  tab.click(notch_button(0))
  expect tab.texts(card) == ["5 missing at age 0"]
  expect tab.texts(blamed) == [
    "Winter 1 Make it mild This is its echo. It left 20 fewer cows to give birth in year 3. Without it, there would be 5 more here.",
  ]
}

test "the winter that cost most is named first, and each button makes its own winter mild" {
  // Winter 1 takes year 1's 10 females, and winter 5 the 23 of years 4 and 5. Half would calve.
  tab = open_still(Plan { herd: herd_of([(2, 40, 4)]), rates: simple_rates }, 8, [1, 5])
  tab.click(notch_button(0))
  expect tab.texts(css(".blame h3")) == ["Winter 5", "Winter 1"]
  expect tab.texts(css(".blame b")) == ["12 more", "5 more"]

  // There are 60 cows to calve, where the mild herd has 97.
  expect tab.texts(card) == ["19 missing at age 0"]
  tab.click("Make it mild: winter 5")
  expect tab.texts(card) == ["7 missing at age 0"]
  expect tab.texts(css(".blame h3")) == ["Winter 1"]
}

test "a notch that neither winter's removal would fill is blamed on neither" {
  tab = open_at(3, [1, 2])
  point_at_row(tab, 8, 1)
  expect tab.count(blamed) == 0
  expect tab.has_text(css(".caveat"), "No single winter is to blame.")
}

test "a hovered card keeps its caveat and hint in sight, and counts the winters that aren't" {
  tab = open_still(Preset.settled.plan(), 14, [1, 2, 3, 9])
  for (width, height, in_sight, notice) in [
    (1280, 800, 2, "2 winters are out of sight."),
    (1280, 900, 3, "1 winter is out of sight."),
    (1280, 1100, 4, ""),
    (390, 844, 1, "3 winters are out of sight."),
  ] {
    tab.resize(width, height)
    (x, y) = cell_point(tab, 14, 2)
    tab.point_at(chart, x, y)
    wait(500ms)
    expect tab.texts(card) == ["24 missing at age 2"] and tab.count(blamed) == 4
    expect count_within(
      tab,
      css(".trace > :is(.caveat, .hint, .out-of-sight)"),
      css(".notes"),
      slack: 1.0,
    ) == 3
    expect count_within(tab, blamed, css(".account"), slack: 1.0) == in_sight
    expect tab.texts(out_of_sight) == [notice]
  }
}

test "a followed card scrolls to its last winter, and counts those that have gone off the top" {
  tab = open_still(Preset.settled.plan(), 14, [1, 2, 3, 9])
  tab.resize(1280, 800)
  tab.click(notch_button(2))
  tab.scroll_by(css(".account"), 0.0, 1000.0)
  wait(500ms)
  expect count_within(tab, css(".blame:last-child"), css(".account"), slack: 1.0) == 1
  expect count_within(tab, blamed, css(".account"), slack: 1.0) == 3
  expect tab.texts(out_of_sight) == ["1 winter is out of sight."]
}
