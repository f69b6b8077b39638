import test_tabs { BrowserTab }
import ./herd { age_count }
import ./history { History, Plan, Spot, Winters }
import ./looking { ledge_point, pyramid }
import ./opening { open_still }
import ./presets { Preset }
import ./reading { FakeLettering, Label, Side, labels, numbers_on }
import ./samples { herd_of, simple_rates }
import ./surface { Lettering }

with test_tabs

const small_herd = Plan { herd: herd_of([(0, 3, 2), (3, 40, 4), (15, 0, 1)]), rates: simple_rates }

test "the ages run up the aisle, and each side is named" with Lettering = FakeLettering {} {
  written = labels(open_still(small_herd, 0, []))
  expect numbers_on(written, :aisle) == List.filled_by(16, age => (age, age))
  expect written.filter(label => label.text.to_int() is none) == [
    Label { text: "← FEMALES", side: :left, row: -1 },
    Label { text: "AGE", side: :aisle, row: -1 },
    Label { text: "MALES →", side: :right, row: -1 },
  ]
}

test "a row's count is of the living, and is 0 only where a winter has emptied it"
    with Lettering = FakeLettering {} {
  set_time_limit(120s)  // Each label of each frame is sent to the fake.
  tab = open_still(small_herd, 0, [])
  entered = labels(tab)
  expect numbers_on(entered, :left) == [(0, 3), (3, 40)]
  expect numbers_on(entered, :right) == [(0, 2), (3, 4), (15, 1)]

  tab.click("Next year")
  mild = labels(tab)
  expect numbers_on(mild, :left) == [(0, 10), (1, 3), (4, 40)]
  expect numbers_on(mild, :right) == [(0, 10), (1, 2), (4, 4)]

  tab.click("Winter 1")
  harsh = labels(tab)
  expect numbers_on(harsh, :left) == [(4, 40)] and numbers_on(harsh, :right) == [(4, 4)]
  expect numbers_on(harsh, :left, word: "alive") == [(0, 0), (1, 0)]
  expect numbers_on(harsh, :right, word: "alive") == [(0, 0), (1, 0)]
  expect numbers_on(harsh, :left, word: "missing") == [(0, 10), (1, 3)]
  expect numbers_on(harsh, :right, word: "missing") == [(0, 10), (1, 2)]
}

test "every count beside the pyramid is the history's, up to the last year"
    with Lettering = FakeLettering {} {
  set_time_limit(120s)  // Each label of each frame is sent to the fake.
  history = History(Preset.settled.plan(), Winters { harsh: [1, 6, 40] })
  tab = open_still(history.plan, 0, [1, 6, 40])
  for year in [1, 6, 13, 40] {
    tab.type("Year", "{year}")
    written = labels(tab)
    for (sex, side) in [(Sex.cow, Side.left), (Sex.bull, Side.right)] {
      var whole = List<(Int, Int)>(), alive = List<(Int, Int)>(), missing = List<(Int, Int)>()
      for age in 0..age_count {
        left = history.group(Spot { year, age }).count(sex)
        usual = history.mild_group(Spot { year, age }).count(sex)
        if left < usual {
          alive.push((age, left))
          missing.push((age, usual - left))
        } else if left > 0 {
          whole.push((age, left))
        }
      }

      expect numbers_on(written, side) == whole
      expect numbers_on(written, side, word: "alive") == alive
      expect numbers_on(written, side, word: "missing") == missing
    }
  }
}

test "beside a gap, each side says how many are alive and how many are missing"
    with Lettering = FakeLettering {} {
  set_time_limit(120s)  // Each label of each frame is sent to the fake.
  tab = open_still(Preset.settled.plan(), 6, [1, 6])
  for (width, height) in [(1280, 800), (390, 844)] {
    tab.resize(width, height)
    calves = labels(tab).filter(label => label.row == 0 and label.side != :aisle)
    expect calves.map(label => (label.side, label.text))
      == [(:left, "3 alive"), (:left, "20 missing"), (:right, "3 alive"), (:right, "20 missing")]
  }
}

// How many pixels wide the dark ink is past the male calves' row, on a line `up` from their ledge.
fn width_of_count(tab: BrowserTab, length: Int, up: F64) -> Int {
  box = tab.bounding_box(pyramid)
  (x, y) = ledge_point(box.width, box.height, 0, length)
  inked = List.filled_by(40, i => 2 * i).filter(i => {
    [-2.0, 0.0, 2.0].any(down => tab.color_at(pyramid, x + 12.0 + F64(i), y - up + down).r < 110)
  })

  (inked.last() else return 0) - inked[0] + 1
}

test "the counts are really painted, clear of the animals and the canvas's edge" {
  expect 10 <= width_of_count(open_still(Preset.settled.plan(), 0, []), 22, 12.0) <= 18  // It's 22.

  // These are "4 alive" and "19 missing".
  tab = open_still(Preset.settled.plan(), 1, [1])
  expect 28 <= width_of_count(tab, 23, 18.0) <= 44
  expect 48 <= width_of_count(tab, 23, 6.0) <= 68
}
