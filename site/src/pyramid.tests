import test_tabs { BrowserTab }
import ./history { History, Plan, Spot, Winters }
import ./looking { ledge_point, open_still, pyramid }
import ./presets { Preset }
import ./reading { FakeLettering, Label, Side, labels, numbers_on }
import ./samples { herd_of, simple_rates }
import ./surface { Lettering }

with test_tabs

const small_herd = Plan { herd: herd_of([(0, 3, 2), (3, 40, 4), (15, 0, 1)]), rates: simple_rates }

test "the ages run up the aisle, and each side is named" with Lettering = FakeLettering {} {
  set_time_limit(120s)
  written = labels(open_still(small_herd, 0, []))
  expect numbers_on(written, :aisle) == List.filled_by(16, age => (age, age))
  expect written.filter(label => label.text.to_int() is none) == [
    Label { text: "← FEMALES", side: :left, row: -1 },
    Label { text: "AGE", side: :aisle, row: -1 },
    Label { text: "MALES →", side: :right, row: -1 },
  ]
}

test "a row's count is of the living, and is 0 only where a winter has emptied it"
    with Lettering = FakeLettering {} {
  set_time_limit(120s)
  tab = open_still(small_herd, 0, [])
  entered = labels(tab)
  expect numbers_on(entered, :left) == [(0, 3), (3, 40)]
  expect numbers_on(entered, :right) == [(0, 2), (3, 4), (15, 1)]

  tab.click("Next year")
  mild = labels(tab)
  expect numbers_on(mild, :left) == [(0, 10), (1, 3), (4, 40)]
  expect numbers_on(mild, :right) == [(0, 10), (1, 2), (4, 4)]

  tab.click("Winter 1")
  harsh = labels(tab)
  expect numbers_on(harsh, :left) == [(0, 0), (1, 0), (4, 40)]
  expect numbers_on(harsh, :right) == [(0, 0), (1, 0), (4, 4)]
}

test "every count beside the pyramid is the history's, up to the last year"
    with Lettering = FakeLettering {} {
  set_time_limit(120s)
  history = History(Preset.settled.plan(), Winters { harsh: [1, 6, 40] })
  tab = open_still(history.plan, 0, [1, 6, 40])
  for year in [1, 6, 13, 40] {
    tab.type("Year", "{year}")
    written = labels(tab)
    rows = List.filled_by(age_count, age => Spot { year, age })
    for (sex, side) in [(Sex.cow, Side.left), (Sex.bull, Side.right)] {
      expect numbers_on(written, side)
        == rows
          .filter(spot => history.mild_group(spot).count(sex) > 0)
          .map(spot => (Int(spot.age), Int(history.group(spot).count(sex))))
    }
  }
}

// How many pixels wide the dark ink is, just past the end of the male calves' row.
fn width_of_count(tab: BrowserTab, length: Int) -> Int {
  box = tab.bounding_box(pyramid)
  y = ledge_point(box.width, box.height, 0, 22).1 - 12.0
  end = ledge_point(box.width, box.height, 0, length).0 + 9.0
  inked = List.filled_by(28, i => i).filter(i => {
    [-2.0, 0.0, 2.0].any(down => tab.color_at(pyramid, end + F64(i), y + down).g < 110)
  })

  (inked.last() else return 0) - inked[0] + 1
}

test "the counts are really painted, clear of the animals and the canvas's edge" {
  expect 10 <= width_of_count(open_still(Preset.settled.plan(), 0, []), 22) <= 18  // It's 22.
  expect 3 <= width_of_count(open_still(Preset.settled.plan(), 1, [1]), 23) <= 9   // It's 4.
}
