import test_tabs { BrowserTab, wait }
import ./history { History, Spot }
import ./lesson { Lesson, Stop }
import ./looking { card, cell_point, on_show, tap_at }
import ./opening { new_tab, open_exhibit }
import ./samples { the_echo }
import ./teaching { link_to }

with test_tabs

fn is_notched(tab: BrowserTab, year: Int, age: Int) -> Bool {
  color = looking.cell_color(tab, year, age)
  color.b > color.r
}

// Whether a year's bar of births reaches this share of the tallest.
fn births_reach(tab: BrowserTab, year: Int, share: F64) -> Bool {
  y = tab.bounding_box(looking.chart).height * (1.0 - 0.27 * share)
  color = tab.color_at(looking.chart, cell_point(tab, year, 0).0, y)
  color.r > color.b
}

test "a winter leaves a diagonal streak, and a dip in births that echoes" {
  tab = open_exhibit()
  tab.click("Winter 1")
  wait(1s)

  // The next generation is one calf short, until that calf would have died anyway.
  for age in 0..=8 {
    expect is_notched(tab, 1 + age, age) and is_notched(tab, 2 + age, age) == (age <= 2)
  }

  expect births_reach(tab, 1, 0.1) and not births_reach(tab, 1, 0.3)
  expect births_reach(tab, 2, 0.92)
  expect births_reach(tab, 4, 0.7) and not births_reach(tab, 4, 0.92)
}

test "a click on the chart goes to that year" {
  tab = open_exhibit()
  (x, y) = cell_point(tab, 27, 8)
  tab.point_at(looking.chart, x, y)
  tab.pointer_down()
  tab.pointer_up()
  expect tab.is_visible("Year 27")
}

test "a tap on the chart's top row follows its notch, and a winter's switch still takes its own" {
  (width, height) = each((1280, 800), (1024, 768))
  is_lesson = each(false, true)
  address = if is_lesson { link_to(the_echo) } else { "/" }
  tab = new_tab(address: address, has_touch_screen: true)
  tab.resize(width, height)
  if not is_lesson { tab.tap("Winter 1") }
  tap_at(tab, looking.chart, cell_point(tab, 16, 15))
  expect on_show(tab) == "Year 16 = 288 [1]" and tab.texts(card) == ["3 missing at age 15"]
  expect not tab.is_visible("changed")
  tab.tap("Winter 16")
  expect on_show(tab).ends_with("[1 16]") and tab.is_visible("changed") == is_lesson
}

// Whatever could take a tap lies just past an edge. On a phone, a long caption also moves the chart
// as the finger lifts.
test "a tap at any edge of the chart goes to its year and its notch, and changes nothing else" {
  (width, height) = each((1280, 800), (1024, 768), (800, 1000), (390, 844), (320, 640))
  lesson = Lesson { ..the_echo, stops: [Stop { year: 16, caption: "W".repeat(200) }] }
  history = History(lesson.setup.plan, lesson.setup.winters)
  tab = new_tab(address: link_to(lesson), has_touch_screen: true)
  tab.resize(width, height)
  box = tab.bounding_box(looking.chart)
  edges: List<(Spot, F64)> = [
    (Spot { year: 1, age: 15 }, 0.5),
    (Spot { year: 16, age: 15 }, 0.5),
    (Spot { year: 29, age: 15 }, 0.5),
    (Spot { year: 40, age: 15 }, 0.5),
    (Spot { year: 0, age: 0 }, box.height - 1.0),
    (Spot { year: 16, age: 0 }, box.height - 1.0),
    (Spot { year: 4, age: 0 }, box.height - 1.0),
    (Spot { year: 40, age: 0 }, box.height - 1.0),
  ]

  for (spot, y) in edges {
    tap_at(tab, looking.chart, (cell_point(tab, spot.year, spot.age).0, y))
    expect on_show(tab) == "Year {spot.year} = {history.actual[spot.year].herd.size()} [1]"
    missing = history.missing(spot)
    expect tab.texts(card)
      == if missing == 0 { [] } else { ["{missing} missing at age {spot.age}"] }
  }
}
