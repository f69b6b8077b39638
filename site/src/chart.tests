import test_tabs { BrowserTab, wait }
import ./looking { cell_point, open_exhibit, open_touch_screen, tap_at }
import ./samples { the_echo }
import ./teaching { card, link_to, on_show }

with test_tabs

fn is_notched(tab: BrowserTab, year: Int, age: Int) -> Bool {
  color = looking.cell_color(tab, year, age)
  color.b > color.r
}

// Whether a year's bar of births reaches this share of the tallest.
fn births_reach(tab: BrowserTab, year: Int, share: F64) -> Bool {
  y = tab.bounding_box(looking.chart).height * (1.0 - 0.27 * share)
  color = tab.color_at(looking.chart, cell_point(tab, year, 0).0, y)
  color.r > color.b
}

test "a winter leaves a diagonal streak, and a dip in births that echoes" {
  tab = open_exhibit()
  tab.click("Winter 1")
  wait(1s)

  // The next generation is one calf short, until that calf would have died anyway.
  for age in 0..=8 {
    expect is_notched(tab, 1 + age, age) and is_notched(tab, 2 + age, age) == (age <= 2)
  }

  expect births_reach(tab, 1, 0.1) and not births_reach(tab, 1, 0.3)
  expect births_reach(tab, 2, 0.92)
  expect births_reach(tab, 4, 0.7) and not births_reach(tab, 4, 0.92)
}

test "a click on the chart goes to that year" {
  tab = open_exhibit()
  (x, y) = cell_point(tab, 27, 8)
  tab.point_at(looking.chart, x, y)
  tab.pointer_down()
  tab.pointer_up()
  expect tab.is_visible("Year 27")
}

test "a tap on the top row follows its notch, and the switch above still takes its own" {
  set_time_limit(120s)
  (width, height) = each((1280, 800), (1024, 768))
  is_lesson = each(false, true)
  tab = open_touch_screen(address: if is_lesson { link_to(the_echo) } else { "/" })
  tab.resize(width, height)
  if not is_lesson { tab.tap("Winter 1") }
  tap_at(tab, looking.chart, cell_point(tab, 16, 15))
  expect on_show(tab) == "Year 16 = 288 [1]" and tab.texts(card) == ["3 missing at age 15"]
  expect not tab.is_visible("changed")
  tab.tap("Winter 16")
  expect on_show(tab).ends_with("[1 16]") and tab.is_visible("changed") == is_lesson
}
