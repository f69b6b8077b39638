import test_tabs { css }
import ./looking { card, cell_point, chart, notch_button, point_at_row }
import ./opening { open_at, open_exhibit }

with test_tabs

test "the keys send a winter, move through the years and let a notch go" {
  tab = open_exhibit()
  for key in ["left", "w", "p", "right", "right", "left"] { tab.press(key) }
  expect tab.is_visible("Year 2") and tab.is_visible("Play")
  tab.click(notch_button(1))
  expect tab.count(css(".trace")) == 1
  tab.press("escape")
  expect tab.count(css(".trace")) == 0
}

test "an arrow on the slider moves just one year" {
  tab = open_exhibit()
  tab.press_in("Year", "right")
  expect tab.is_visible("Year 1") and tab.value("Year") == "1"
}

test "the keys do nothing behind a dialog" {
  tab = open_exhibit()
  tab.click("How it works")
  expect tab.is_visible("Make the next winter harsh")
  tab.press("w")
  tab.press("escape")
  expect tab.is_visible("Year 0") and not tab.is_visible("Make the next winter harsh")
}

test "Escape brings back the list of notches, though the mouse was left on the pyramid" {
  tab = open_at(2, [1])
  point_at_row(tab, 2, 3)
  tab.press("escape")
  expect tab.is_visible(notch_button(1))
}

test "wherever the mouse was left, the keyboard alone can trace another notch" {
  tab = open_at(2, [1])
  for is_on_chart in [true, false] {
    for is_pressed in [true, false] {
      (x, y) = cell_point(tab, 2, 2)
      if is_on_chart { tab.point_at(chart, x, y) } else { point_at_row(tab, 2, 3) }
      if is_pressed { looking.press(tab) }
      expect tab.texts(card) == ["25 missing at age 2"]
      tab.press("escape")
      tab.press_in(notch_button(1), "enter")
      expect tab.texts(card) == ["30 missing at age 1"]
    }
  }
}
