import test_tabs { css, wait }
import ./looking { DrawnRow, drawn_row, open_exhibit }

with test_tabs

const year_shown = css(".stage h2")

test "a year passes, and the sum and the pyramid agree" {
  tab = open_exhibit()
  expect tab.texts(css(".ledger dd")) == ["170", "+ 147", "= 317"]
  expect tab.is_disabled("Previous year")
  tab.click("Next year")
  wait(2s)
  expect tab.texts(year_shown) == ["Year 1"]
  expect tab.texts(css(".ledger dd")) == ["317", "+ 46", "− 46", "= 317"]
  expect drawn_row(tab, 6) == DrawnRow { cows: 12, bulls: 9 }
  tab.click("Previous year")
  wait(1s)
  expect drawn_row(tab, 5) == DrawnRow { cows: 13, bulls: 11 }
}

test "the years play until they're paused or the slider is moved" {
  tab = open_exhibit()
  tab.click("Play")
  wait(5500ms)
  tab.click("Pause")
  wait(5s)
  expect tab.texts(year_shown) == ["Year 3"]
  tab.click("Play")
  tab.type("Year", "20")
  wait(5s)
  expect tab.texts(year_shown) == ["Year 20"]
}

test "playing stops at the last year, and can then begin again" {
  tab = open_exhibit()
  tab.type("Year", "39")
  tab.click("Play")
  wait(6s)
  expect tab.texts(year_shown) == ["Year 40"] and tab.is_disabled("Next year")
  tab.click("Replay")
  expect tab.texts(year_shown) == ["Year 0"]
  wait(1s)
  expect tab.texts(year_shown) == ["Year 1"]
}
