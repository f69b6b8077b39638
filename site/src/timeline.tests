import test_tabs { css, wait }
import ./looking { DrawnRow, drawn_row }
import ./opening { open_at, open_exhibit }

with test_tabs

const year_shown = css(".stage h2")

test "a year passes, and the sum and the pyramid agree" {
  tab = open_exhibit()
  expect tab.texts(css(".ledger dd")) == ["170", "+ 147", "= 317"]
  expect tab.is_disabled("Previous year")
  tab.click("Next year")
  wait(2s)
  expect tab.texts(year_shown) == ["Year 1"]
  expect tab.texts(css(".ledger dd")) == ["317", "+ 46", "− 46", "= 317"]
  expect drawn_row(tab, 6) == DrawnRow { cows: 12, bulls: 9 }
  tab.click("Previous year")
  wait(1s)
  expect drawn_row(tab, 5) == DrawnRow { cows: 13, bulls: 11 }
}

test "a harsh winter's switch keeps its number in sight, under a snowflake" {
  tab = open_at(6, [1, 6, 38])
  for (width, height) in [(1280, 800), (1000, 800), (390, 844)] {
    tab.resize(width, height)
    expect tab.texts(css(".winters [aria-pressed=true]")) == ["1", "6", "38"]
    switch = tab.bounding_box("Winter 6")
    flake = tab.bounding_box(css(`[aria-label="Winter 6"] svg`))
    expect switch.y <= flake.y and flake.y + flake.height + 10.0 <= switch.y + switch.height
  }
}

test "the years play until they're paused or the slider is moved" {
  tab = open_exhibit()
  tab.click("Play")
  wait(5500ms)
  tab.click("Pause")
  wait(5s)
  expect tab.texts(year_shown) == ["Year 3"]
  tab.click("Play")
  tab.type("Year", "20")
  wait(5s)
  expect tab.texts(year_shown) == ["Year 20"]
}

test "playing stops at the last year, and can then begin again" {
  tab = open_exhibit()
  tab.type("Year", "39")
  tab.click("Play")
  wait(6s)
  expect tab.texts(year_shown) == ["Year 40"] and tab.is_disabled("Next year")
  tab.click("Replay")
  expect tab.texts(year_shown) == ["Year 0"]
  wait(1s)
  expect tab.texts(year_shown) == ["Year 1"]
}
