import test_tabs { css, wait }
import ./looking { open_exhibit, point_at_row }

with test_tabs

const heading = css(".trace h2")

test "the calves that a winter has just killed can be traced before their row climbs" {
  set_time_limit(120s)
  tab = open_exhibit()
  tab.click("Send a harsh winter")
  wait(1750ms)
  point_at_row(tab, 0, 12)
  expect tab.texts(heading) == ["28 missing at age 1"]
  expect tab.has_text(css(".blame"), "It struck when they were calves.")
}
