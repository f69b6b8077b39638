import json
import test_tabs { css, wait }
import ./history { Plan }
import ./opening { open_at, open_exhibit }
import ./samples { largest_herd, simple_rates }
import ./looking { card, ledge_point, notch_button, pyramid }

with test_tabs

test "README.md's example sends a winter, finds its echo and traces it back" {
  tab = open_exhibit()
  for button in ["Send a harsh winter", "Pause"] { tab.click(button) }
  expect tab.texts(css(".ledger dd")) == ["317", "+ 9", "− 103", "= 223"]
  expect tab.texts(notch_button(0)) == ["Age 0 −37 winter 1"]

  tab.type("Year", "4")
  expect tab.texts(css(".calves-born")) == ["Calves born: 34 Mild herd: 46"]
  expect tab.is_visible("An echo in the births")

  expect tab.texts(notch_button(0)) == ["Age 0 −12 winter 1"]
  tab.click(notch_button(0))
  expect tab.texts(card) == ["12 missing at age 0"]
  expect tab.texts(css(".blame p")) == [
    "This is its echo. It left 34 fewer cows to give birth in year 4. Without it, there would be 12 more here.",
  ]
}

test "on a phone the page fits, and a tap traces a notch until it's tapped again" {
  tab = open_at(1, [1])
  tab.resize(360, 740)
  expect not tab.overflows_horizontally(css("html"))
  box = tab.bounding_box(pyramid)
  (x, y) = ledge_point(box.width, box.height, 0, 10)
  tab.finger_down(pyramid, x, y - 8.0)
  tab.finger_up()
  expect tab.texts(card) == ["37 missing at age 0"]
  tab.finger_down(pyramid, x, y - 8.0)
  tab.finger_up()
  expect tab.count(card) == 0

  // A touch that turns into a scroll chooses nothing.
  tab.finger_down(pyramid, x, y - 8.0)
  tab.cancel_touch()
  expect tab.count(card) == 0
  tab.click("Edit herd")
  expect not tab.overflows_horizontally(css("dialog"))
}

test "a saved herd that's damaged gives way to the settled one" {
  tab = open_exhibit()
  tab.store(:local, "plan", `{"herd":{"groups":[{"cows":-4}]}}`)
  tab.reload()
  expect tab.texts(css(".ledger dd")) == ["170", "+ 147", "= 317"]
}

test "random use never breaks the page" {
  set_time_limit(120s)  // It takes forty steps on a page in motion.
  open_at(9, [2, 3, 8]).run_random_steps(40)
}

test "the largest herd that can be entered plays through a harsh winter" {
  tab = open_exhibit()
  tab.store(:local, "plan", json.encode(Plan { herd: largest_herd, rates: simple_rates }))
  tab.click("Send a harsh winter")
  expect tab.texts(css(".ledger dd")) == ["1920", "+ 0", "− 240", "= 1680"]
  wait(6s)
  expect tab.texts(css(".ledger dd")) == ["1680", "+ 120", "− 120", "= 1680"]
}
