import test_tabs { css, open_tab, wait }
import ./looking { DrawnRow, card, drawn_row, notch_button, on_show, pyramid }
import ./opening { open_exhibit }

with test_tabs

const harsh_winters = css(".winters [aria-pressed=true]")

test "a harsh winter brings snow, and leaves a notch that climbs the pyramid" {
  tab = open_exhibit()
  expect tab.color_at(pyramid, 5.0, 5.0).g > 200
  tab.click("Send a harsh winter")
  wait(1s)
  expect tab.color_at(pyramid, 5.0, 5.0).g < 170
  tab.click("Pause")
  wait(4s)
  expect tab.texts(css(".stage hgroup")) == ["Year 1 After a harsh winter"]

  // A fifth of the usual 46 calves are born.
  expect drawn_row(tab, 0) == DrawnRow { cows: 5, bulls: 4, missing: 37 }
  tab.click("Next year")
  wait(2s)
  expect drawn_row(tab, 0) == DrawnRow { cows: 22, bulls: 23, missing: 1 }
  expect drawn_row(tab, 1) == DrawnRow { cows: 4, bulls: 3, missing: 30 }
}

test "a harsh winter calls a grazing herd back, and gathering keeps the winter but not the card" {
  tab = open_exhibit()
  tab.click("Let them graze")
  wait(5s)
  expect drawn_row(tab, 5) == DrawnRow { cows: 0, bulls: 0 }
  tab.click("Send a harsh winter")
  expect on_show(tab) == "Year 1 = 223 [1]" and tab.is_visible("Let them graze")

  tab.click("Pause")
  tab.type("Year", "4")
  tab.click(notch_button(3))
  expect tab.count(card) == 1
  for button in ["Edit herd", "Gather this herd"] { tab.click(button) }
  expect on_show(tab) == "Year 0 = 317 [1]"
  tab.type("Year", "4")
  expect tab.count(css(".notches button")) == 12 and tab.count(card) == 0
}

test "a winter's switch makes it harsh, and then mild again" {
  tab = open_exhibit()
  tab.type("Year", "1")
  tab.click("Winter 1")
  wait(1s)
  expect drawn_row(tab, 0).missing == 37
  tab.click("Winter 1")
  wait(1s)
  expect drawn_row(tab, 0).missing == 0
}

test "sending twice sends two winters in a row, and none can follow the last year" {
  tab = open_exhibit()
  tab.type("Year", "38")
  tab.click("Send a harsh winter")
  tab.click("Send a harsh winter")
  expect tab.count(harsh_winters) == 2 and tab.attribute("Winter 40", "aria-pressed") == "true"
  expect tab.is_disabled("Send a harsh winter")
}

test "starting over can be undone, without losing a winter that was added since" {
  tab = open_exhibit()
  tab.click("Send a harsh winter")
  tab.click("Start over")
  expect tab.count(harsh_winters) == 0 and tab.is_visible("Year 0")
  tab.click("Winter 9")
  tab.click("Undo")
  expect tab.count(harsh_winters) == 2 and tab.is_visible("Year 1")
}

test "going back to year 0 a second time doesn't take Undo away" {
  tab = open_exhibit()
  tab.click("Winter 3")
  tab.click("Start over")
  tab.click("Next year")
  tab.click("Start over")
  tab.click("Undo")
  expect tab.attribute("Winter 3", "aria-pressed") == "true"
}

test "every winter that's cleared can be brought back, whatever comes between two fresh starts" {
  tab = open_exhibit()
  tab.click("Winter 3")
  for (between, winters) in [("Play", 1), ("Winter 9", 2), ("Send a harsh winter", 3)] {
    tab.click("Start over")
    tab.click(between)
    wait(500ms)
    tab.click("Start over")
    while tab.count("Undo") > 0 {
      tab.press("f8")
      tab.press("enter")
    }

    expect tab.count(harsh_winters) == winters
  }
}

test "a visitor's winters outlast a reload, but a new tab starts with none" {
  tab = open_exhibit()
  for winter in [3, 9, 12, 9] { tab.click("Winter {winter}") }
  tab.reload()
  expect tab.count(harsh_winters) == 2 and tab.attribute("Winter 12", "aria-pressed") == "true"
  expect open_tab("/").count(harsh_winters) == 0
  tab.click("Start over")
  tab.reload()
  expect tab.count(harsh_winters) == 0
}

test "winters that can't be saved are shown all the same" {
  tab = open_exhibit()
  tab.set_storage_full(true)
  for winter in [3, 9] { tab.click("Winter {winter}") }
  expect tab.count(harsh_winters) == 2
}
