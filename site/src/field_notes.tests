import test_tabs { css }
import ./history { Plan }
import ./looking { open_at, open_exhibit, open_still }
import ./samples { herd_of, simple_rates }

with test_tabs

const title = css(".field-notes h2")

test "the notes tell one winter's story, from before it comes until it's forgotten" {
  tab = open_exhibit()
  expect tab.texts(title) == ["Every figure is one bison"]
  tab.click("Winter 1")
  expect tab.texts(title) == ["Winter 1 will be harsh"]
  for (year, expected) in [
    (1, "The snow was deep"),
    (2, "The notch climbs"),
    (4, "An echo in the births"),
    (40, "No notch is left"),
  ] {
    tab.type("Year", "{year}")
    expect tab.texts(title) == [expected]
  }
}

test "every notch is listed, and can be traced from the keyboard" {
  tab = open_at(4, [1])
  expect tab.has_text(css(".field-notes"), "the herd is 10 calves short")
  expect tab.texts(css(".shortfall"))
    == ["With only mild winters there would be 315 bison. The pale figures are the 75 missing."]
  expect tab.texts(css(".notches button"))[..4]
    == ["Age 0 −10", "Age 1 −4", "Age 3 −22", "Age 4 −22"]
  expect tab.count(css(".notches button")) == 11
  tab.press_in("Trace age 3", "enter")
  expect tab.texts(css(".trace h2")) == ["22 missing at age 3"]
  tab.click("Stop following")
  expect tab.texts(title) == ["An echo in the births"]
}

test "a herd that a winter wiped out can still be traced" {
  tab = open_still(Plan { herd: herd_of([(0, 2, 1)]), rates: simple_rates }, 1, [1])
  expect tab.texts(title) == ["The prairie is empty"]
  expect tab.texts(css(".ledger dd")) == ["3", "+ 0", "− 3", "= 0"]
  tab.click("Trace age 1")
  expect tab.texts(css(".blame b")) == ["3 more"]
}
