import test_tabs { css }
import ./history { Plan }
import ./looking { open_at, open_exhibit, open_still }
import ./samples { herd_of, simple_rates, teeming_plan }

with test_tabs

const title = css(".field-notes h2")

test "the notes tell one winter's story, from before it comes until its echo has died away" {
  tab = open_exhibit()
  expect tab.texts(title) == ["Every figure is one bison"]
  tab.click("Winter 1")
  expect tab.texts(title) == ["Winter 1 will be harsh"]
  for (year, expected) in [
    (1, "The snow was deep"),
    (2, "An echo in the births"),
    (4, "An echo in the births"),
    (40, "The notch climbs"),
  ] {
    tab.type("Year", "{year}")
    expect tab.texts(title) == [expected]
  }
}

test "the notes say when a winter is forgotten" {
  expect open_still(teeming_plan, 40, [1]).texts(title) == ["No notch is left"]
}

test "every notch is listed, and can be traced from the keyboard" {
  tab = open_at(4, [1])
  expect tab.has_text(css(".field-notes"), "the herd is 12 calves short")
  expect tab.texts(css(".shortfall"))
    == ["With only mild winters there would be 321 bison. The pale figures are the 80 missing."]
  expect tab.texts(css(".notches button"))[..5]
    == ["Age 0 −12", "Age 1 −4", "Age 2 −1", "Age 3 −24", "Age 4 −22"]
  expect tab.count(css(".notches button")) == 12
  tab.press_in("Trace age 3", "enter")
  expect tab.texts(css(".trace h2")) == ["24 missing at age 3"]
  tab.click("Stop following")
  expect tab.texts(title) == ["An echo in the births"]
}

test "a herd that a winter wiped out can still be traced" {
  tab = open_still(Plan { herd: herd_of([(0, 2, 1)]), rates: simple_rates }, 1, [1])
  expect tab.texts(title) == ["The prairie is empty"]
  expect tab.texts(css(".ledger dd")) == ["3", "+ 0", "− 3", "= 0"]
  tab.click("Trace age 1")
  expect tab.texts(css(".blame b")) == ["3 more"]
}
