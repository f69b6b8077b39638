import test_tabs { css }
import ./looking { open_at }

with test_tabs

test "the table gives each year's sum, beside the mild herd" {
  tab = open_at(0, [1])
  tab.click("All years")
  expect tab.texts(css("tbody tr", showing: "Harsh")) == ["1 Harsh 317 9 103 223 317"]
  expect tab.texts(css("tbody tr", showing: "Mild"))[0] == "2 Mild 223 45 29 239 318"
  tab.click("Close")
  expect tab.count(css("tbody tr")) == 0
}

test "the editor and How it works each explain the one in four" {
  tab = open_at(0, [])
  tab.click("How it works")
  expect tab.has_text(css(".about"), "with ease, and beyond that number just one in four is born.")
  tab.click("Close")
  tab.click("Edit herd")
  expect tab.texts(css(".births small"))
    == ["Of the calves that the birth rates call for beyond that number, one in four is born."]
}
