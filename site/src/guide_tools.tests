import test_tabs { css }
import ./looking { open_at }

with test_tabs

test "the table gives each year's sum, beside the mild herd" {
  tab = open_at(0, [1])
  tab.click("All years")
  expect tab.texts(css("tbody tr", showing: "Harsh")) == ["1 Harsh 317 9 103 223 317"]
  expect tab.texts(css("tbody tr", showing: "Mild"))[0] == "2 Mild 223 45 29 239 318"
  tab.click("Close")
  expect tab.count(css("tbody tr")) == 0
}
