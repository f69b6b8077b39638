import test_tabs { css }
import ./opening { open_at }

with test_tabs

test "the table gives each year's sum, beside the mild herd" {
  tab = open_at(0, [1])
  tab.click("All years")
  expect tab.texts(css("tbody tr", showing: "Harsh")) == ["1 Harsh 317 9 103 223 317 46"]
  expect tab.texts(css("tbody tr", showing: "Mild"))[0] == "2 Mild 223 45 29 239 318 46"
  tab.click("Close")
  expect tab.count(css("tbody tr")) == 0
}

test "the echo's calves are written beside the mild herd's, by the chart and in the table" {
  tab = open_at(0, [1])
  expect tab.texts(css(".calves-born")) == ["Calves born from year 1 on"]
  tab.type("Year", "7")
  expect tab.texts(css(".calves-born")) == ["Calves born: 36 Mild herd: 46"]
  tab.click("All years")
  expect tab.texts(css("thead th:is(:nth-child(4), :last-child)")) == ["+ Born", "Born if all mild"]
  expect tab.texts(css("tbody tr", showing: "Mild"))[5] == "7 Mild 243 36 36 243 325 46"
}

test "the editor and How it works each explain the one in four" {
  tab = open_at(0, [])
  tab.click("How it works")
  expect tab.has_text(css(".about"), "with ease, and beyond that number just one in four is born.")
  tab.click("Close")
  tab.click("Edit herd")
  expect tab.texts(css(".births small"))
    == ["Of the calves that the birth rates call for beyond that number, one in four is born."]
}

test "How it works explains lessons, their stops and their links" {
  tab = open_at(0, [])
  tab.click("How it works")
  for words in ["keeps up to 20.", "up to 8 stops.", "until you press Keep this lesson."] {
    expect tab.has_text(css(".about"), words)
  }
}

test "How it works says what the winter on a notch's button means" {
  tab = open_at(0, [])
  tab.click("How it works")
  for words in [
    "button names the winter that cost that generation the most",
    "“no single winter”",
  ] {
    expect tab.has_text(css(".about"), words)
  }
}
