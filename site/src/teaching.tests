// Helpers for page tests of lessons.
import json
import test_tabs { BrowserTab, css }
import ./lesson { Lesson, Stop }
import ./link { fragment_for }
import ./looking { card, notch_button, on_show }
import ./opening { new_tab }
import ./shelf { Shelf }

pub const lesson_name = css(".lesson h2")
pub const stop_words = css(".stops .words")

pub fn link_to(lesson: Lesson) -> Text { "/#{fragment_for(lesson)}" }

// Stores these as the only lessons, as another tab would.
pub fn stock(tab: BrowserTab, lessons: [Lesson], is_heard: Bool = true) {
  var shelf = Shelf()
  for lesson in lessons { shelf.put(lesson, none) }
  tab.store(:unsent, "lessons", json.encode(shelf), is_heard: is_heard)
}

pub fn stored(tab: BrowserTab) -> List<Lesson> {
  json.decode<Shelf>(tab.stored(:unsent, "lessons") else return []).by_name()
}

pub fn open_lesson(tab: BrowserTab, name: Str) {
  tab.click("Lessons")
  tab.click("Open {name}")
}

pub fn open_with(lesson: Lesson) -> BrowserTab {
  tab = new_tab()
  stock(tab, [lesson])
  open_lesson(tab, lesson.name)
  tab
}

pub fn save_as(tab: BrowserTab, name: Str) {
  if not tab.is_visible("Your lessons") { tab.click("Lessons") }
  tab.type("Lesson name", name)
  tab.click("Save lesson")
}

pub fn listed(tab: BrowserTab) -> List<Text> {
  if not tab.is_visible("Your lessons") { tab.click("Lessons") }
  names = tab.texts(css(".lesson-list li b"))
  tab.click("Close")
  names
}

pub fn gather_preset(tab: BrowserTab, title: Str) {
  for button in ["Edit herd", title, "Gather this herd"] { tab.click(button) }
}

// Changes one box in the editor, and gathers the herd.
pub fn gather_with(tab: BrowserTab, box: Str, entry: Str) {
  tab.click("Edit herd")
  tab.type(box, entry)
  tab.click("Gather this herd")
}

// Each stop's caption and the heading of its card, from year 0 on.
pub fn walk_stops(tab: BrowserTab) -> List<(Text, Text)> {
  var seen = List<(Text, Text)>()
  while tab.is_enabled("Next stop") {
    tab.click("Next stop")
    seen.push((tab.texts(css(".stop-caption"))[0], tab.texts(card).join("")))
  }

  seen
}

// Walks through the stops of `samples.two_winters`, from year 0.
pub fn expect_two_winters(tab: BrowserTab) {
  expect on_show(tab) == "Year 0 = 317 [1 6]" and tab.is_disabled("Previous stop")
  tab.click("Next stop")
  expect on_show(tab) == "Year 1 = 223 [1 6]" and tab.count(card) == 0
  expect tab.texts(stop_words) == ["Stop 1 of 3 The first winter."]
  tab.click("Next stop")
  expect on_show(tab) == "Year 4 = 241 [1 6]" and tab.texts(card) == ["12 missing at age 0"]
  expect tab.texts(stop_words) == ["Stop 2 of 3 Its echo."]
  expect tab.texts(css(".blame :is(h3, b)")) == ["Winter 1", "12 more"]
  tab.click("Next stop")
  expect on_show(tab) == "Year 12 = 170 [1 6]" and tab.texts(card) == ["19 missing at age 6"]
  expect tab.texts(stop_words) == ["Stop 3 of 3 Both winters meet."]
  expect tab.texts(css(".blame :is(h3, b)")) == ["Winter 6", "16 more", "Winter 1", "1 more"]
  expect tab.is_disabled("Next stop")
}

pub fn add_stop(tab: BrowserTab, stop: Stop) {
  tab.type("Year", "{stop.year}")
  if tab.is_visible("Stop following") { tab.click("Stop following") }
  if stop.age is some(age) { tab.click(notch_button(age)) }
  tab.click("Add a stop")
  tab.type("Caption", stop.caption)
  tab.click("Save stop")
}
