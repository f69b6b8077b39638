// Helpers for page tests of lessons.
import json
import test_tabs { BrowserTab, css, open_blank_tab }
import ./lesson { Lesson }
import ./shelf { Shelf }

pub const lesson_name = css(".lesson h2")

// Opens a tab with nothing in motion.
pub fn new_tab(address: Str = "/", browser: Str = "tab") -> BrowserTab {
  tab = open_blank_tab(browser: browser)
  tab.set_frame_rate(4)
  tab.set_reduced_motion(true)
  tab.visit(address)
  tab
}

// Stores these as the only lessons, as another tab would.
pub fn stock(tab: BrowserTab, lessons: [Lesson], is_heard: Bool = true) {
  var shelf = Shelf()
  for lesson in lessons { shelf.keep(lesson, none) }
  tab.store(:unsent, "lessons", json.encode(shelf), is_heard: is_heard)
}

pub fn stored(tab: BrowserTab) -> List<Lesson> {
  json.decode<Shelf>(tab.stored(:unsent, "lessons") else return []).by_name()
}

pub fn open_lesson(tab: BrowserTab, name: Str) {
  tab.click("Lessons")
  tab.click("Open {name}")
}

pub fn open_with(lesson: Lesson) -> BrowserTab {
  tab = new_tab()
  stock(tab, [lesson])
  open_lesson(tab, lesson.name)
  tab
}

pub fn save_as(tab: BrowserTab, name: Str) {
  if not tab.is_visible("Your lessons") { tab.click("Lessons") }
  tab.type("Lesson name", name)
  tab.click("Save lesson")
}

pub fn listed(tab: BrowserTab) -> List<Text> {
  if not tab.is_visible("Your lessons") { tab.click("Lessons") }
  names = tab.texts(css(".lesson-list li b"))
  tab.click("Close")
  names
}

pub fn gather_preset(tab: BrowserTab, title: Str) {
  for button in ["Edit herd", title, "Gather this herd"] { tab.click(button) }
}

// The year, the number of bison and the harsh winters.
pub fn on_show(tab: BrowserTab) -> Text {
  (year, bison) = (tab.texts(css(".stage h2"))[0], tab.texts(css(".ledger div:last-child dd"))[0])
  "{year} {bison} [{tab.texts(css(".winters [aria-pressed=true]")).join(" ")}]"
}
