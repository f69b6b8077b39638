import test_tabs { css, role }
import ./lesson { Lesson, Stop }
import ./looking { on_show }
import ./opening { new_tab }
import ./samples { lesson_of, the_echo }
import ./teaching { lesson_name, link_to, listed, open_with, save_as, stock, stored, walk_stops }

with test_tabs

test "saving keeps what's on show under a trimmed name, and opens it at year 0" {
  tab = new_tab()
  for winter in [1, 6] { tab.click("Winter {winter}") }
  tab.type("Year", "12")
  for name in ["   ", "a".repeat(41)] {
    save_as(tab, name)
    expect tab.has_text(role(:alert), "Enter a name of 1 to 40 characters.")
  }

  expect tab.is_visible("No lessons are kept yet.")
  save_as(tab, " {"a".repeat(40)} ")
  expect stored(tab) == [lesson_of("a".repeat(40), [1, 6])]
  expect tab.texts(lesson_name) == ["a".repeat(40)] and on_show(tab) == "Year 0 = 317 [1 6]"
}

test "a link's lesson, a deleted one and a copy are each saved with their stops" {
  tab = new_tab(address: link_to(the_echo))
  for button in ["Lessons", "Save lesson", "Lessons"] { tab.click(button) }
  expect tab.texts(css(".summary small")) == ["317 bison, 1 harsh winter, 3 stops"]
  tab.reload()
  expect walk_stops(tab) == [
    ("The winter.", "37 missing at age 0"),
    ("Its echo.", "12 missing at age 0"),
    ("The notch climbs.", "13 missing at age 9"),
  ]

  for button in ["Lessons", "Delete The echo", "Save lesson"] { tab.click(button) }
  expect stored(tab) == [the_echo]

  save_as(tab, "Copy")
  expect stored(tab) == [Lesson { ..the_echo, name: "Copy" }, the_echo]
  for button in ["Next stop", "Edit stop", "Remove stop"] { tab.click(button) }
  expect stored(tab)[0].stops.size == 2 and stored(tab)[1] == the_echo
}

test "a changed link's stops come along, but a changed kept lesson's stay with it" {
  tab = new_tab(address: link_to(the_echo))
  for winter in [1, 2] { tab.click("Winter {winter}") }
  save_as(tab, "Later")
  expect tab.is_visible("Year 1's notch is gone, so that stop now follows none.")
  expect walk_stops(tab) == [
    ("The winter.", ""),
    ("Its echo.", "6 missing at age 0"),
    ("The notch climbs.", "13 missing at age 9"),
  ]

  tab.click("Dismiss")
  tab.click("Winter 6")
  save_as(tab, "Fresh")
  expect stored(tab).map(lesson => (lesson.name, lesson.stops.size)) == [("Fresh", 0), ("Later", 3)]
}

test "a new name goes by the newest list, of which this tab may not have heard" {
  tab = open_with(the_echo)
  reworded = the_echo.with_stop(1, Stop { year: 1, caption: "Reworded." }) else panic("it fits")
  stock(tab, [reworded], is_heard: false)
  save_as(tab, "Copy")
  expect stored(tab) == [Lesson { ..reworded, name: "Copy" }, reworded]

  // The changed lesson has been deleted, so this tab has the last copy of its captions.
  tab.click("Winter 20")
  stock(tab, [], is_heard: false)
  save_as(tab, "Last")
  expect stored(tab).map(lesson => lesson.stops) == [reworded.stops]
}

test "a taken name keeps its own stops, and not the open lesson's" {
  tab = new_tab(address: link_to(the_echo))
  mine = Lesson { ..lesson_of("Mine", [1]), stops: [Stop { year: 2, caption: "Mine." }] }
  stock(tab, [mine])
  save_as(tab, "Mine")
  tab.click("Replace it")
  expect stored(tab) == [mine]
}

test "a lesson that's deleted while the guide is asked about replacing it still gives its stops" {
  (tab, other) = (new_tab(), new_tab())
  stock(tab, [the_echo])
  tab.click("Winter 1")
  save_as(tab, "The echo")
  for button in ["Lessons", "Delete The echo"] { other.click(button) }
  expect stored(tab) == []
  tab.click("Replace it")
  expect stored(tab) == [the_echo]
  expect walk_stops(tab).map(stop => stop.1)
    == ["37 missing at age 0", "12 missing at age 0", "13 missing at age 9"]
}

test "with twenty kept, a new name is refused, and replacing one still works" {
  tab = new_tab()
  stock(tab, List.filled_by(20, i => lesson_of("Lesson {i + 1}", [1])))
  before = stored(tab)
  save_as(tab, "Another")
  expect tab.has_text(role(:alert), "This browser keeps up to 20 lessons.")
  expect stored(tab) == before and tab.count(lesson_name) == 0
  save_as(tab, "Lesson 1")
  tab.click("Replace it")
  expect stored(tab)[0] == lesson_of("Lesson 1", []) and stored(tab)[1..] == before[1..]
}

test "two tabs each save a lesson, and each lists both, with only its own open" {
  (one, other) = (new_tab(), new_tab())
  for tab in [one, other] { tab.click("Lessons") }
  save_as(other, "Birch")
  save_as(one, "Aspen")
  expect listed(one) == ["Aspen", "Birch"] and listed(other) == ["Aspen", "Birch"]
  expect one.texts(lesson_name) == ["Aspen"] and other.texts(lesson_name) == ["Birch"]
}

test "a tab that hasn't heard of another's lessons erases none of them unasked" {
  tab = new_tab()
  stock(tab, [lesson_of("Birch", [2])], is_heard: false)
  save_as(tab, "Aspen")
  expect stored(tab) == [lesson_of("Aspen", []), lesson_of("Birch", [2])]

  stock(tab, [lesson_of("Cedar", [3])], is_heard: false)
  save_as(tab, "CEDAR")
  expect tab.is_visible("Replace “Cedar”?")

  // The other tab saves again before the answer, so the yes was to something else.
  stock(tab, [lesson_of("cedar", [4])], is_heard: false)
  tab.click("Replace it")
  expect tab.is_visible("Replace “cedar”?")
  tab.click("Leave it")
  expect stored(tab) == [lesson_of("cedar", [4])]
}

test "damaged lessons are said to be so" {
  tab = new_tab()
  tab.store(:unsent, "lessons", `{"lessons":{"aspen":`)
  tab.click("Lessons")
  expect tab.is_visible("The lessons that were kept here are damaged, and can't be read.")
}

test "if the browser won't store a lesson, the list says so until a later save has stored it" {
  tab = new_tab()
  tab.set_storage_full(true)
  save_as(tab, "Aspen")
  tab.click("Lessons")
  expect tab.has_text(css(".alert"), "couldn't be stored.") and stored(tab) == []
  tab.set_storage_full(false)
  save_as(tab, "Birch")
  tab.click("Lessons")
  expect tab.count(css(".alert")) == 0 and stored(tab).size == 2
}
