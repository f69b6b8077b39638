import test_tabs { css, role, wait }
import ./lesson { Lesson, Stop }
import ./looking { notch_button, pyramid }
import ./opening { new_tab }
import ./samples { lesson_of, two_winters }
import ./teaching {
  add_stop, expect_two_winters, open_lesson, open_with, save_as, stock, stop_words, stored,
}

with test_tabs

test "stops are added from what's on show, and are there at once in a new tab" {
  set_time_limit(120s)  // It writes three stops, and walks them in a second tab.
  tab = open_with(lesson_of("Two winters", [1, 6]))
  for stop in two_winters.stops { add_stop(tab, stop) }
  expect stored(tab) == [two_winters]
  other = new_tab()
  other.click("Lessons")
  expect other.texts(css("li small")) == ["317 bison, 2 harsh winters, 3 stops"]
  other.click("Open Two winters")
  expect_two_winters(other)
}

test "rewording a stop keeps its notch, and removing one numbers the rest again" {
  tab = open_with(two_winters)
  tab.type("Year", "4")
  tab.click(notch_button(3))
  tab.click("Edit stop")
  expect tab.value("Caption") == "Its echo."
  for caption in ["  ", "é".repeat(201)] {
    tab.type("Caption", caption)
    tab.click("Save stop")
    expect tab.has_text(role(:alert), "Enter a caption of 1 to 200 characters.")
  }

  expect stored(tab) == [two_winters]
  tab.press_in("Caption", "backspace")
  tab.click("Save stop")
  expect stored(tab)[0].stop_in(4) == Stop { year: 4, age: 0, caption: "é".repeat(200) }

  tab.click("Edit stop")
  tab.click("Remove stop")
  tab.click("Next stop")
  expect tab.texts(stop_words) == ["Stop 2 of 2 Both winters meet."]
  expect stored(tab)[0].stops == two_winters.stops[..2]
}

test "a ninth stop is refused, and so is any in a changed lesson" {
  full = Lesson { ..two_winters, stops: List.filled_by(8, i => Stop { year: i + 1, caption: "a" }) }
  tab = open_with(full)
  tab.click("Add a stop")
  expect tab.is_visible("A lesson has up to 8 stops. Remove one to make room.")
  expect not tab.is_visible("Save stop") and stored(tab) == [full]
  tab.click("Winter 2")
  expect tab.is_disabled("Add a stop")
}

test "the years wait while a caption is written" {
  tab = open_with(lesson_of("Aspen", []))
  tab.click("Play")
  tab.click("Add a stop")
  year = tab.texts(css(".stage h2"))
  wait(5s)
  expect tab.texts(css(".stage h2")) == year
}

test "a harsh winter that's under way hurries to its summer when a stop is added" {
  tab = new_tab(is_moving: true)
  tab.click("Winter 1")
  save_as(tab, "Aspen")
  tab.click("Send a harsh winter")
  wait(1s)
  expect tab.color_at(pyramid, 5.0, 5.0).g < 170  // The sky is full of snow.
  for button in ["Add a stop", "Cancel"] { tab.click(button) }
  wait(500ms)
  expect tab.color_at(pyramid, 5.0, 5.0).g > 200
}

test "two tabs that write captions at once keep each other's stops" {
  set_time_limit(120s)  // It writes captions in two tabs.
  (one, other) = (open_with(lesson_of("Aspen", [1])), new_tab())
  open_lesson(other, "Aspen")
  for (mine, theirs) in [(2, 3), (5, 5)] {
    one.type("Year", "{mine}")
    one.click("Add a stop")
    one.type("Caption", "Mine.")
    add_stop(other, Stop { year: theirs, caption: "Theirs." })
    one.click("Save stop")
  }

  expect one.has_text(role(:alert), "Another tab has just changed this lesson")
  expect one.value("Caption") == "Mine."
  expect stored(one)[0].stops.map(stop => "{stop.year} {stop.caption}")
    == ["3 Theirs.", "2 Mine.", "5 Theirs."]
}

test "a caption isn't saved into a lesson that another tab has saved over or deleted" {
  tab = open_with(lesson_of("Aspen", [1]))
  tab.click("Add a stop")
  tab.type("Caption", "Winter 1 is coming.")
  for elsewhere in [List.filled(1, lesson_of("Aspen", [2])), []] {
    stock(tab, elsewhere, is_heard: false)
    tab.click("Save stop")
    expect stored(tab) == elsewhere and tab.has_text(role(:alert), "Another tab")
  }
}

test "a stop's form names its notch and counts the trimmed caption, and Cancel keeps none of it" {
  tab = new_tab()
  tab.click("Winter 1")
  save_as(tab, "A")
  tab.type("Year", "4")
  tab.click(notch_button(3))
  tab.click("Add a stop")
  expect tab.is_visible("It follows the notch at age 3.")
  tab.type("Caption", "  Mothers  ")
  expect tab.is_visible("7 of 200 characters")
  tab.click("Cancel")
  expect tab.texts(stop_words) == ["This lesson has no stops yet."]

  tab.click("Add a stop")
  expect tab.value("Caption") == ""
  tab.type("Caption", "Mothers")
  tab.click("Save stop")
  tab.type("Year", "0")
  expect tab.texts(stop_words) == ["This lesson stops in year 4."]
  tab.click("Lessons")
  expect tab.texts(css(".summary small")) == ["317 bison, 1 harsh winter, 1 stop"]
}
