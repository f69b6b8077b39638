import test_tabs { css, wait }
import ./looking { card }
import ./opening { new_tab }
import ./samples { lesson_of, two_winters }
import ./teaching { lesson_name, listed, open_with, save_as, stock, stored }

with test_tabs

test "deleting can be undone for ten seconds, even once the list is closed" {
  tab = new_tab()
  both = [lesson_of("Birch", [2]), two_winters]
  stock(tab, both)
  tab.click("Lessons")
  tab.click("Delete Two winters")
  expect listed(tab) == ["Birch"] and stored(tab) == both[..1]
  wait(9s)
  tab.click("Undo")
  expect stored(tab) == both

  tab.click("Lessons")
  tab.click("Delete Birch")
  wait(11s)
  expect tab.count("Undo") == 0 and stored(tab) == both[1..]
}

test "Undo asks before it replaces a lesson that another tab has given the same name" {
  tab = new_tab()
  stock(tab, [lesson_of("Aspen", [1])])
  tab.click("Lessons")
  tab.click("Delete Aspen")
  stock(tab, [lesson_of("ASPEN", [2])], is_heard: false)
  tab.click("Undo")
  tab.click("Leave it")
  expect stored(tab) == [lesson_of("ASPEN", [2])]
}

test "undoing a deletion makes no 21st lesson, and is offered again" {
  tab = new_tab()
  stock(tab, [lesson_of("Aspen", [1])])
  tab.click("Lessons")
  tab.click("Delete Aspen")
  twenty = List.filled_by(20, i => lesson_of("Lesson {i + 1}", []))
  stock(tab, twenty)
  tab.click("Undo")
  expect tab.screen().contains("“Aspen” can't come back yet.") and stored(tab).size == 20
  stock(tab, twenty[1..])
  tab.click("Undo")
  expect stored(tab).size == 20 and stored(tab)[0] == lesson_of("Aspen", [1])
}

test "a lesson that's deleted stays open as it last was, and can be kept again" {
  (one, other) = (open_with(lesson_of("Aspen", [1])), new_tab())
  other.click("Winter 2")
  save_as(other, "Aspen")
  other.click("Replace it")
  expect not one.is_visible("Keep this lesson")
  other.click("Lessons")
  other.click("Delete Aspen")
  one.reload()
  expect one.texts(lesson_name) == ["Aspen"] and stored(one) == []
  one.click("Keep this lesson")
  expect stored(one) == [lesson_of("Aspen", [2])] and not one.is_visible("Keep this lesson")
}

test "another tab's new lesson of the same name doesn't take a deleted one's last captions" {
  set_time_limit(120s)  // It has two tabs open, and reloads one.
  (one, other) = (open_with(two_winters), new_tab())
  for button in ["Lessons", "Delete Two winters"] { other.click(button) }
  save_as(other, "Two winters")
  one.reload()
  expect stored(one) == [lesson_of("Two winters", [])] and one.is_visible("Keep this lesson")
  save_as(one, "Rescued")
  expect stored(one)[0].stops == two_winters.stops
}

test "an open lesson whose deletion is undone follows the kept one again" {
  tab = open_with(two_winters)
  for button in ["Lessons", "Delete Two winters", "Close"] { tab.click(button) }
  expect tab.is_visible("Keep this lesson")
  tab.click("Undo")
  expect not tab.is_visible("Keep this lesson")
  stock(tab, [lesson_of("Two winters", [1, 6])])
  expect tab.is_visible("This lesson has no stops yet.")
}

test "saving over a lesson asks, keeps its stops, and says which has lost its notch" {
  tab = open_with(two_winters)
  tab.click("Winter 1")
  save_as(tab, " two WINTERS ")
  tab.click("Leave it")
  expect stored(tab) == [two_winters]
  tab.click("Save lesson")
  tab.click("Replace it")
  expect stored(tab).map(lesson => (lesson.name, lesson.setup.winters.harsh))
    == [("two WINTERS", [6])]
  expect tab.is_visible("Year 4's notch is gone, so that stop now follows none.")
  for (caption, heading) in [
    ("The first winter.", ""),
    ("Its echo.", ""),
    ("Both winters meet.", "18 missing at age 6"),
  ] {
    tab.click("Next stop")
    expect tab.is_visible(caption) and tab.texts(card).join("") == heading
  }

  // The notch doesn't come back with its winter.
  tab.click("Winter 1")
  save_as(tab, "Two winters")
  tab.click("Replace it")
  expect stored(tab)[0].stops.map(stop => stop.age) == [6, none, none]
}

test "saving over takes the stops of the lesson that's replaced, and a changed one's copy has none" {
  tab = open_with(two_winters)
  for winter in [1, 6] { tab.click("Winter {winter}") }
  save_as(tab, "Mild")
  expect stored(tab) == [lesson_of("Mild", []), two_winters]
  save_as(tab, "Two winters")
  tab.click("Replace it")
  expect stored(tab)[1].stops.size == 3
  expect tab.has_text(css(".toast"), "The notches of years 4 and 12 are gone")
}
