import test_tabs { wait }
import ./samples { lesson_of, two_winters }
import ./teaching { lesson_name, listed, new_tab, open_with, save_as, stock, stored }

with test_tabs

test "deleting can be undone for ten seconds, even once the list is closed" {
  tab = new_tab()
  both = [lesson_of("Birch", [2]), two_winters]
  stock(tab, both)
  tab.click("Lessons")
  tab.click("Delete Two winters")
  expect listed(tab) == ["Birch"] and stored(tab) == both[..1]
  wait(9s)
  tab.click("Undo")
  expect stored(tab) == both

  tab.click("Lessons")
  tab.click("Delete Birch")
  wait(11s)
  expect tab.count("Undo") == 0 and stored(tab) == both[1..]
}

test "Undo asks before it replaces a lesson that another tab has given the same name" {
  tab = new_tab()
  stock(tab, [lesson_of("Aspen", [1])])
  tab.click("Lessons")
  tab.click("Delete Aspen")
  stock(tab, [lesson_of("ASPEN", [2])], is_heard: false)
  tab.click("Undo")
  tab.click("Leave it")
  expect stored(tab) == [lesson_of("ASPEN", [2])]
}

test "Undo makes no 21st lesson, and is offered again" {
  tab = new_tab()
  stock(tab, [lesson_of("Aspen", [1])])
  tab.click("Lessons")
  tab.click("Delete Aspen")
  twenty = List.filled_by(20, i => lesson_of("Lesson {i + 1}", []))
  stock(tab, twenty)
  tab.click("Undo")
  expect tab.screen().contains("“Aspen” can't come back yet.") and stored(tab).size == 20
  stock(tab, twenty[1..])
  tab.click("Undo")
  expect stored(tab).size == 20 and stored(tab)[0] == lesson_of("Aspen", [1])
}

test "a lesson that's deleted stays open as it last was, and can be kept again" {
  (one, other) = (open_with(lesson_of("Aspen", [1])), new_tab())
  other.click("Winter 2")
  save_as(other, "Aspen")
  other.click("Replace it")
  expect not one.is_visible("Keep this lesson")
  other.click("Lessons")
  other.click("Delete Aspen")
  one.reload()
  expect one.texts(lesson_name) == ["Aspen"] and stored(one) == []
  one.click("Keep this lesson")
  expect stored(one) == [lesson_of("Aspen", [2])] and not one.is_visible("Keep this lesson")
}
