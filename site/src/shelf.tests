import ./samples { lesson_of, settled_with, two_winters }

test "a name that differs only in capitals is taken, and only the lesson agreed to is replaced" {
  (first, second, third) = (lesson_of("Élan", [1]), lesson_of("éLAN", [2]), lesson_of("élan", [3]))
  var shelf = Shelf()
  shelf.put(first, none)
  expect shelf.put(second, none) fails :taken(_)
  shelf.put(second, first)
  expect shelf.put(third, first) fails :taken(_)
  expect shelf.by_name() == [second]
}

test "a 21st lesson is refused, but one of the twenty can be replaced" {
  var shelf = Shelf()
  for i in 1..=20 { shelf.put(lesson_of("Lesson {i}", []), none) }
  expect shelf.put(lesson_of("Lesson 21", []), none) fails :full
  shelf.put(lesson_of("Lesson 7", [7]), lesson_of("Lesson 7", []))
  expect shelf.by_name().size == 20 and shelf.find("lesson 7") == lesson_of("Lesson 7", [7])
}

test "lessons are listed by name, whatever their capitals and accents" {
  var shelf = Shelf()
  for name in ["Fir", "Élan", "Birch", "aspen"] { shelf.put(lesson_of(name, []), none) }
  expect shelf.by_name().map(lesson => lesson.name) == ["aspen", "Birch", "Élan", "Fir"]
}

test "a stop isn't set if the lesson, or that stop, is no longer what the guide saw" {
  var shelf = Shelf()
  place = StopPlace { name: "Two winters", shown: settled_with([6, 1]), year: 5, seen: none }
  stop = Stop { year: 5, caption: "Five." }
  expect shelf.set_stop(place, stop) fails :changed_elsewhere
  shelf.put(two_winters, none)
  expect shelf.set_stop(
    StopPlace { ..place, shown: settled_with([6]) },
    stop,
  ) fails :changed_elsewhere
  shelf.set_stop(place, stop)
  expect shelf.set_stop(place, Stop { ..stop, caption: "Other." }) fails :changed_elsewhere
  expect shelf.find("Two winters")?.stop_in(5) == stop
}
