import ./samples { lesson_of, two_winters }

test "a name has 1 to 40 characters, however many bytes they take" {
  expect Name.of("") is none and Name.of("a") is not none
  expect Name.of("É".repeat(40)) is not none and Name.of("a".repeat(41)) is none
}

test "stops are counted and visited by year, whatever order they were added in" {
  expect two_winters.stops.map(stop => two_winters.number_of(stop)) == [3, 1, 2]
  years: List<Year> = [0, 1, 3, 4, 12, 40]
  expect years.map(year => two_winters.stop_after(year)?.year) == [1, 4, 4, 12, none, none]
  expect years.map(year => two_winters.stop_before(year)?.year) == [none, none, 1, 1, 4, 12]
}

test "a ninth stop is refused, but one of the eight can be reworded or removed" {
  var lesson = lesson_of("Full", [])
  for year in 0..8 {
    lesson = lesson.with_stop(year, Stop { year, caption: "a" }) else panic("fits")
  }

  expect lesson.with_stop(8, Stop { year: 8, caption: "b" }) is none
  expect lesson.with_stop(3, Stop { year: 3, caption: "b" })?.stop_in(3)?.caption == "b"
  expect lesson.with_stop(3, none)?.stops.size == 7
}

test "saving over a lesson keeps its captions, and lets go of just the notches that are gone" {
  saved = lesson_of("Two winters", [6]).with_stops_of(two_winters)
  expect saved.stops.map(stop => stop.caption) == two_winters.stops.map(stop => stop.caption)
  expect saved.stops.map(stop => (stop.year, stop.age)) == [(12, 6), (1, none), (4, none)]
}
