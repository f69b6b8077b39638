// What a guide prepares for a group.
import json { Json }
import unicode
import ./census { Year }
import ./herd { Age }
import ./history { History, Spot, Winters, herd_in }
import ./setup { Setup }

pub const longest_name = 40
pub const longest_caption = 200
pub const most_stops = 8

pub type Name = Text where 1 <= it.char_count() <= longest_name and unicode.trim(it) == it
pub type Caption = Text where 1 <= it.char_count() <= longest_caption and unicode.trim(it) == it

// `age` is that of the notch which is followed there.
pub data Stop is Json { year: Year, age: Age? = none, caption: Caption }

// The stops are in no order.
pub data Lesson is Json { name: Name, setup: Setup, stops: List<Stop> = [] }
  where stops.size <= most_stops and are_one_to_a_year(stops)

fn are_one_to_a_year(stops: [Stop]) -> Bool {
  claim result == every later in 0..stops.size {
    every earlier in 0..later { stops[earlier].year != stops[later].year }
  }

  for later, stop in stops {
    if stops[..later].any(earlier => earlier.year == stop.year) { return false }
  }

  true
}

pub fn Lesson.stop_in(self, year: Year) -> Stop? {
  claim if result is some(found) { @stops.has(found) and found.year == year }
  claim every stop in @stops {
    if stop.year == year { result == stop }
  }

  @stops.first_where(stop => stop.year == year)
}

pub fn Lesson.stop_after(self, year: Year) -> Stop? {
  claim if result is some(next) { @stops.has(next) and next.year > year }
  claim every stop in @stops {
    if stop.year > year { result is some(next) and next.year <= stop.year }
  }

  @stops.filter(stop => stop.year > year).min_by(stop => stop.year)
}

pub fn Lesson.stop_before(self, year: Year) -> Stop? {
  claim if result is some(last) { @stops.has(last) and last.year < year }
  claim every stop in @stops {
    if stop.year < year { result is some(last) and last.year >= stop.year }
  }

  @stops.filter(stop => stop.year < year).max_by(stop => stop.year)
}

pub fn Lesson.has_captions_of(self, other: Lesson) -> Bool {
  other.stops.all(stop => @stop_in(stop.year)?.caption == stop.caption)
}

// Stops are counted by year, from 1.
pub fn Lesson.number_of(self, stop: Stop) -> Int { @stops.count(other => other.year <= stop.year) }

// Adds, rewords or removes the stop in `year`.
pub fn Lesson.with_stop(self, year: Year, wanted: Stop?) -> Lesson? {
  require if wanted is some(stop) { stop.year == year }
  claim (result is none) == (wanted is not none and @stop_in(year) is none and @stops.size == 8)
  claim if result is some(edited) {
    edited.name == @name and edited.setup == @setup and every other: Year {
      edited.stop_in(other) == if other == year { wanted } else { @stop_in(other) }
    }
  }

  var stops = @stops
  if stops.find_where(stop => stop.year == year) is some(at) { _ = stops.remove(at) }
  if wanted is some(stop) {
    if stops.size == most_stops { return none }
    stops.push(stop)
  }

  Lesson { ..self, stops }
}

// Whether the age group is smaller than in the mild herd.
spec fn has_notch(setup: Setup, year: Year, age: Age) -> Bool {
  (left, usual) = (herd_in(setup.plan, setup.winters, year), herd_in(setup.plan, Winters {}, year))
  left.groups[age].size() < usual.groups[age].size()
}

// This lesson with the stops of one that it replaces, or is a copy of. A stop whose notch isn't in
// this lesson's years follows none.
pub fn Lesson.with_stops_of(self, donor: Lesson) -> Lesson {
  claim result.name == @name and result.setup == @setup and result.stops.size == donor.stops.size
  claim every i, stop in donor.stops {
    result.stops[i]
      == if stop.age is some(age) and has_notch(@setup, stop.year, age) {
        stop
      } else {
        Stop { ..stop, age: none }
      }
  }

  history = History(@setup.plan, @setup.winters)
  stops = donor.stops.map(stop => Stop { ..stop, age: stop.notch_in(history) })
  Lesson { ..self, stops }
}

pub fn Lesson.has_its_notches(self) -> Bool {
  claim result == every stop in @stops {
    if stop.age is some(age) { has_notch(@setup, stop.year, age) }
  }

  history = History(@setup.plan, @setup.winters)
  @stops.all(stop => stop.notch_in(history) == stop.age)
}

fn Stop.notch_in(self, history: History) -> Age? {
  if history.missing(Spot { year: @year, age: try @age }) > 0 { @age } else { none }
}

// Lists the years of some stops, as in "1, 4 and 12".
pub fn in_words(years: [Year]) -> Text {
  var words = ""
  for i, year in years {
    if i > 0 {
      words.add(if i == years.size - 1 { " and " } else { ", " })
    }

    words.add("{year}")
  }

  words
}
