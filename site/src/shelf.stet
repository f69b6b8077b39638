// The lessons that a browser keeps.
import json { Json }
import unicode { name_key }
import ./census { Year }
import ./lesson { Lesson, Stop, most_stops }
import ./setup { Setup }
import ./visit { Visit }

pub const most_lessons = 20

pub type Refusal = taken(Lesson) | full | too_many_stops | changed_elsewhere

pub Refusal is Shown {
  fn text(self) -> Text {
    match self {
      :taken(other) => "“{other.name}” is already kept."
      :full => "This browser keeps up to {most_lessons} lessons. Delete one to make room."
      :too_many_stops => "A lesson has up to {most_stops} stops. Remove one to make room."
      :changed_elsewhere => "Another tab has just changed this lesson, so this wasn't saved."
    }
  }
}

pub type Shelf { lessons: Map<Text, Lesson> = Map() }
  claim @lessons.size <= most_lessons

  // So no two names differ only in capitals.
  claim every key, lesson in @lessons { key == name_key(lesson.name) }

pub Shelf is Json

pub fn Shelf.new() -> Shelf { Shelf {} }

pub fn Shelf.find(self, name: Str) -> Lesson? { @lessons.get(name_key(name)) }

// With its accent taken apart, É sorts among the Es.
pub fn Shelf.by_name(self) -> List<Lesson> {
  claim is_permutation(result, @lessons.values())

  @lessons.values().sorted_by(lesson => unicode.nfd(name_key(lesson.name)))
}

// Whether every lesson but the one called `name` is just as it is in `before`.
spec fn Shelf.spares_others(self, before: Shelf, name: Str) -> Bool {
  every key: Text {
    key == name_key(name) or @lessons.get(key) == before.lessons.get(key)
  }
}

// Puts a lesson on the shelf just as it is. `replacing` is the one that the guide has agreed to
// replace, as it was when they were asked.
pub fn Shelf.put(edit self, lesson: Lesson, replacing: Lesson?) {
  spec there = old @find(lesson.name)
  claim succeeds == if there is none { old @lessons.size < 20 } else { there == replacing }
  claim if fails { identical(self, old self) } else { @find(lesson.name) == lesson }
  claim @spares_others(old self, lesson.name)

  // No lesson is ever lost to a save, but the very one that the guide gave up.
  claim every key, kept in old @lessons { @lessons.get(key) == kept or replacing == kept }

  if @find(lesson.name) is some(other) {
    if replacing != other { fail Refusal.taken(other) }
  } else if @lessons.size == most_lessons {
    fail Refusal.full
  }

  @lessons[name_key(lesson.name)] = lesson
}

// The lesson whose stops `offered` inherits.
fn Shelf.donor_for(self, offered: Lesson, visit: Visit?, replacing: Lesson?) -> Lesson {
  if @find(offered.name) is some(replaced) { return replaced }

  if visit is some(open) {
    // This tab may not have heard yet that the kept one has been edited or deleted.
    original = if open.source is :kept { @find(open.lesson.name) } else { none }
    kept = original else return open.lesson

    // Once it's changed, a kept lesson holds on to its captions, which may be untrue of the copy.
    if offered.setup.matches(kept.setup) { return kept }
  }

  // The guide was promised the stops of the lesson that they agreed to replace, and another tab has
  // deleted it while they were being asked.
  if replacing is some(promised) { return promised }
  offered
}

spec fn Shelf.has_caption_of(self, stop: Stop) -> Bool {
  any _, lesson in @lessons {
    any other in lesson.stops { other.year == stop.year and other.caption == stop.caption }
  }
}

// What's on show has no stops of its own, so it's put on the shelf with another lesson's. Returns
// it as it's kept, and that other lesson.
pub fn Shelf.put_with_inherited_stops(
  edit self,
  offered: Lesson,
  visit: Visit?,
  replacing: Lesson?,
) -> (Lesson, Lesson) {
  spec there = old @find(offered.name)
  spec listed = if visit is some(open) and open.source is :kept {
    old @find(open.lesson.name)
  } else {
    none
  }

  claim succeeds == if there is none { old @lessons.size < 20 } else { there == replacing }
  claim if fails { identical(self, old self) } else { @find(offered.name) == result.0 }
  claim @spares_others(old self, offered.name)
  claim if succeeds { result.0 == offered.with_stops_of(result.1) }
  claim if succeeds and there is some(replaced) { result.1 == replaced }
  claim if succeeds and there is none and visit is some(open) {
    result.1 == match listed {
      none => open.lesson
      some(original) if offered.setup.matches(original.setup) => original
      else => replacing else offered
    }
  }

  claim if succeeds and there is none and visit is none { result.1 == (replacing else offered) }

  // A new name never loses the last copy of a caption, though the open lesson is then left.
  claim if succeeds and there is none and visit is some(open) {
    every stop in (listed else open.lesson).stops { @has_caption_of(stop) }
  }

  donor = @donor_for(offered, visit, replacing)
  lesson = offered.with_stops_of(donor)
  @put(lesson, replacing)
  (lesson, donor)
}

// Returns the lesson that was there.
pub fn Shelf.remove(edit self, name: Str) -> Lesson? {
  claim result == old @find(name) and @find(name) is none
  claim @spares_others(old self, name)

  @lessons.swap_remove(name_key(name))
}

// Where a guide is editing a stop, with what was on show and the stop that was there as they began.
pub data StopPlace { name: Text, shown: Setup, year: Year, seen: Stop? }

pub fn Shelf.set_stop(edit self, place: StopPlace, wanted: Stop?) {
  require if wanted is some(stop) { stop.year == place.year }
  spec there = old @find(place.name)

  // A caption never lands on years that it wasn't written for, or on one that the guide hasn't
  // seen.
  claim succeeds
    == (there is some(lesson)
      and lesson.setup.matches(place.shown)
      and lesson.stop_in(place.year) == place.seen
      and lesson.with_stop(place.year, wanted) is not none)
  claim if fails { identical(self, old self) }
  claim if succeeds and there is some(lesson) {
    @find(place.name) == lesson.with_stop(place.year, wanted)
  }

  claim @spares_others(old self, place.name)

  lesson = @find(place.name) else fail Refusal.changed_elsewhere
  if not lesson.setup.matches(place.shown) or lesson.stop_in(place.year) != place.seen {
    fail Refusal.changed_elsewhere
  }

  edited = lesson.with_stop(place.year, wanted) else fail Refusal.too_many_stops
  @lessons[name_key(place.name)] = edited
}
