// The lessons that a browser keeps.
import json { Json }
import unicode { name_key }
import ./lesson { Lesson }

pub const most_lessons = 20

pub type Refusal = taken(Lesson) | full

pub Refusal is Shown {
  fn text(self) -> Text {
    match self {
      :taken(other) => "“{other.name}” is already kept."
      :full => "This browser keeps up to {most_lessons} lessons. Delete one to make room."
    }
  }
}

pub type Shelf { lessons: Map<Text, Lesson> = Map() }
  claim @lessons.size <= most_lessons

  // So no two names differ only in capitals.
  claim every key, lesson in @lessons { key == name_key(lesson.name) }

pub Shelf is Json

pub fn Shelf.new() -> Shelf { Shelf {} }

pub fn Shelf.find(self, name: Str) -> Lesson? { @lessons.get(name_key(name)) }

// With its accent taken apart, É sorts among the Es.
pub fn Shelf.by_name(self) -> List<Lesson> {
  claim is_permutation(result, @lessons.values())

  @lessons.values().sorted_by(lesson => unicode.nfd(name_key(lesson.name)))
}

// Whether every lesson but the one called `name` is just as it is in `before`.
spec fn Shelf.spares_others(self, before: Shelf, name: Str) -> Bool {
  every key: Text {
    key == name_key(name) or @lessons.get(key) == before.lessons.get(key)
  }
}

// `replacing` is the lesson that the guide has agreed to replace, as it was when they were asked.
pub fn Shelf.keep(edit self, lesson: Lesson, replacing: Lesson?) {
  spec there = old @find(lesson.name)
  claim succeeds == if there is none { old @lessons.size < 20 } else { there == replacing }
  claim if fails { identical(self, old self) } else { @find(lesson.name) == lesson }
  claim @spares_others(old self, lesson.name)

  // No lesson is ever lost to a save, but the very one that the guide gave up.
  claim every key, kept in old @lessons { @lessons.get(key) == kept or replacing == kept }

  if @find(lesson.name) is some(other) {
    if replacing != other { fail Refusal.taken(other) }
  } else if @lessons.size == most_lessons {
    fail Refusal.full
  }

  @lessons[name_key(lesson.name)] = lesson
}

// Returns the lesson that was there.
pub fn Shelf.remove(edit self, name: Str) -> Lesson? {
  claim result == old @find(name) and @find(name) is none
  claim @spares_others(old self, name)

  @lessons.swap_remove(name_key(name))
}
