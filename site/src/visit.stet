// The lesson that a tab has open.
import json { Json }
import ./lesson { Lesson }
import ./setup { Setup }

// Whether the open lesson is the kept one of its name, and if not, why not.
pub type Source = kept | link | deleted

// Tabs have stored the first case under its earlier name.
pub Source is Json { kept as "list" }

// One opening of a lesson. `lesson` is the tab's own copy, and `shown` is what visitors have made
// of it.
pub data Visit is Json { id: Text, source: Source, lesson: Lesson, shown: Setup }

// Catches up with the list, where any tab may have saved over the lesson or deleted it. `namesake`
// is the lesson that's now kept under its name.
pub fn Visit.caught_up_with(self, namesake: Lesson?) -> Visit {
  // A link's lesson has nothing to do with a kept one of the same name.
  if @source is :link { return self }
  newest = namesake else return Visit { ..self, source: :deleted }

  // A deleted lesson may have the last copy of its captions.
  if @source is :deleted and not newest.has_captions_of(@lesson) { return self }
  Visit { ..self, source: :kept, lesson: newest }
}
