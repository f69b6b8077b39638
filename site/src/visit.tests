import ./samples { lesson_of, settled_with, the_echo }

const uncaptioned = lesson_of("The echo", [2])
const moved = Lesson { ..the_echo, setup: settled_with([2]) }

test "an open lesson follows its namesake, unless it's a link's or would lose its last captions" {
  cases: List<(Source, Lesson?, Source, Lesson)> = [
    (:kept, uncaptioned, :kept, uncaptioned),
    (:kept, none, :deleted, the_echo),
    (:deleted, moved, :kept, moved),
    (:deleted, uncaptioned, :deleted, the_echo),
    (:deleted, none, :deleted, the_echo),
    (:link, moved, :link, the_echo),
    (:link, none, :link, the_echo),
  ]

  for (before, namesake, source, lesson) in cases {
    visit = Visit { id: "1", source: before, lesson: the_echo, shown: settled_with([9]) }
    expect visit.caught_up_with(namesake) == Visit { ..visit, source, lesson }
  }
}
