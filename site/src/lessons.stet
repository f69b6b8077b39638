// Opening and closing a lesson, and the heading that names it.
import icons { Icon }
import widgets/dialog
import widgets/toasts
import ./clock
import ./exhibit
import ./focus
import ./history { Plan }
import ./lesson { Lesson, Name }
import ./library
import ./visit { Source }

// Returns false if the guide declines.
pub fn open(lesson: Lesson, source: Source = :kept) -> Bool {
  if not await may_leave() { return false }

  // Another tab may have saved over it while the guide was being asked.
  newest = if source is :kept { library.shelf.find(lesson.name) } else { none }
  enter(newest else lesson, source)
  true
}

// This is "Save lesson", which makes a lesson of what's on show, and opens it. Returns false if the
// guide declines.
pub fn save_shown_as(name: Name) -> Bool {
  setup = exhibit.shown
  saved = await library.store_with_inherited_stops(Lesson { name, setup }, exhibit.visit)
  await enter_stored(saved else return false, setup.plan)
  true
}

fn close() {
  if not await may_leave() { return }
  exhibit.close_lesson()
  gather()
}

// This is "Keep this lesson", which stores a link's lesson or a deleted one as it was, and drops
// what visitors have changed.
fn keep_original(lesson: Lesson) {
  if not await may_leave() { return }
  given_up = exhibit.shown.plan
  is_stored = await library.store_whole(lesson) catch refusal {
    return toasts.show("{refusal}", kind: :error)
  }

  if is_stored { await enter_stored(lesson, given_up) }
}

// `safe_to_drop` is the herd that the guide has just saved or given up. But Start over's Undo may
// have brought back another while they were being asked about replacing.
fn enter_stored(lesson: Lesson, safe_to_drop: Plan) {
  if exhibit.shown.plan == safe_to_drop or await may_leave() { enter(lesson, :kept) }
}

// A winter takes one press to pick again, so changed winters alone bring no question.
pub fn may_leave() -> Bool {
  if not exhibit.has_unsaved_plan { return true }
  await dialog.confirm(
    "Lose the herd and rates on show?",
    detail: "They differ from the open lesson's, and will be lost unless you save them under Lessons.",
    accept: "Lose them",
    decline: "Keep them",
    is_destructive: true,
  )
}

fn enter(lesson: Lesson, source: Source) {
  exhibit.open_lesson(lesson, source)
  gather()
}

fn gather() {
  focus.dismiss()
  clock.begin_again()
}

pub view LessonHeading(lesson: Lesson) {
  // On a phone, a lesson is opened from the foot of the page, far below its name and its herd.
  task come_into_view {
    restart on exhibit.visit_id

    Window.scroll("html", 0, 0)
  }

  <section class="lesson" aria-label="The open lesson">
    <h2><Icon name={icons.book_open}/><span>{lesson.name}</span></h2>
    <div class="row">
      <button class="small" on.click={await close()}>"Close lesson"</button>
      if exhibit.source is not some(:kept) {
        <button class="small" on.click={await keep_original(lesson)}>"Keep this lesson"</button>
      }
      <span role="status">
        if exhibit.is_changed { <span class="badge warning">"changed"</span> }
      </span>
    </div>
  </section>
}
