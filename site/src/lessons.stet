// Opening and closing a lesson, and the heading that names it.
import icons { Icon }
import widgets/dialog
import widgets/toasts
import ./clock
import ./exhibit { Source }
import ./focus
import ./lesson { Lesson }
import ./library

pub fn open(lesson: Lesson, source: Source = :list) {
  exhibit.open_lesson(lesson, source)
  gather()
}

fn close() {
  exhibit.close_lesson()
  gather()
}

fn keep(lesson: Lesson) {
  is_kept = await library.keep(lesson) catch refusal {
    return toasts.show("{refusal}", kind: :error)
  }

  if is_kept { open(lesson) }
}

// A winter takes one press to pick again, so changed winters alone bring no question.
pub fn may_leave() -> Bool {
  if not exhibit.has_unsaved_plan { return true }
  await dialog.confirm(
    "Lose the herd and rates on show?",
    detail: "They differ from the open lesson's, and will be lost unless you save them under Lessons.",
    accept: "Lose them",
    decline: "Keep them",
    is_destructive: true,
  )
}

fn gather() {
  focus.dismiss()
  clock.begin_again()
}

pub view LessonHeading(lesson: Lesson) {
  // On a phone, a lesson is opened from the foot of the page, far below its name and its herd.
  task come_into_view {
    restart on exhibit.visit_id

    Window.scroll("html", 0, 0)
  }

  <section class="lesson" aria-label="The open lesson">
    <h2><Icon name={icons.book_open}/><span>{lesson.name}</span></h2>
    <div class="row">
      <button class="small" on.click={close()}>"Close lesson"</button>
      if not exhibit.is_kept {
        <button class="small" on.click={await keep(lesson)}>"Keep this lesson"</button>
      }
      <span role="status">
        if exhibit.is_changed { <span class="badge warning">"changed"</span> }
      </span>
    </div>
  </section>
}
