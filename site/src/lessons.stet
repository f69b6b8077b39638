// Opening and closing a lesson, and the heading that names it.
import icons { Icon }
import ./clock
import ./exhibit
import ./focus
import ./lesson { Lesson }

pub fn open(lesson: Lesson) {
  exhibit.open_lesson(lesson)
  gather()
}

fn close() {
  exhibit.close_lesson()
  gather()
}

fn gather() {
  focus.dismiss()
  clock.begin_again()
}

pub view LessonHeading(lesson: Lesson) {
  <section class="lesson" aria-label="The open lesson">
    <h2><Icon name={icons.book_open}/><span>{lesson.name}</span></h2>
    <div class="row">
      <button class="small" on.click={close()}>"Close lesson"</button>
      <span role="status">
        if exhibit.is_changed { <span class="badge warning">"changed"</span> }
      </span>
    </div>
  </section>
}
