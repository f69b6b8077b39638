// Where a guide saves a lesson, and finds those that are kept.
import unicode
import ./exhibit
import ./lesson { Lesson, Name, longest_name }
import ./lessons
import ./library
import ./sharing
import ./shelf { most_lessons }

// `on.open` is sent once a lesson has been opened.
pub view LessonList(on.open) {
  live listed = library.shelf.by_name()

  <div class="lesson-list">
    <SaveForm on.save={await on.open()}/>
    <h3>"Kept in this browser " <small>"{@listed.size} of {most_lessons}"</small></h3>
    if library.is_unstored {
      <p class="alert danger">
        "The latest changes to these lessons couldn't be stored. They'll be lost if this tab is "
        "reloaded or closed."
      </p>
    }
    if library.is_unreadable {
      <p class="alert danger">"The lessons that were kept here are damaged, and can't be read."</p>
    } else if @listed.is_empty() {
      <p class="muted">"No lessons are kept yet."</p>
    }
    <ul class="list" tabindex="-1">
      for lesson in @listed key lesson.name { <Row lesson={lesson} on.open={on.open()}/> }
    </ul>
  </div>
}

view SaveForm(on.save) {
  var typed: Text = exhibit.lesson?.name else ""
  var problem = ""

  fn save() {
    @problem = ""
    name = Name.of(unicode.trim(@typed)) else {
      @problem = "Enter a name of 1 to {longest_name} characters."
      return
    }

    is_saved = await lessons.save_shown_as(name) catch refusal {
      @problem = "{refusal}"
      return
    }

    if is_saved { await on.save() }
  }

  <form on.submit={await save()}>
    <label>
      "Lesson name"
      <input autocomplete="off" value={edit @typed} on.input={@problem = ""}/>
    </label>
    <button class="primary">"Save lesson"</button>
    <small>"This keeps the herd, rates and harsh winters that are on show."</small>
    <p class="danger" role="alert">{@problem}</p>
  </form>
}

view Row(lesson: Lesson, on.open) {
  live winters = lesson.setup.winters.harsh.size.with_noun("harsh winter", "harsh winters")
  live stops = lesson.stops.size.with_noun("stop", "stops")

  // The link is shown too, since a browser may refuse to copy it.
  var address: Text? = none
  var is_copied = false

  fn copy_link() {
    whole = sharing.address_of(lesson)
    @is_copied = await Clipboard.write(whole)
    @address = whole
  }

  <li>
    <div class="summary">
      <b>{lesson.name}</b>
      <small>"{lesson.setup.plan.herd.size()} bison, {@winters}, {@stops}"</small>
    </div>
    <div class="row">
      <button
        class="small"
        aria-label="Open {lesson.name}"
        on.click={if await lessons.open(lesson) { await on.open() }}
      >
        "Open"
      </button>
      <button class="small" aria-label="Copy link to {lesson.name}" on.click={await copy_link()}>
        "Copy link"
      </button>
      <button
        class="ghost small"
        aria-label="Delete {lesson.name}"
        on.click={library.delete(lesson.name)}
      >
        "Delete"
      </button>
    </div>
    if @address is some(whole) {
      <label class="address">
        <span role="status">
          if @is_copied {
            "The link is copied."
          } else {
            "This browser wouldn't copy the link, so copy it from here."
          }
        </span>
        <input readonly value={whole}/>
      </label>
    }
  </li>
}
