// The open lesson's stops: this year's caption, and the way to the others.
import icons { Icon }
import ./clock
import ./exhibit
import ./lesson { Lesson }

pub view StopBar() {
  live lesson = exhibit.unchanged_lesson
  live previous = @lesson?.stop_before(clock.year)
  live next = @lesson?.stop_after(clock.year)

  <section class="stops" aria-label="Stops">
    <div class="words" role="status">
      if @lesson is some(lesson) {
        <Words lesson={lesson}/>
      } else {
        <p class="hint">
          "The stops are put away while the lesson is changed. Start over brings them back."
        </p>
      }
    </div>
    <div class="buttons">
      <button
        class="small"
        disabled={@previous is none}
        on.click={clock.go_to_stop(@previous else return)}
      >
        <Icon name={icons.chevron_left}/>"Previous stop"
      </button>
      <button
        class="small next"
        disabled={@next is none}
        on.click={clock.go_to_stop(@next else return)}
      >
        "Next stop"<Icon name={icons.chevron_right}/>
      </button>
    </div>
  </section>
}

view Words(lesson: Lesson) {
  live years = lesson.stops.map(stop => stop.year).sorted().map(year => "{year}")

  if lesson.stop_in(clock.year) is some(stop) {
    <h3>"Stop {lesson.number_of(stop)} of {lesson.stops.size}"</h3>
    <p class="stop-caption">{stop.caption}</p>
  } else if @years.is_empty() {
    <p class="hint">"This lesson has no stops yet."</p>
  } else {
    <p class="hint">
      "This lesson stops in {if @years.size == 1 { "year" } else { "years" }} {@years.join(", ")}."
    </p>
  }
}
