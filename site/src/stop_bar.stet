// The open lesson's stops: this year's caption, and the way to the others.
import icons { Icon }
import widgets/toasts
import ./clock
import ./exhibit
import ./focus
import ./herd { Age }
import ./lesson { Lesson, in_words, most_stops }
import ./playback
import ./shelf { Refusal, StopPlace }
import ./stop_editor { StopEditor }

pub view StopBar() {
  live lesson = exhibit.unchanged_lesson
  live previous = @lesson?.stop_before(clock.year)
  live next = @lesson?.stop_after(clock.year)
  var editing: (StopPlace, Age?)? = none

  fn edit_stop() {
    open = @lesson else return
    seen = open.stop_in(clock.year)
    if seen is none and open.stops.size == most_stops {
      return toasts.show("{Refusal.too_many_stops}", kind: :warning)
    }

    clock.come_to_rest()
    place = StopPlace { name: open.name, shown: exhibit.shown, year: clock.year, seen }
    @editing = (place, if seen is some(stop) { stop.age } else { focus.followed?.age })
  }

  <section class="stops" aria-label="Stops">
    <div class="words" role="status">
      if @lesson is some(lesson) {
        <Words lesson={lesson}/>
      } else {
        <p class="hint">
          "The stops are put away while the lesson is changed. Start over brings them back."
        </p>
      }
    </div>
    <div class="buttons">
      <button
        class="small"
        disabled={@previous is none}
        on.click={playback.go_to_stop(@previous else return)}
      >
        <Icon name={icons.chevron_left}/>"Previous stop"
      </button>
      <button
        class="small next"
        disabled={@next is none}
        on.click={playback.go_to_stop(@next else return)}
      >
        "Next stop"<Icon name={icons.chevron_right}/>
      </button>
      if exhibit.source is some(:kept) {
        <button class="small edit" disabled={@lesson is none} on.click={edit_stop()}>
          if @lesson?.stop_in(clock.year) is none { "Add a stop" } else { "Edit stop" }
        </button>
      }
    </div>
  </section>
  if @editing is some((place, age)) {
    <StopEditor place={place} age={age} on.close={@editing = none}/>
  }
}

view Words(lesson: Lesson) {
  live years = lesson.stops.map(stop => stop.year).sorted()

  if lesson.stop_in(clock.year) is some(stop) {
    <h3>"Stop {lesson.number_of(stop)} of {lesson.stops.size}"</h3>
    <p class="stop-caption">{stop.caption}</p>
  } else if @years.is_empty() {
    <p class="hint">"This lesson has no stops yet."</p>
  } else {
    <p class="hint">
      "This lesson stops in {if @years.size == 1 { "year" } else { "years" }} {in_words(@years)}."
    </p>
  }
}
