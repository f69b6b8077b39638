// The visitor's main buttons.
import icons { Icon }
import widgets/toasts
import ./census { last_year }
import ./clock
import ./exhibit
import ./focus
import ./playback

pub view WinterControls() {
  <div class="winter-controls">
    <button class="primary" disabled={clock.year == last_year} on.click={playback.send_winter()}>
      <Icon name={icons.snowflake}/>
      "Send a harsh winter"
    </button>
    <button disabled={clock.year == 0 and exhibit.is_as_started} on.click={start_over()}>
      "Start over"
    </button>
  </div>
}

action start_over() {
  // Stopping an earlier call would take its Undo away.
  overlap if running

  (before, start, year) = (exhibit.shown, exhibit.start, clock.year)
  exhibit.show(start)
  focus.let_go()
  clock.jump_to(0)
  if before.matches(start) { return }
  news = if exhibit.lesson is none {
    "Every winter is mild again."
  } else {
    "The lesson is as it was saved."
  }

  if await toasts.show_with_button(news, "Undo") {
    exhibit.show(exhibit.shown.with_restored(before, start))
    clock.jump_to(year)
  }
}

// Once a lesson has been opened or closed, Undo would put its winters into some other herd.
task withdraw_undo {
  restart on exhibit.visit_id

  start_over.stop()
}
