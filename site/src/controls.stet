// The visitor's main buttons.
import icons { Icon }
import widgets/toasts
import ./census { last_year }
import ./clock
import ./exhibit
import ./focus

pub view WinterControls() {
  <div class="winter-controls">
    <button class="primary" disabled={clock.year == last_year} on.click={clock.send_winter()}>
      <Icon name={icons.snowflake}/>
      "Send a harsh winter"
    </button>
    <button disabled={clock.year == 0 and exhibit.winters.harsh.is_empty()} on.click={start_over()}>
      "Start over"
    </button>
  </div>
}

action start_over() {
  // Stopping an earlier call would take its Undo away.
  overlap if running

  (cleared, year) = (exhibit.winters, clock.year)
  exhibit.clear_winters()
  focus.let_go()
  clock.jump_to(0)
  if cleared.harsh.is_empty() { return }
  if await toasts.show_with_button("Every winter is mild again.", "Undo") {
    for winter in cleared.harsh { exhibit.add_winter(winter) }
    clock.jump_to(year)
  }
}
