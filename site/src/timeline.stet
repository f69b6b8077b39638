// The controls for moving through the years.
import icons { Icon }
import ./census { last_year }
import ./clock

pub view Timeline() {
  <section class="timeline" aria-label="Timeline">
    <Transport/>
    <input
      type="range"
      aria-label="Year"
      min="0"
      max={last_year}
      value={clock.year}
      on.input={clock.jump_to(value)}
    />
  </section>
}

view Transport() {
  <div class="transport">
    <button class="play" on.click={clock.play_or_pause()}>
      if clock.is_playing {
        <Icon name={icons.pause}/>
        "Pause"
      } else {
        <Icon name={icons.play}/>
        if clock.year == last_year { "Replay" } else { "Play" }
      }
    </button>
    <button aria-label="Previous year" disabled={clock.year == 0} on.click={clock.previous_year()}>
      <Icon name={icons.chevron_left}/>
    </button>
    <button aria-label="Next year" disabled={clock.year == last_year} on.click={clock.next_year()}>
      <Icon name={icons.chevron_right}/>
    </button>
  </div>
}
