// The controls for moving through the years.
import icons { Icon }
import ./census { last_year }
import ./chart { Chart }
import ./clock
import ./exhibit
import ./focus
import ./playback

pub view Timeline() {
  <section class="timeline" aria-label="Timeline">
    <p class="caption winters-caption">"Harsh winters"</p>
    <WinterSwitches/>
    <div class="caption chart-caption">
      <span aria-hidden="true">
        "Every generation" <small>"climbs from age 0 to 15. Blue is missing."</small>
      </span>
      <CalvesBorn/>
    </div>
    <Chart/>
    <Transport/>
    <input
      type="range"
      aria-label="Year"
      min="0"
      max={last_year}
      value={clock.year}
      on.input={clock.jump_to(value)}
    />
  </section>
}

view CalvesBorn() {
  live born = exhibit.history.actual[clock.year].births.size()
  live usual = exhibit.history.mild[clock.year].births.size()

  <span class="calves-born">
    if clock.year == 0 {
      "Calves born " <small>"from year 1 on"</small>
    } else {
      "Calves born: " <b class="born">"{@born} "</b>
      <small>"Mild herd: " <b class="usual">"{@usual}"</b></small>
    }
  </span>
}

view WinterSwitches() {
  <div class="winters" role="group" aria-label="Harsh winters">
    for winter in 1..=last_year {
      is_harsh = exhibit.winters.weather(winter) is :harsh
      <button
        class="plain"
        aria-label="Winter {winter}"
        aria-pressed={is_harsh}
        data-tip="Make winter {winter} {if is_harsh { "mild" } else { "harsh" }}"
        on.click={if is_harsh { focus.make_mild(winter) } else { exhibit.add_winter(winter) }}
      >
        if is_harsh { <Icon name={icons.snowflake}/> }
        "{winter}"
      </button>
    }
  </div>
}

view Transport() {
  <div class="transport">
    <button class="play" on.click={playback.play_or_pause()}>
      if clock.is_playing {
        <Icon name={icons.pause}/>
        "Pause"
      } else {
        <Icon name={icons.play}/>
        if clock.year == last_year { "Replay" } else { "Play" }
      }
    </button>
    <button aria-label="Previous year" disabled={clock.year == 0} on.click={clock.previous_year()}>
      <Icon name={icons.chevron_left}/>
    </button>
    <button aria-label="Next year" disabled={clock.year == last_year} on.click={clock.next_year()}>
      <Icon name={icons.chevron_right}/>
    </button>
  </div>
}
