// The page's passing time.
import ./census { Year }
import ./exhibit
import ./playhead { Playhead }
import ./scene { Season }

var playhead = Playhead()
var elapsed = 0.0
var is_still = false

pub live year = @playhead.year
pub live is_playing = @playhead.is_playing

// Someone who has asked for less motion sees only the summers, and nothing sways or drifts.
pub live season = if @is_still { Season { year: @year } } else { Season.at(@playhead.time) }
pub live seconds = if @is_still { 0.0 } else { @elapsed }

task run {
  var last_frame = await Window.next_frame()
  loop {
    @is_still = Window.matches_media("(prefers-reduced-motion: reduce)")
    now = await Window.next_frame()

    // A hidden tab gets no frames, and shouldn't skip ahead when it's shown again.
    passed = min(now - last_frame, 250.0) / 1000.0
    last_frame = now
    @elapsed += passed
    @playhead.tick(passed, exhibit.history.winters)
  }
}

pub fn play_or_pause() {
  if @is_playing { @playhead.pause() } else { @playhead.play() }
}

pub fn next_year() {
  @playhead.pause()
  @playhead.step()
}

pub fn previous_year() { @playhead.jump_to(max(@year - 1, 0)) }

pub fn jump_to(target: Year) { @playhead.jump_to(target) }
