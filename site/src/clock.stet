// The page's passing time: the year on show, and the herd's walk in from the prairie.
import ./census { Year }
import ./history { Winters }
import ./playhead { Playhead }
import ./scene { Season }

const seconds_to_gather = 4.5

// The walk starts below zero, so that the herd is first seen grazing.
const before_setting_out = -0.15

var playhead = Playhead()
var elapsed = 0.0
var is_still = false
pub var is_grazing = false
var walked = before_setting_out

pub live year = @playhead.year
pub live is_playing = @playhead.is_playing

// Someone who has asked for less motion sees only the summers, and nothing sways or drifts.
pub live season = if @is_still { Season { year: @year } } else { Season.at(@playhead.time) }
pub live gathered = if @is_still { F64(Int(not @is_grazing)) } else { @walked }
pub live is_in_rows = @gathered > 0.7
pub live seconds = if @is_still { 0.0 } else { @elapsed }

// Calls `work` for ever, with the seconds that have passed since the frame before.
pub fn on_each_frame(work: fn(F64)) {
  var last_frame = await Window.next_frame()
  loop {
    @is_still = Window.matches_media("(prefers-reduced-motion: reduce)")
    now = await Window.next_frame()

    // A hidden tab gets no frames, and shouldn't skip ahead when it's shown again.
    work(min(now - last_frame, 250.0) / 1000.0)
    last_frame = now
  }
}

pub fn tick(passed: F64, winters: Winters) {
  @elapsed += passed
  stride = passed / seconds_to_gather
  @walked = if @is_grazing { max(@walked - stride, 0.0) } else { min(@walked + stride, 1.0) }
  @playhead.tick(passed, winters)
}

pub fn begin_again() {
  @playhead = Playhead()
  @is_grazing = false
  @walked = before_setting_out
}

pub fn graze_or_gather() { @is_grazing = not @is_grazing }

pub fn call_herd_in() { @is_grazing = false }

pub fn play() { @playhead.play() }

pub fn play_next_year() {
  @playhead.play()
  @playhead.step()
}

pub fn pause() { @playhead.pause() }

pub fn come_to_rest() { @playhead.come_to_rest() }

pub fn next_year() {
  @playhead.pause()
  @playhead.step()
}

pub fn previous_year() { @playhead.jump_to(max(@year - 1, 0)) }

pub fn jump_to(target: Year) { @playhead.jump_to(target) }
