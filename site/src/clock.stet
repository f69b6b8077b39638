// The page's passing time.
import ./census { Year }
import ./exhibit
import ./focus
import ./history { Spot, Winter }
import ./lesson { Stop }
import ./playhead { Playhead }
import ./scene { Season }

const seconds_to_gather = 4.5

// The walk starts below zero, so that the herd is first seen grazing.
const before_setting_out = -0.15

var playhead = Playhead()
var elapsed = 0.0
var is_still = false
pub var is_grazing = false
var walked = before_setting_out

pub live year = @playhead.year
pub live is_playing = @playhead.is_playing

// Someone who has asked for less motion sees only the summers, and nothing sways or drifts.
pub live season = if @is_still { Season { year: @year } } else { Season.at(@playhead.time) }
pub live gathered = if @is_still { F64(Int(not @is_grazing)) } else { @walked }
pub live is_in_rows = @gathered > 0.7
pub live seconds = if @is_still { 0.0 } else { @elapsed }

task run {
  var last_frame = await Window.next_frame()
  loop {
    @is_still = Window.matches_media("(prefers-reduced-motion: reduce)")
    now = await Window.next_frame()

    // A hidden tab gets no frames, and shouldn't skip ahead when it's shown again.
    passed = min(now - last_frame, 250.0) / 1000.0
    last_frame = now
    @elapsed += passed
    stride = passed / seconds_to_gather
    @walked = if @is_grazing { max(@walked - stride, 0.0) } else { min(@walked + stride, 1.0) }
    before = @playhead.year
    @playhead.tick(passed, exhibit.winters)
    pause_at_stop(before)
  }
}

// Playing sets out from a stop, and pauses at any other that it comes to.
fn pause_at_stop(came_from: Year) {
  if @year == came_from { return }
  stop = exhibit.unchanged_lesson?.stop_in(@year) else return
  @playhead.pause()
  follow_notch_of(stop)
}

fn follow_notch_of(stop: Stop) {
  focus.dismiss()
  if stop.age is some(age) { focus.follow(Spot { year: stop.year, age }) }
}

pub fn go_to_stop(stop: Stop) {
  @playhead.jump_to(stop.year)
  follow_notch_of(stop)
}

pub fn begin_again() {
  @playhead = Playhead()
  @is_grazing = false
  @walked = before_setting_out
}

pub fn graze_or_gather() { @is_grazing = not @is_grazing }

pub fn play_or_pause() {
  before = @playhead.year
  if @is_playing { @playhead.pause() } else { @playhead.play() }
  pause_at_stop(before)
}

// Makes the coming winter harsh, and plays on through it.
pub fn send_winter() {
  before = @playhead.year
  exhibit.add_winter(Winter.of(before + 1) else return)
  @is_grazing = false
  @playhead.play()
  @playhead.step()
  pause_at_stop(before)
}

pub fn next_year() {
  @playhead.pause()
  @playhead.step()
}

pub fn previous_year() { @playhead.jump_to(max(@year - 1, 0)) }

pub fn jump_to(target: Year) { @playhead.jump_to(target) }
