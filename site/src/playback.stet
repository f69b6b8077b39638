// Playing through the years, and walking a lesson's stops. Unlike the clock, this knows of the
// winters, the lesson and the notch that's followed.
import ./clock
import ./exhibit
import ./focus
import ./history { Spot, Winter }
import ./lesson { Stop }

task run {
  await clock.on_each_frame(seconds => heeding_stops(() => clock.tick(seconds, exhibit.winters)))
}

pub fn play_or_pause() {
  if clock.is_playing { clock.pause() } else { heeding_stops(() => clock.play()) }
}

// Makes the coming winter harsh, and plays on through it.
pub fn send_winter() {
  exhibit.add_winter(Winter.of(clock.year + 1) else return)
  clock.call_herd_in()
  heeding_stops(() => clock.play_next_year())
}

// Playing sets out from a stop, and pauses at any other that it comes to.
fn heeding_stops(play: fn()) {
  came_from = clock.year
  play()
  if clock.year == came_from { return }
  stop = exhibit.unchanged_lesson?.stop_in(clock.year) else return
  clock.pause()
  follow_notch_of(stop)
}

pub fn go_to_stop(stop: Stop) {
  clock.jump_to(stop.year)
  follow_notch_of(stop)
}

fn follow_notch_of(stop: Stop) {
  focus.dismiss()
  if stop.age is some(age) { focus.follow(Spot { year: stop.year, age }) }
}
