// Which year is on show, and how the picture catches up with it.
import ./census { Year, last_year }
import ./history { Winters }

const seconds_at_rest = 0.7
const seconds_for_mild_year = 1.3
const seconds_for_harsh_year = 4.0

// `time` is the year that's drawn, which is a fraction while the animals are on their way.
pub type Playhead {
  pub readonly year: Year = 0,
  pub readonly time: F64 = 0.0,
  pub readonly is_playing: Bool = false,
  is_hurrying: Bool = false,
  seconds_rested: F64 = 0.0,
}

pub fn Playhead.new() -> Playhead { Playhead {} }

// After the last year, this plays from the start again.
pub fn Playhead.play(edit self) {
  if @year == last_year { self = Playhead {} } else { @seconds_rested = seconds_at_rest }
  @is_playing = true
}

pub fn Playhead.pause(edit self) { @is_playing = false }

// Lives through the next year at its own pace.
pub fn Playhead.step(edit self) {
  if @year < last_year { @year += 1 }
  if @year == last_year { @is_playing = false }
  @is_hurrying = false
  @seconds_rested = 0.0
}

// Pauses, and has the picture hurry to the year on show.
pub fn Playhead.come_to_rest(edit self) {
  @is_playing = false
  @is_hurrying = true
}

pub fn Playhead.jump_to(edit self, year: Year) {
  @year = year
  @come_to_rest()
}

pub fn Playhead.tick(edit self, seconds: F64, winters: Winters) {
  gap = F64(@year) - @time
  if gap != 0.0 {
    distance = seconds * @years_a_second(gap, winters)
    @time = if distance >= gap.abs() { F64(@year) } else { @time + distance * gap.sign() }
  } else if @is_playing {
    @seconds_rested += seconds
    if @seconds_rested >= seconds_at_rest { @step() }
  }
}

fn Playhead.years_a_second(self, gap: F64, winters: Winters) -> F64 {
  if @is_hurrying or not (0.0 < gap <= 1.0) { return 3.0 + 5.0 * gap.abs() }
  1.0
    / if winters.weather(@year) is :harsh { seconds_for_harsh_year } else { seconds_for_mild_year }
}
