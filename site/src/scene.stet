// Turns a history into the bars and figures of one frame. Nothing is kept from frame to frame, so
// the picture can't drift from the counts, however time is wound back and forth.
import ./census { Year, last_year }
import ./herd { Herd, Sex, age_count }
import ./history { History, Winters, generation_in }
import ./motion { ease, mix }

// A moment in the year that leads up to the summer of `year`. Its `progress` is 1 on arrival.
pub data Season { year: Year, progress: F64 = 1.0 }

pub fn Season.at(time: F64) -> Season {
  year = time.ceil().to_int_clamped(0, last_year)
  Season { year, progress: time - F64(year - 1) }
}

// These three run from 0 to 1, one after another.
pub fn Season.dying(self) -> F64 { ease(@progress, 0.1, 0.4) }
pub fn Season.climbing(self) -> F64 { ease(@progress, 0.4, 0.9) }
pub fn Season.calving(self) -> F64 { ease(@progress, 0.6, 1.0) }

// The row that a generation is on, or a fraction as it climbs from one to the next.
pub fn Season.level_of(self, birth_year: Int) -> F64 { F64(@year - birth_year - 1) + @climbing() }

// How deep the snow lies, from 0 to 1.
pub fn Season.snow(self, winters: Winters) -> F64 {
  if winters.weather(@year) is :mild { return 0.0 }
  ease(@progress, 0.0, 0.12) - ease(@progress, 0.5, 0.85)
}

// How many animals there are, and how many there would be after only mild years.
pub data Tally { alive: Int = 0, mild: Int = 0 }

// The living stand nearest the aisle, and the ghosts of the missing beyond them.
pub fn Tally.fills(self, place: Int, is_ghost: Bool) -> Bool {
  if is_ghost { @alive <= place < @mild } else { place < @alive }
}

// The cows or the bulls of one generation, which is `age` in the season's summer. Those who die of
// old age have a bar too, one above the oldest.
pub data Bar { season: Season, age: Int, sex: Sex, before: Tally, after: Tally }

spec fn count_in(herd: Herd, age: Int, sex: Sex) -> Int {
  group = herd.groups.get(age) else return 0
  if sex == :cow { group.cows } else { group.bulls }
}

// The bars are in the order to draw them, from the top down.
pub fn bars(history: History, season: Season) -> List<Bar> {
  // Every row is drawn on both sides, and comes to rest at that summer's count.
  claim result.size == 2 * (age_count + 1)
  claim every i, bar in result {
    bar.age == age_count - i / 2 and (bar.sex == :cow) == (i % 2 == 0)
  }

  claim every bar in result {
    bar.after.alive == count_in(history.actual[season.year].herd, bar.age, bar.sex)
      and bar.after.mild == count_in(history.mild[season.year].herd, bar.age, bar.sex)
  }

  // It sets out from the last summer's count of the row below.
  claim every bar in result {
    if season.year > 0 {
      bar.before.alive == count_in(history.actual[season.year - 1].herd, bar.age - 1, bar.sex)
        and bar.before.mild == count_in(history.mild[season.year - 1].herd, bar.age - 1, bar.sex)
    }
  }

  var found = List<Bar>()
  for age in reverse 0..=age_count {
    birth_year = season.year - age
    for sex in Sex.all {
      before = tally(history, birth_year, season.year - 1, sex)
      after = tally(history, birth_year, season.year, sex)
      found.push(Bar { season, age, sex, before, after })
    }
  }

  found
}

fn tally(history: History, birth_year: Int, year: Int, sex: Sex) -> Tally {
  spot = generation_in(birth_year, Year.of(year) else return Tally {}) else return Tally {}
  Tally { alive: history.group(spot).count(sex), mild: history.mild_group(spot).count(sex) }
}

// How far the bar has gone from `before` to `after`.
pub fn Bar.change(self) -> F64 {
  if @age == 0 { @season.calving() } else { @season.dying() }
}

pub fn Bar.birth_year(self) -> Int { @season.year - @age }

pub fn Bar.level(self) -> F64 { @season.level_of(@birth_year()) }

pub fn Bar.length(self) -> F64 { mix(F64(@before.alive), F64(@after.alive), @change()) }

pub fn Bar.mild_length(self) -> F64 { mix(F64(@before.mild), F64(@after.mild), @change()) }

pub fn Bar.gap_length(self) -> F64 { @mild_length() - @length() }

pub fn Bar.has_gap(self) -> Bool { @gap_length() >= 0.5 }

// Whether a point is on the bar as it's drawn now, or on the count that's written past its end.
// The count of a gap is as wide as `count_reach` animals.
pub fn Bar.covers(self, level: F64, reach: F64, count_reach: F64) -> Bool {
  beyond = if @has_gap() { max(count_reach, 2.0) } else { 2.0 }
  @mild_length() > 0.0 and 0.0 <= level - @level() < 1.0 and reach <= @mild_length() + beyond
}
