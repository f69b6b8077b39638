// A herd's forty years under a choice of harsh winters, beside the same herd in mild ones.
import json { Json }
import ./called_for { allowed_by_grass, has_grown_bull }
import ./census { Census, Year, is_cut_by_ceiling, last_year, next_census }
import ./herd { Age, Group, Herd }
import ./rates { Rates, Weather }

// All that a guide enters.
pub data Plan is Json { herd: Herd, rates: Rates }

// Winter N comes just before the summer of year N, so year 0 has none.
pub type Winter = Int where 1 <= it <= last_year

pub data Winters is Json { harsh: List<Winter> = [] }

pub fn Winters.weather(self, year: Year) -> Weather {
  claim (result == :harsh) == any winter in @harsh { winter == year }

  if @harsh.any(winter => winter == year) { :harsh } else { :mild }
}

pub fn Winters.without(self, winter: Winter) -> Winters {
  claim every year: Year {
    result.weather(year) == if year == winter { :mild } else { @weather(year) }
  }

  Winters { harsh: @harsh.filter(other => other != winter) }
}

pub fn Winters.plus(self, winter: Winter) -> Winters {
  claim every year: Year {
    result.weather(year) == if year == winter { :harsh } else { @weather(year) }
  }

  Winters { harsh: @without(winter).harsh + [winter] }
}

// What the herd is in a given year. The claims about notches are stated in terms of this.
pub spec fn herd_in(plan: Plan, winters: Winters, year: Year) -> Herd {
  if year == 0 { return plan.herd }
  next_census(herd_in(plan, winters, year - 1), plan.rates, year, winters.weather(year)).herd
}

// Returns a census for each year.
pub fn project(plan: Plan, winters: Winters) -> List<Census> {
  claim result.size == last_year + 1 and result[0] == Census { herd: plan.herd }
  claim every year in 1..=last_year { result[year].follows(result[year - 1].herd) }
  claim every year in 1..=last_year {
    result[year].keeps_rates(result[year - 1].herd, plan.rates, year, winters.weather(year))
  }

  claim every year in 0..=last_year { result[year].herd == herd_in(plan, winters, year) }

  var years: List<Census> = [Census { herd: plan.herd }]
  for year in 1..=last_year {
    years.push(next_census(years[year - 1].herd, plan.rates, year, winters.weather(year)))
  }

  years
}

// Whether the mild herd would have more than 120 calves that spring, were there no ceiling.
spec fn passes_ceiling(plan: Plan, year: Year) -> Bool {
  year > 0
    and has_grown_bull(herd_in(plan, Winters {}, year - 1))
    and allowed_by_grass(herd_in(plan, Winters {}, year), plan.rates) > 120 * 10_000
}

// The first year in which the ceiling cuts the mild herd's births.
pub fn first_year_at_ceiling(plan: Plan) -> Year? {
  claim if result is some(first) {
    passes_ceiling(plan, first) and every year in 0..first { not passes_ceiling(plan, year) }
  } else {
    every year: Year { not passes_ceiling(plan, year) }
  }

  years = project(plan, Winters {})
  for year in 1..=last_year {
    if is_cut_by_ceiling(years[year - 1].herd, years[year].herd, plan.rates) { return year }
  }

  none
}

// Every count that the page shows comes from one of these.
pub type History {
  pub readonly plan: Plan,
  pub readonly winters: Winters,
  pub readonly actual: List<Census>,
  pub readonly mild: List<Census>,
}
  claim @actual.size == last_year + 1 and @mild.size == last_year + 1
  claim every year in 1..=last_year { @actual[year].follows(@actual[year - 1].herd) }
  claim every year in 1..=last_year { @mild[year].follows(@mild[year - 1].herd) }
  claim every year in 1..=last_year {
    @actual[year].keeps_rates(@actual[year - 1].herd, @plan.rates, year, @winters.weather(year))
  }
  claim every year in 1..=last_year {
    @mild[year].keeps_rates(@mild[year - 1].herd, @plan.rates, year, :mild)
  }
  claim every year in 0..=last_year { @actual[year].herd == herd_in(@plan, @winters, year) }
  claim every year in 0..=last_year { @mild[year].herd == herd_in(@plan, Winters {}, year) }

pub fn History.new(plan: Plan, winters: Winters) -> History {
  claim never panics
  claim terminates
  claim result.plan == plan and result.winters == winters

  History { plan, winters, actual: project(plan, winters), mild: project(plan, Winters {}) }
}

// One age group in one year.
pub data Spot { year: Year, age: Age }

// This is negative for the older animals of the first herd.
pub fn Spot.birth_year(self) -> Int {
  claim result + @age == @year

  @year - @age
}

// Where the generation born in `birth_year` is in `year`, if it's in the pyramid then.
pub fn generation_in(birth_year: Int, year: Year) -> Spot? {
  claim (result is not none) == (0 <= year - birth_year <= 15)
  claim if result is some(spot) { spot.year == year and spot.age == year - birth_year }

  Spot { year, age: try Age.of(year - birth_year) }
}

pub fn History.group(self, spot: Spot) -> Group { @actual[spot.year].herd.groups[spot.age] }

pub fn History.mild_group(self, spot: Spot) -> Group { @mild[spot.year].herd.groups[spot.age] }

// An age group has a notch if this is above zero.
pub fn History.missing(self, spot: Spot) -> Int {
  spec usual = herd_in(@plan, Winters {}, spot.year).groups[spot.age]
  spec left = herd_in(@plan, @winters, spot.year).groups[spot.age]
  claim result == usual.cows + usual.bulls - left.cows - left.bulls

  @mild_group(spot).size() - @group(spot).size()
}
