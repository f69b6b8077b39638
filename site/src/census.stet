// One year in a herd's life: winter kills some, the rest grow a year older, and calves are born.
import ./herd { Age, Count, Group, Herd, Sex, age_count, oldest_age }
import ./rates { CalfLimit, Rates, Weather, share_spared }

pub const last_year = 40

pub type Year = Int where 0 <= it <= last_year

// The herd as it's counted in summer. `deaths` has each animal at the age it was the summer before.
pub data Census { herd: Herd, births: Group = Group {}, deaths: Herd = Herd {} }

// The rule that every year has to keep.
pub spec fn Census.follows(self, last: Herd) -> Bool {
  @herd.size() == last.size() + @births.size() - @deaths.size()
    and @herd.groups[0] == @births
    and @deaths.groups[oldest_age] == last.groups[oldest_age]
    and every age in 0..oldest_age {
      @herd.groups[age + 1].cows == last.groups[age].cows - @deaths.groups[age].cows
        and @herd.groups[age + 1].bulls == last.groups[age].bulls - @deaths.groups[age].bulls
    }
}

pub fn next_census(last: Herd, rates: Rates, year: Year, weather: Weather) -> Census {
  claim result.follows(last)

  var herd = Herd {}, deaths = Herd {}
  for age in 0..oldest_age {
    invariant herd.size() + deaths.size() == last.groups[..age].sum(group => group.size())
    invariant herd.groups[0] == Group {}

    group = last.groups[age]
    cows = survivors(group.cows, rates.chance_to_live(age, :cow, weather), luck(year, age, :cow))
    bulls =
      survivors(group.bulls, rates.chance_to_live(age, :bull, weather), luck(year, age, :bull))
    herd.groups[age + 1] = Group { cows, bulls }
    deaths.groups[age] = Group { cows: group.cows - cows, bulls: group.bulls - bulls }
  }

  deaths.groups[oldest_age] = last.groups[oldest_age]
  calves = if has_sire(last) { calves_born(herd, rates, year, weather) } else { 0 }
  births = split_by_sex(calves, year)
  herd.groups[0] = births
  Census { herd, births, deaths }
}

type Luck = Int where 0 <= it < 100

// The hundredths of an animal to add before rounding down. Rounding to the nearest would make a
// small group immortal. These spread evenly over a generation's life, and don't depend on the
// weather, so two histories of one herd differ only because of their winters.
fn luck(year: Year, age: Age, sex: Sex) -> Luck { (year * 37 + age * 24 + Int(sex) * 50) % 100 }

fn survivors(count: Count, chance: Int, luck: Luck) -> Count {
  require 0 <= chance <= 10_000
  claim result <= count
  claim (result * 10_000 - count * chance).abs() < 10_000

  (count * chance + luck * 100) / 10_000
}

// Calves are fathered the summer before they're born, by a bull of two or more.
fn has_sire(herd: Herd) -> Bool { herd.groups[2..].any(group => group.bulls > 0) }

fn calves_born(mothers: Herd, rates: Rates, year: Year, weather: Weather) -> CalfLimit {
  claim result <= rates.calf_limit

  hundredths = min(expected_calves(mothers, rates), rates.calf_limit * 100)
  spared = share_spared(rates.births_lost_when_harsh, weather)
  (hundredths * spared + luck(year, 0, :cow) * 100) / 10_000
}

// In hundredths of a calf.
fn expected_calves(mothers: Herd, rates: Rates) -> Size {
  var total = 0
  for age in 0..age_count {
    total += mothers.groups[age].cows * rates.chance_to_calve(age)
  }

  total
}

// An odd calf is female in odd years, and male in even ones.
fn split_by_sex(calves: CalfLimit, year: Year) -> Group {
  claim result.size() == calves

  cows = (calves + year % 2) / 2
  Group { cows, bulls: calves - cows }
}
