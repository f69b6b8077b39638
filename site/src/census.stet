// One year in a herd's life: winter kills some, the rest grow a year older, and calves are born.
import ./called_for {
  adult_cows, allowed_by_grass, are_calves, are_half_female, are_survivors, elder_cows,
  has_grown_bull, unrounded_calves,
}
import ./herd { Age, Count, Group, Herd, Sex, age_count, most_in_a_row, oldest_age }
import ./rates { Rates, Weather, share_spared }

pub const last_year = 40
pub const youngest_sire = 2

// The calves have to fit in their row.
pub const most_calves = 2 * most_in_a_row

pub type Year = Int where 0 <= it <= last_year
type Calves = Int where 0 <= it <= most_calves

// The herd as it's counted in summer. `deaths` has each animal at the age it was the summer before.
pub data Census { herd: Herd, births: Group = Group {}, deaths: Herd = Herd {} }

// The rule that every year has to keep.
pub spec fn Census.follows(self, last: Herd) -> Bool {
  @herd.size() == last.size() + @births.size() - @deaths.size()
    and @herd.groups[0] == @births
    and @deaths.groups[oldest_age] == last.groups[oldest_age]
    and every age in 0..oldest_age {
      @herd.groups[age + 1].cows == last.groups[age].cows - @deaths.groups[age].cows
        and @herd.groups[age + 1].bulls == last.groups[age].bulls - @deaths.groups[age].bulls
    }
}

// The year's births and deaths are the ones that the rates call for.
pub spec fn Census.keeps_rates(
  self,
  last: Herd,
  rates: Rates,
  year: Int,
  weather: Weather,
) -> Bool {
  calves = @births.cows + @births.bulls
  (if has_grown_bull(last) { are_calves(calves, @herd, rates, weather) } else { calves == 0 })
    and are_half_female(@births, year)
    and every age in 0..oldest_age {
      are_survivors(@herd.groups[age + 1], last.groups[age], age, rates, weather)
    }
}

pub fn next_census(last: Herd, rates: Rates, year: Year, weather: Weather) -> Census {
  claim never panics
  claim result.follows(last)
  claim result.keeps_rates(last, rates, year, weather)

  // However the fractions round, every calf has a mother of its own.
  claim result.births.size() <= adult_cows(result.herd) + elder_cows(result.herd)

  (older, deaths) = pass_winter(last, rates, year, weather)
  calves = if has_sire(last) { calves_born(older, rates, year, weather) } else { 0 }
  births = split_by_sex(calves, year)
  var herd = older
  herd.groups[0] = births
  Census { herd, births, deaths }
}

// Returns the survivors, each a year older, and the dead.
fn pass_winter(last: Herd, rates: Rates, year: Year, weather: Weather) -> (Herd, Herd) {
  claim Census { herd: result.0, deaths: result.1 }.follows(last)
  claim every age in 0..oldest_age {
    result.0.groups[age + 1] == surviving_group(last.groups[age], age, rates, year, weather)
  }

  var older = Herd {}, deaths = Herd {}
  for age in 0..oldest_age {
    invariant older.size() + deaths.size() == last.groups[..age].sum(group => group.size())
    invariant older.groups[0] == Group {}

    group = last.groups[age]
    left = surviving_group(group, age, rates, year, weather)
    older.groups[age + 1] = left
    deaths.groups[age] = Group { cows: group.cows - left.cows, bulls: group.bulls - left.bulls }
  }

  deaths.groups[oldest_age] = last.groups[oldest_age]
  (older, deaths)
}

fn surviving_group(group: Group, age: Age, rates: Rates, year: Year, weather: Weather) -> Group {
  claim are_survivors(result, group, age, rates, weather)

  Group {
    cows: survivors(group.cows, rates.chance_to_live(age, :cow, weather), luck(year, age, :cow)),
    bulls: survivors(
      group.bulls,
      rates.chance_to_live(age, :bull, weather),
      luck(year, age, :bull),
    ),
  }
}

type Luck = Int where 0 <= it < 100

// The hundredths of an animal to add before rounding down. Rounding to the nearest would make a
// small group immortal. These spread evenly over a generation's life, and don't depend on the
// weather, so two histories of one herd differ only because of their winters.
fn luck(year: Year, age: Age, sex: Sex) -> Luck { (year * 37 + age * 24 + Int(sex) * 50) % 100 }

fn survivors(count: Count, chance: Int, luck: Luck) -> Count {
  require 0 <= chance <= 10_000
  claim result <= count
  claim (result * 10_000 - count * chance).abs() < 10_000

  (count * chance + luck * 100) / 10_000
}

// Calves are fathered the summer before they're born.
pub fn has_sire(herd: Herd) -> Bool {
  claim result == has_grown_bull(herd)

  herd.groups[youngest_sire..].any(group => group.bulls > 0)
}

fn calves_born(mothers: Herd, rates: Rates, year: Year, weather: Weather) -> Calves {
  claim result <= adult_cows(mothers) + elder_cows(mothers)
  claim are_calves(result, mothers, rates, weather)

  ten_thousandths = min(fed_calves(mothers, rates), most_calves * 10_000)
  spared = share_spared(rates.births_lost_when_harsh, weather)
  (ten_thousandths * spared + luck(year, 0, :cow) * 10_000) / 1_000_000
}

// Whether the ceiling cut the births of `herd`, which was `last` the summer before.
pub fn is_cut_by_ceiling(last: Herd, herd: Herd, rates: Rates) -> Bool {
  has_sire(last) and fed_calves(herd, rates) > most_calves * 10_000
}

// In ten-thousandths of a calf. Beyond those that the grass feeds with ease, one in four is born.
fn fed_calves(mothers: Herd, rates: Rates) -> Size {
  claim result == allowed_by_grass(mothers, rates)

  expected = expected_calves(mothers, rates) * 100
  with_ease = min(expected, rates.easily_fed_calves * 10_000)
  with_ease + (expected - with_ease) / 4
}

// In hundredths of a calf.
fn expected_calves(mothers: Herd, rates: Rates) -> Size {
  claim result == expected_below(mothers, rates, age_count)
  claim result
    == adult_cows(mothers) * rates.adult_births + elder_cows(mothers) * rates.elder_births

  var total = 0
  for age in 0..age_count {
    total += mothers.groups[age].cows * rates.chance_to_calve(age)
  }

  total
}

spec fn expected_below(mothers: Herd, rates: Rates, age: Size) -> Int {
  require age <= age_count

  if age == 0 { return 0 }
  expected_below(mothers, rates, age - 1)
    + mothers.groups[age - 1].cows * rates.chance_to_calve(age - 1)
}

// An odd calf is female in odd years, and male in even ones.
fn split_by_sex(calves: Calves, year: Year) -> Group {
  claim result.size() == calves

  cows = (calves + year % 2) / 2
  Group { cows, bulls: calves - cows }
}

// Fractions round the same way in any weather, so rounding alone never makes a notch.
pub proof fn harmless_winter_changes_nothing(last: Herd, rates: Rates, year: Year) {
  require rates.births_lost_when_harsh == 0
  require every survival in rates.survival { survival.harsh_toll == 0 }
  claim next_census(last, rates, year, :harsh).herd == next_census(last, rates, year, :mild).herd

  (harsh, mild) =
    (pass_winter(last, rates, year, :harsh).0, pass_winter(last, rates, year, :mild).0)
  prove every age in 0..oldest_age { harsh.groups[age + 1] == mild.groups[age + 1] }
  prove calves_born(harsh, rates, year, :harsh) == calves_born(mild, rates, year, :mild)
}

// However crowded the grass, it can't hide a missing mother. Only the ceiling can, or a winter that
// takes every birth.
pub proof fn one_more_cow_means_more_calves(
  fewer: Herd,
  more: Herd,
  rates: Rates,
  weather: Weather,
  age: Age,
) {
  require 3 <= age <= 10 and rates.adult_births > 0 or age >= 11 and rates.elder_births > 0
  require every other in 0..age_count {
    more.groups[other].cows == fewer.groups[other].cows + if other == age { 1 } else { 0 }
  }

  require unrounded_calves(fewer, rates, :mild) < 120 * 1_000_000
  require weather == :mild or rates.births_lost_when_harsh < 100
  claim unrounded_calves(fewer, rates, weather) < unrounded_calves(more, rates, weather)
}

// Who survives in one age group doesn't depend on the rest of the herd.
pub proof fn equal_groups_stay_equal(
  one: Herd,
  other: Herd,
  rates: Rates,
  year: Year,
  weather: Weather,
  age: Age,
) {
  require age < oldest_age
  claim if one.groups[age] == other.groups[age] {
    next_census(one, rates, year, weather).herd.groups[age + 1]
      == next_census(other, rates, year, weather).herd.groups[age + 1]
  }
}

// In the same weather, one herd only has more calves than another if it had a sire. If both had
// one, it has more cows of some age that calves.
pub proof fn more_calves_take_more_parents(
  one: Herd,
  other: Herd,
  rates: Rates,
  year: Year,
  weather: Weather,
) {
  spec fewer = next_census(one, rates, year, weather).herd
  spec more = next_census(other, rates, year, weather).herd

  require fewer.groups[0].size() < more.groups[0].size()

  claim has_grown_bull(other)
  claim if has_grown_bull(one) {
    any age in 0..age_count {
      rates.chance_to_calve(age) > 0 and fewer.groups[age].cows < more.groups[age].cows
    }
  }

  mothers = pass_winter(one, rates, year, weather).0
  others = pass_winter(other, rates, year, weather).0

  if has_no_more_mothers(others, mothers, rates) {
    more_mothers_expect_more(others, mothers, rates, age_count)
    prove calves_born(others, rates, year, weather) <= calves_born(mothers, rates, year, weather)
  }
}

// A herd that's no smaller, in weather that's no worse, is still no smaller a year later.
pub proof fn milder_year_leaves_more(
  small: Herd,
  large: Herd,
  rates: Rates,
  year: Year,
  worse: Weather,
  better: Weather,
) {
  require small.fits_in(large) and (better == :mild or worse == :harsh)
  claim next_census(small, rates, year, worse).herd
    .fits_in(next_census(large, rates, year, better).herd)

  fewer = pass_winter(small, rates, year, worse).0
  more = pass_winter(large, rates, year, better).0
  prove every age in 0..oldest_age { fewer.groups[age + 1].fits_in(more.groups[age + 1]) } by {
    more_survive(small.groups[age], large.groups[age], age, rates, year, worse, better)
  }

  more_mothers_expect_more(fewer, more, rates, age_count)
  prove calves_born(fewer, rates, year, worse) <= calves_born(more, rates, year, better)
}

proof fn more_survive(
  small: Group,
  large: Group,
  age: Age,
  rates: Rates,
  year: Year,
  worse: Weather,
  better: Weather,
) {
  require small.fits_in(large) and (better == :mild or worse == :harsh)
  claim surviving_group(small, age, rates, year, worse)
    .fits_in(surviving_group(large, age, rates, year, better))
}

spec fn has_no_more_mothers(herd: Herd, other: Herd, rates: Rates) -> Bool {
  every age in 0..age_count {
    rates.chance_to_calve(age) == 0 or herd.groups[age].cows <= other.groups[age].cows
  }
}

proof fn more_mothers_expect_more(fewer: Herd, more: Herd, rates: Rates, age: Size) {
  require has_no_more_mothers(fewer, more, rates) and age <= age_count
  claim expected_below(fewer, rates, age) <= expected_below(more, rates, age)

  if age > 0 { more_mothers_expect_more(fewer, more, rates, age - 1) }
}
