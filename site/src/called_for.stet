// What a guide's rates call for in one year, as README.md and the editor's labels put it. The
// claims in census.stet judge the code by this, so it mustn't share that code's helpers or
// constants.
import ./herd { Group, Herd }
import ./rates { Rates, Weather }

// A whole number of animals stays as it is, and a fraction rounds either up or down.
spec fn is_rounded(animals: Int, ten_thousandths: Int) -> Bool {
  -10_000 < animals * 10_000 - ten_thousandths < 10_000
}

// Whether `left` is as many of `group` as should live through a winter that they enter at `age`.
pub spec fn are_survivors(
  left: Group,
  group: Group,
  age: Int,
  rates: Rates,
  weather: Weather,
) -> Bool {
  stage = if age == 0 { 0 } else if age <= 2 { 1 } else if age <= 10 { 2 } else { 3 }
  survival = rates.survival[stage]
  spared = if weather == :harsh { 100 - survival.harsh_toll } else { 100 }
  is_rounded(left.cows, group.cows * survival.cows * spared)
    and is_rounded(left.bulls, group.bulls * survival.bulls * spared)
}

pub spec fn has_grown_bull(herd: Herd) -> Bool {
  any age in 2..=15 { herd.groups[age].bulls > 0 }
}

pub spec fn adult_cows(herd: Herd) -> Int { herd.groups[3..=10].sum(group => group.cows) }

pub spec fn elder_cows(herd: Herd) -> Int { herd.groups[11..=15].sum(group => group.cows) }

// The calves that the grass allows the cows of `herd`, in ten-thousandths. It's all of those that
// it feeds with ease, and 25% of the rest.
pub spec fn allowed_by_grass(herd: Herd, rates: Rates) -> Int {
  conceived = adult_cows(herd) * rates.adult_births + elder_cows(herd) * rates.elder_births
  with_ease = rates.easily_fed_calves * 100
  if conceived <= with_ease {
    conceived * 100
  } else {
    with_ease * 100 + (conceived - with_ease) * 25
  }
}

// In millionths of a calf. The grass comes first, then the ceiling of 120, and then a harsh winter.
pub spec fn unrounded_calves(herd: Herd, rates: Rates, weather: Weather) -> Int {
  spared = if weather == :harsh { 100 - rates.births_lost_when_harsh } else { 100 }
  min(allowed_by_grass(herd, rates), 120 * 10_000) * spared
}

// Whether the cows of `herd` should bear this many calves, given that there was a bull.
pub spec fn are_calves(calves: Int, herd: Herd, rates: Rates, weather: Weather) -> Bool {
  -1_000_000 < calves * 1_000_000 - unrounded_calves(herd, rates, weather) < 1_000_000
}

// An odd calf is female in an odd year, and male in an even one.
pub spec fn are_half_female(calves: Group, year: Int) -> Bool {
  calves.cows == calves.bulls or calves.cows - calves.bulls == if year % 2 == 1 { 1 } else { -1 }
}
