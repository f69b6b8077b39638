import ./presets { Preset }
import ./samples { crowded_plan, founders, herd_of, teeming_plan }

test "a lost generation travels upward, and echoes when it would have calved" {
  history = History(founders, Winters { harsh: [1] })
  expect history.mild[1..=5].map(census => census.births.size()) == [20, 20, 20, 25, 30]
  expect history.actual[1..=5].map(census => census.births.size()) == [0, 20, 20, 20, 25]
  for age in 0..=15 { expect history.missing(Spot { year: 1 + age, age }) == 20 }
}

test "the settled herd shows a notch, a rebound, an echo and then a recovery" {
  history = History(Preset.settled.plan(), Winters { harsh: [1] })
  expect history.mild[1..].all(census => 45 <= census.births.size() <= 47)
  unborn = List.filled_by(last_year + 1, year => history.missing(Spot { year, age: 0 }))
  expect unborn[1..=12] == [37, 1, 6, 12, 9, 10, 10, 10, 10, 8, 6, 4]
  expect unborn[27..].sum() == 0
  expect history.mild[last_year].herd.size() - history.actual[last_year].herd.size() == 1
}

test "crowded grass leaves a quarter of the echo" {
  history = History(crowded_plan, Winters { harsh: [1] })
  expect history.actual[3].births.size() == 25 and history.mild[3].births.size() == 30
}

test "a fertile herd has an echo, and so has one that has grown to crowd its grass" {
  var fertile = Preset.settled.plan()
  fertile.rates.adult_births = 70
  early = History(fertile, Winters { harsh: [1] })
  for year in 2..=12 { expect early.missing(Spot { year, age: 0 }) > 0 }
  late = History(Preset.released.plan(), Winters { harsh: [25] })
  for year in 26..=36 { expect late.missing(Spot { year, age: 0 }) > 0 }
}

test "no spring has more than 120 calves, and a harsh winter takes its share of those" {
  history = History(teeming_plan, Winters { harsh: [3] })
  expect history.mild[1..=3].map(census => census.births.size()) == [100, 100, 120]
  expect history.actual[3].births.size() == 60
}

test "the ceiling is only reported where it cuts the births, and never for a starting herd" {
  for preset in Preset.all { expect first_year_at_ceiling(preset.plan()) is none }
  expect first_year_at_ceiling(teeming_plan) == 3

  // Exactly 120 calves aren't cut. A quarter of one more is, unless there's no bull.
  var plan = Plan { herd: herd_of([(8, 60, 1), (9, 60, 0)]), rates: teeming_plan.rates }
  plan.rates.easily_fed_calves = 120
  plan.rates.survival[0].cows = 0
  expect project(plan, Winters {})[1].births.size() == 120 and first_year_at_ceiling(plan) is none
  plan.herd.groups[7].cows = 1
  expect first_year_at_ceiling(plan) == 1
  plan.herd.groups[8].bulls = 0
  expect first_year_at_ceiling(plan) is none
}

test "an empty herd stays empty" (rates: Rates, winters: Winters) {
  expect project(Plan { herd: Herd {}, rates }, winters)[last_year].herd.size() == 0
}

test "a generation is in the pyramid from its birth until it's fifteen" {
  expect generation_in(5, 4) is none
  expect generation_in(5, 5) == Spot { year: 5, age: 0 }
  expect generation_in(-3, 12) == Spot { year: 12, age: 15 }
  expect generation_in(-3, 13) is none
}
