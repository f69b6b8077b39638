import ./presets { Preset }
import ./samples { herd_of, simple_rates }

const founders = Plan { herd: herd_of([(3, 40, 4)]), rates: simple_rates }

test "a lost generation travels upward, and echoes when it would have calved" {
  history = History(founders, Winters { harsh: [1] })
  expect history.mild[1..=5].map(census => census.births.size()) == [20, 20, 20, 25, 30]
  expect history.actual[1..=5].map(census => census.births.size()) == [0, 20, 20, 20, 25]
  for age in 0..=15 { expect history.missing(Spot { year: 1 + age, age }) == 20 }
}

test "the settled herd shows a notch, a rebound, an echo and then a recovery" {
  history = History(Preset.settled.plan(), Winters { harsh: [1] })
  expect history.mild[1..].all(census => census.births.size() == 44)
  expect history.missing(Spot { year: 1, age: 0 }) == 35
  expect history.missing(Spot { year: 2, age: 0 }) == 0
  expect history.missing(Spot { year: 4, age: 0 }) >= 8
  expect history.actual[last_year].herd == history.mild[last_year].herd
}

test "an empty herd stays empty" (rates: Rates, winters: Winters) {
  expect project(Plan { herd: Herd {}, rates }, winters)[last_year].herd.size() == 0
}

test "a generation is in the pyramid from its birth until it's fifteen" {
  expect generation_in(5, 4) is none
  expect generation_in(5, 5) == Spot { year: 5, age: 0 }
  expect generation_in(-3, 12) == Spot { year: 12, age: 15 }
  expect generation_in(-3, 13) is none
}
