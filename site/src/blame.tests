import ./history { Plan }
import ./presets { Preset }
import ./rates { Rates, Survival }
import ./samples { founders, herd_of, simple_rates }

test "a winter that an age group came through unharmed isn't blamed" {
  history = History(founders, Winters { harsh: [6, 1] })
  expect causes(Reruns(history), Spot { year: 8, age: 7 }) == [Cause { winter: 1, gain: 20 }]
  expect causes(Reruns(history), Spot { year: 8, age: 6 }).is_empty()
}

test "a winter is blamed for an echo, though it came before those calves were born" {
  history = History(founders, Winters { harsh: [1] })
  expect causes(Reruns(history), Spot { year: 4, age: 0 }) == [Cause { winter: 1, gain: 5 }]
}

test "if either of two winters would have emptied the group alone, neither is blamed" {
  history = History(founders, Winters { harsh: [1, 2] })
  expect history.missing(Spot { year: 3, age: 2 }) == 20
  expect causes(Reruns(history), Spot { year: 3, age: 2 }).is_empty()
}

test "two winters that each halve a group are both blamed, for less than the whole notch" {
  var rates = Rates { ..simple_rates, births_lost_when_harsh: 50 }
  rates.survival[0] = Survival { cows: 100, bulls: 100, harsh_toll: 50 }
  history = History(Plan { herd: herd_of([(3, 48, 4)]), rates }, Winters { harsh: [2, 1] })
  spot = Spot { year: 2, age: 1 }
  expect history.missing(spot) == 18
  expect causes(Reruns(history), spot)
    == [Cause { winter: 1, gain: 6 }, Cause { winter: 2, gain: 6 }]
}

test "winters are blamed in order and once each, however they were picked" {
  history = History(Preset.settled.plan(), Winters { harsh: [3, 1, 40, 3, 1] })
  expect causes(Reruns(history), Spot { year: 3, age: 2 }).map(cause => Int(cause.winter)) == [1, 3]
}
