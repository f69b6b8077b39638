import ./history { Plan, Winters }
import ./presets { Preset }
import ./samples { founders }

const settled = Preset.settled.plan()

fn notches_of(plan: Plan, harsh: [Winter], year: Year) -> List<Notch> {
  notches_in(Reruns(History(plan, Winters { harsh })), year)
}

test "there's no notch in a mild history, or before the first harsh winter" {
  expect notches_of(settled, [], 40).is_empty()
  expect notches_of(settled, [1], 0).is_empty()
  expect notches_of(settled, [40], 39).is_empty()
}

test "an echo names its winter, and not the year when the calves were due" {
  expect notches_of(settled, [1], 4)[0]
    == Notch { spot: Spot { year: 4, age: 0 }, missing: 12, winter: 1 }
}

test "the costliest winter is named, or the earliest of a tie, however they were picked" {
  history = History(settled, Winters { harsh: [1, 6] })
  (tied, uneven) = (Spot { year: 12, age: 2 }, Spot { year: 12, age: 6 })
  expect causes(Reruns(history), tied).map(cause => cause.gain) == [10, 10]
  expect causes(Reruns(history), uneven).map(cause => cause.gain) == [1, 16]

  notches = notches_of(settled, [1, 6], 12)
  expect notches.has(Notch { spot: tied, missing: 16, winter: 1 })
  expect notches.has(Notch { spot: uneven, missing: 19, winter: 6 })
  expect notches_of(settled, [6, 40, 1, 6], 12) == notches
}

test "a notch that either of two winters would have left alone is listed, and names neither" {
  expect notches_of(founders, [1, 2], 3)
    .has(Notch { spot: Spot { year: 3, age: 2 }, missing: 20, winter: none })
}

test "each notch names the winter that its card puts first" (
  plan: Plan,
  harsh: [Winter; 4],
  year: Year,
) {
  reruns = Reruns(History(plan, Winters { harsh }))
  for notch in notches_in(reruns, year) {
    on_card = causes(reruns, notch.spot).sorted_by(cause => -cause.gain)
    expect notch.winter == on_card.first()?.winter
  }
}
