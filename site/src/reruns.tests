import ./history { Winters }
import ./samples { founders }

test "a winter's gain is what removing it alone gives back, and a mild one has none" {
  reruns = Reruns(History(founders, Winters { harsh: [1, 6] }))

  // Winter 1 took the 10 females and 10 males of that spring, and so 5 of year 4's calves.
  lost = Spot { year: 8, age: 7 }
  expect Sex.all.map(sex => Int(reruns.loss(1, lost, sex))) == [10, 10]
  expect reruns.gain(1, lost) == 20 and reruns.gain(1, Spot { year: 4, age: 0 }) == 5
  expect reruns.gain(6, lost) == 0 and reruns.gain(2, lost) == 0
}
