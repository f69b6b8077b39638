import ./history { Plan, Winters }
import ./presets { Preset }
import ./reruns { Reruns }
import ./samples { herd_of, simple_rates }
import ./tracing { trace_back }

test "mothers aren't marked once only males of their age are missing" {
  history = History(Preset.released.plan(), Winters { harsh: [1] })
  marked = missing_parents(history, trace_back(Reruns(history), Spot { year: 11, age: 8 }))
  expect marked == Parents { spot: Spot { year: 11, age: 11 }, sex: :cow }
  expect history.missing(Spot { year: 12, age: 12 }) > 0
  expect missing_parents(history, trace_back(Reruns(history), Spot { year: 12, age: 9 })) is none
}

test "of two echoes, the one that cost more calves has its mothers marked" {
  // Winter 1 takes the 10 females of year 1. Winter 5 takes the 10 of year 4 and the 13 of year 5.
  plan = Plan { herd: herd_of([(2, 40, 4)]), rates: simple_rates }
  history = History(plan, Winters { harsh: [1, 5] })
  traced = trace_back(Reruns(history), Spot { year: 8, age: 0 })
  expect traced.threads.map(thread => thread.harm) == [:too_few_mothers(10), :too_few_mothers(23)]
  expect missing_parents(history, traced) == Parents { spot: Spot { year: 8, age: 3 }, sex: :cow }
}

test "cows who died long after a calving aren't marked as its missing mothers" {
  var plan = Preset.aging.plan()
  plan.rates.births_lost_when_harsh = 5
  plan.rates.survival[0].harsh_toll = 5
  history = History(plan, Winters { harsh: [1, 13] })

  // The calves of year 6 lacked a mother who was born in year 1. By year 10 she'd have died anyway.
  mothers = Spot { year: 10, age: 9 }
  expect history.group(mothers).cows == history.mild_group(mothers).cows
  expect missing_parents(history, trace_back(Reruns(history), Spot { year: 9, age: 3 }))
    == Parents { spot: Spot { year: 9, age: 8 }, sex: :cow }
  expect missing_parents(history, trace_back(Reruns(history), Spot { year: 13, age: 7 })) is none
}
