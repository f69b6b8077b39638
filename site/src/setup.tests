import ./samples { settled_with }

test "a setup matches only if its herd, rates and winters all do, in whatever order" {
  saved = settled_with([1, 6])
  expect settled_with([6, 1]).matches(saved)
  expect not settled_with([6]).matches(saved) and not settled_with([1, 6, 40]).matches(saved)

  var other_herd = copy saved, other_rates = copy saved
  other_herd.plan.herd.groups[15].bulls = 0
  other_rates.plan.rates.easily_fed_calves = 45
  expect not other_herd.matches(saved) and not other_rates.matches(saved)
}

test "undoing a fresh start brings back harsh and mild winters, and keeps those changed since" {
  (before, start, now) =
    (settled_with([6, 7, 20]), settled_with([1, 6, 7]), settled_with([1, 6, 9]))
  expect now.with_restored(before, start).matches(settled_with([6, 9, 20]))
}
