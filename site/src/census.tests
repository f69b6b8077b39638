import ./rates { CalfCount, Survival }
import ./samples { crowded_rates, herd_of, simple_rates }

const varied_rates = Rates {
  survival: [
    Survival { cows: 50, bulls: 40, harsh_toll: 50 },
    Survival { cows: 80, bulls: 60, harsh_toll: 25 },
    Survival { cows: 100, bulls: 50, harsh_toll: 20 },
    Survival { cows: 50, bulls: 25, harsh_toll: 100 },
  ],
  adult_births: 50,
  elder_births: 20,
  births_lost_when_harsh: 50,
  easily_fed_calves: 120,
}

const mixed_herd = herd_of([(0, 20, 20), (2, 20, 20), (3, 20, 20), (11, 20, 20), (15, 3, 1)])

test "in a mild year, each stage and sex has its own rates" {
  census = next_census(mixed_herd, varied_rates, 1, :mild)

  // Half of 36 adult cows and a fifth of 10 elders make 20 calves.
  expect census.herd == herd_of([(0, 10, 10), (1, 10, 8), (3, 16, 12), (4, 20, 10), (12, 10, 5)])
  expect census.deaths == herd_of([(0, 10, 12), (2, 4, 8), (3, 0, 10), (11, 10, 15), (15, 3, 1)])
}

test "a harsh winter takes its toll of those who would have lived, and of the births" {
  census = next_census(mixed_herd, varied_rates, 1, :harsh)

  // Half of 28 adult cows would calve, and half of those do.
  expect census.herd == herd_of([(0, 4, 3), (1, 5, 4), (3, 12, 9), (4, 16, 8)])
}

test "cows calve from the age of three, and as elders from eleven" {
  for (age, calves) in [(1, 0), (2, 10), (9, 10), (10, 0)] {
    expect next_census(herd_of([(age, 20, 1), (5, 0, 1)]), simple_rates, 1, :mild).births.size()
      == calves
  }
}

test "no calves are born without a bull of two or more" {
  expect next_census(herd_of([(5, 20, 0), (1, 0, 9)]), simple_rates, 1, :mild).births.size() == 0
  expect next_census(herd_of([(5, 20, 0), (2, 0, 1)]), simple_rates, 1, :mild).births.size() == 10
}

fn crowded_births(cows: Count, grass: CalfCount, weather: Weather) -> Int {
  rates = Rates { ..crowded_rates, easily_fed_calves: grass }
  next_census(herd_of([(3, cows, 1)]), rates, 1, weather).births.size()
}

// Beyond the calves that the grass feeds with ease, one in four is born.
test crowded_births {
  19, 20, :mild  => 19
  20, 20, :mild  => 20
  24, 20, :mild  => 21
  60, 20, :mild  => 30
  60, 20, :harsh => 15
  60, 0, :mild   => 15
}

test "an odd calf is male in an even year" {
  expect next_census(herd_of([(5, 24, 1)]), crowded_rates, 2, :mild).births
    == Group { cows: 10, bulls: 11 }
}

test "births are only rounded after a harsh winter has taken its share" {
  // The grass allows 20¾ calves, and the winter leaves 10⅜, so 15 of 40 years should have 11.
  herd = herd_of([(3, 23, 1)])
  calves = List.filled_by(40, i => next_census(herd, crowded_rates, i + 1, :harsh).births.size())
  expect (calves.sum() - 415).abs() <= 1
}

test "over the years, a lone animal dies about as often as its rate says" {
  lived = List.filled_by(last_year, i => survivors(1, 9000, luck(i + 1, 5, :cow))).sum()
  expect 35 <= lived <= 37
}

// The claims allow a fraction to round either way, so these two check that neither way is favored.
test "over the years, rounding neither adds survivors nor takes them away" {
  percent = each(10, 50, 90)
  survival = Survival { cows: percent, bulls: percent, harsh_toll: 0 }
  rates = Rates { ..simple_rates, survival: [survival; 4] }
  pairs = Herd { groups: [Group { cows: 1, bulls: 1 }; age_count] }
  herds = List.filled_by(40, i => next_census(pairs, rates, i + 1, :mild).herd)
  for age in 1..age_count {
    for sex in Sex.all {
      lived = herds.sum(herd => Int(herd.groups[age].count(sex)))
      expect (lived - 40 * percent / 100).abs() <= 2
    }
  }
}

test "over the years, a lone cow calves about as often as her rate says" {
  percent = each(10, 50, 90)
  rates = Rates { ..simple_rates, adult_births: percent }
  calves = List.filled_by(40, i => next_census(herd_of([(5, 1, 1)]), rates, i + 1, :mild).births)
  expect (calves.sum(group => group.size()) - 40 * percent / 100).abs() <= 1
}
