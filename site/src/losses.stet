// What one winter costs a herd, and the only ways in which that loss can spread. The claims about
// blame and about trails are stated in these terms.
import ./called_for { has_grown_bull }
import ./census { Year, milder_year_leaves_more }
import ./herd { Herd, Sex, age_count }
import ./history { History, Plan, Spot, Winter, Winters, herd_in }

pub spec fn actual_herd(history: History, year: Year) -> Herd {
  herd_in(history.plan, history.winters, year)
}

// The herd as it would be if this winter had been mild, and the others as they were.
pub spec fn spared_herd(history: History, winter: Winter, year: Year) -> Herd {
  herd_in(history.plan, history.winters.without(winter), year)
}

// How many more cows or bulls an age group would have without the winter.
pub spec fn lost_to(history: History, winter: Winter, spot: Spot, sex: Sex) -> Int {
  spared = spared_herd(history, winter, spot.year).groups[spot.age]
  left = actual_herd(history, spot.year).groups[spot.age]
  if sex == :cow { spared.cows - left.cows } else { spared.bulls - left.bulls }
}

pub spec fn gain_without(history: History, winter: Winter, spot: Spot) -> Int {
  lost_to(history, winter, spot, :cow) + lost_to(history, winter, spot, :bull)
}

spec fn percent_who_calve(history: History, age: Int) -> Int {
  rates = history.plan.rates
  if age < 3 { 0 } else if age <= 10 { rates.adult_births } else { rates.elder_births }
}

// The lost cows of an age group, if the guide's rates have any of that age calve.
pub spec fn lost_mothers(history: History, winter: Winter, spot: Spot) -> Int {
  if percent_who_calve(history, spot.age) > 0 { lost_to(history, winter, spot, :cow) } else { 0 }
}

// What they would have borne that spring, in hundredths of a calf.
pub spec fn lost_births(history: History, winter: Winter, spot: Spot) -> Int {
  lost_mothers(history, winter, spot) * percent_who_calve(history, spot.age)
}

pub spec fn lost_mothers_below(history: History, winter: Winter, year: Year, age: Size) -> Int {
  require age <= age_count

  if age == 0 { return 0 }
  lost_mothers_below(history, winter, year, age - 1)
    + lost_mothers(history, winter, Spot { year, age: age - 1 })
}

pub proof fn fewer_winters_leave_more(plan: Plan, more: Winters, fewer: Winters, year: Year) {
  require every past in 1..=year { fewer.weather(past) == :mild or more.weather(past) == :harsh }
  claim herd_in(plan, more, year).fits_in(herd_in(plan, fewer, year))

  if year > 0 {
    fewer_winters_leave_more(plan, more, fewer, year - 1)
    (small, large) = (herd_in(plan, more, year - 1), herd_in(plan, fewer, year - 1))
    milder_year_leaves_more(small, large, plan.rates, year, more.weather(year), fewer.weather(year))
  }
}

pub proof fn no_loss_is_negative(history: History, winter: Winter, year: Year) {
  claim actual_herd(history, year).fits_in(spared_herd(history, winter, year))

  fewer_winters_leave_more(history.plan, history.winters, history.winters.without(winter), year)
}

pub proof fn no_loss_comes_early(history: History, winter: Winter, spot: Spot) {
  require gain_without(history, winter, spot) > 0
  claim winter <= spot.year

  if winter > spot.year {
    others = history.winters.without(winter)
    fewer_winters_leave_more(history.plan, others, history.winters, spot.year)
  }
}

// A generation that's short has been so since the winter, or since its birth if that came later.
pub proof fn loss_goes_back(history: History, winter: Winter, spot: Spot, earlier: Spot) {
  require gain_without(history, winter, spot) > 0
  require earlier.birth_year() == spot.birth_year() and winter <= earlier.year <= spot.year
  claim gain_without(history, winter, earlier) > 0
  decreases spot.year

  if earlier.year < spot.year {
    last = Spot { year: spot.year - 1, age: spot.age - 1 }
    no_loss_is_negative(history, winter, last.year)
    census.equal_groups_stay_equal(
      actual_herd(history, last.year),
      spared_herd(history, winter, last.year),
      history.plan.rates,
      spot.year,
      history.winters.weather(spot.year),
      last.age,
    )
    loss_goes_back(history, winter, last, earlier)
  }
}

// In a later spring, calves are only lost for want of a father or of mothers.
pub proof fn lost_calves_had_lost_parents(history: History, winter: Winter, born: Year) {
  require winter < born and gain_without(history, winter, Spot { year: born, age: 0 }) > 0
  claim has_grown_bull(spared_herd(history, winter, born - 1))
  claim if has_grown_bull(actual_herd(history, born - 1)) {
    lost_mothers_below(history, winter, born, age_count) > 0
  }

  census.more_calves_take_more_parents(
    actual_herd(history, born - 1),
    spared_herd(history, winter, born - 1),
    history.plan.rates,
    born,
    history.winters.weather(born),
  )
  prove if has_grown_bull(actual_herd(history, born - 1)) {
    any age in 0..age_count { lost_mothers(history, winter, Spot { year: born, age }) > 0 }
  }

  no_age_lost_more_than_all(history, winter, born, age_count)
}

proof fn no_age_lost_more_than_all(history: History, winter: Winter, year: Year, end: Size) {
  require end <= age_count

  spec total = lost_mothers_below(history, winter, year, end)
  claim total >= 0
  claim every age in 0..end { lost_mothers(history, winter, Spot { year, age }) <= total }

  no_loss_is_negative(history, winter, year)
  if end > 0 { no_age_lost_more_than_all(history, winter, year, end - 1) }
}
