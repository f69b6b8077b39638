// Which winters a notch is blamed on. Each is tried by running the years again without it.
import ./census { Year, last_year, milder_year_leaves_more }
import ./history { History, Plan, Spot, Winter, Winters, herd_in, project }

// Without this winter, the age group would have `gain` more animals.
pub data Cause { key winter: Winter, gain: Int }

spec fn size_at(plan: Plan, winters: Winters, spot: Spot) -> Int {
  herd_in(plan, winters, spot.year).groups[spot.age].size()
}

spec fn gain_without(history: History, winter: Winter, spot: Spot) -> Int {
  size_at(history.plan, history.winters.without(winter), spot)
    - size_at(history.plan, history.winters, spot)
}

// Returns the winters to blame.
pub fn causes(history: History, spot: Spot) -> List<Cause> {
  claim never panics

  // A winter is blamed only if removing it makes the age group larger, by the number that's given.
  claim every cause in result {
    history.winters.weather(cause.winter) == :harsh
      and cause.gain > 0
      and cause.gain == gain_without(history, cause.winter, spot)
  }

  // Every such winter is blamed.
  claim every winter in 1..=last_year {
    if history.winters.weather(winter) == :harsh and gain_without(history, winter, spot) > 0 {
      result.any(cause => cause.winter == winter)
    }
  }

  // The earliest comes first, and none is blamed twice.
  claim every later in 0..result.size {
    every earlier in 0..later { result[earlier].winter < result[later].winter }
  }

  var found = List<Cause>()
  for winter in 1..=last_year {
    if history.winters.weather(winter) is :mild { continue }
    spared = project(history.plan, history.winters.without(winter))
    gain = spared[spot.year].herd.groups[spot.age].size() - history.group(spot).size()
    if gain > 0 { found.push(Cause { winter, gain }) }
  }

  found
}

// A harsh winter never adds a cow or a bull to any age group, so a notch is never negative.
pub proof fn winters_never_help(history: History, spot: Spot) {
  claim history.group(spot).cows <= history.mild_group(spot).cows
  claim history.group(spot).bulls <= history.mild_group(spot).bulls

  fewer_winters_leave_more(history.plan, history.winters, Winters {}, spot.year)
}

// A visitor is never told that a winter took more animals than are missing, or that it took them
// before it came.
pub proof fn blame_is_fair(history: History, spot: Spot, cause: Cause) {
  require causes(history, spot).has(cause)
  claim cause.gain <= history.missing(spot)
  claim cause.winter <= spot.year

  others = history.winters.without(cause.winter)
  fewer_winters_leave_more(history.plan, others, Winters {}, spot.year)
  if cause.winter > spot.year {
    fewer_winters_leave_more(history.plan, others, history.winters, spot.year)
  }
}

proof fn fewer_winters_leave_more(plan: Plan, more: Winters, fewer: Winters, year: Year) {
  require every past in 1..=year { fewer.weather(past) == :mild or more.weather(past) == :harsh }
  claim herd_in(plan, more, year).fits_in(herd_in(plan, fewer, year))

  if year > 0 {
    fewer_winters_leave_more(plan, more, fewer, year - 1)
    (small, large) = (herd_in(plan, more, year - 1), herd_in(plan, fewer, year - 1))
    milder_year_leaves_more(small, large, plan.rates, year, more.weather(year), fewer.weather(year))
  }
}
