// A year's notches, each with the one winter that did most to cause it.
import ./blame { causes }
import ./census { Census, Year, last_year }
import ./herd { age_count }
import ./history { History, Spot, Winter, project }
import ./losses { gain_without, no_loss_comes_early, spared_herd }

// `winter` is none if no single winter is to blame.
pub data Notch { spot: Spot, missing: Int, winter: Winter? }

// The forty years, run again without each harsh winter in turn. That's done once for a history, so
// that playing only has to look them up.
pub type Reruns { pub readonly history: History, without: Map<Winter, List<Census>> }
  claim every winter in 1..=last_year {
    if @without.get(winter) is some(years) {
      is_rerun(@history, winter, years)
    } else {
      @history.winters.weather(winter) == :mild
    }
  }

spec fn is_rerun(history: History, winter: Winter, years: [Census]) -> Bool {
  history.winters.weather(winter) == :harsh
    and years.size == last_year + 1
    and every year in 0..=last_year { years[year].herd == spared_herd(history, winter, year) }
}

// Whether `named` is the harsh winter whose removal gives the age group the most animals, and the
// earliest of any that tie. It's none just when no winter's removal gives it any.
spec fn is_costliest(history: History, spot: Spot, named: Winter?) -> Bool {
  winter = named else return every other in 1..=last_year { cost(history, other, spot) <= 0 }
  cost(history, winter, spot) > 0
    and (every other in 1..winter { cost(history, other, spot) < cost(history, winter, spot) })
    and every other in winter..=last_year {
      cost(history, other, spot) <= cost(history, winter, spot)
    }
}

spec fn cost(history: History, winter: Winter, spot: Spot) -> Int {
  if history.winters.weather(winter) == :harsh { gain_without(history, winter, spot) } else { 0 }
}

pub fn Reruns.new(history: History) -> Reruns {
  claim never panics
  claim result.history == history

  var without = Map<Winter, List<Census>>()
  for winter in 1..=last_year {
    if history.winters.weather(winter) is :mild { continue }
    without[winter] = project(history.plan, history.winters.without(winter))
  }

  Reruns { history, without }
}

pub fn Reruns.notches_in(self, year: Year) -> List<Notch> {
  claim never panics

  // Every notch of the year is listed once, from the calves upward, and nothing else is.
  claim every age in 0..age_count {
    if @history.missing(Spot { year, age }) > 0 { result.any(notch => notch.spot.age == age) }
  }

  claim every later in 0..result.size {
    every earlier in 0..later { result[earlier].spot.age < result[later].spot.age }
  }

  claim every notch in result {
    notch.spot.year == year and notch.missing > 0 and notch.missing == @history.missing(notch.spot)
  }

  claim every notch in result { is_costliest(@history, notch.spot, notch.winter) }

  var found = List<Notch>()
  for age in 0..age_count {
    spot = Spot { year, age }
    missing = @history.missing(spot)
    if missing > 0 {
      found.push(Notch { spot, missing, winter: @costliest_winter(spot) })
    }
  }

  found
}

fn Reruns.costliest_winter(self, spot: Spot) -> Winter? {
  claim is_costliest(@history, spot, result)

  var costliest: Winter? = none, most = 0
  for winter in 1..=last_year {
    invariant every other in 1..winter { cost(@history, other, spot) <= most }
    invariant if costliest is some(best) {
      most > 0
        and most == cost(@history, best, spot)
        and every other in 1..best { cost(@history, other, spot) < most }
    } else {
      most == 0
    }

    spared = @without.get(winter) else continue
    gain = spared[spot.year].herd.groups[spot.age].size() - @history.group(spot).size()
    if gain > most {
      costliest = winter
      most = gain
    }
  }

  costliest
}

// A visitor is never sent to a winter that was mild, that's still to come, or that the notch's card
// doesn't blame. Nor are they told that there's no single winter when the card has one.
pub proof fn named_winter_is_on_the_card(reruns: Reruns, year: Year, notch: Notch) {
  spec blamed = causes(reruns.history, notch.spot)

  require reruns.notches_in(year).has(notch)

  claim if notch.winter is some(winter) {
    reruns.history.winters.weather(winter) == :harsh
      and winter <= year
      and blamed.any(cause => cause.winter == winter)
  } else {
    blamed.is_empty()
  }

  if notch.winter is some(winter) { no_loss_comes_early(reruns.history, winter, notch.spot) }
}
