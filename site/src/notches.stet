// A year's notches, each with the one winter that did most to cause it.
import ./blame { causes }
import ./census { Year, last_year }
import ./herd { age_count }
import ./history { History, Spot, Winter }
import ./losses { gain_without, no_loss_comes_early }
import ./reruns { Reruns }

// `winter` is none if no single winter is to blame.
pub data Notch { spot: Spot, missing: Int, winter: Winter? }

// Whether `named` is the harsh winter whose removal gives the age group the most animals, and the
// earliest of any that tie. It's none just when no winter's removal gives it any.
spec fn is_costliest(history: History, spot: Spot, named: Winter?) -> Bool {
  winter = named else return every other in 1..=last_year { cost(history, other, spot) <= 0 }
  cost(history, winter, spot) > 0
    and (every other in 1..winter { cost(history, other, spot) < cost(history, winter, spot) })
    and every other in winter..=last_year {
      cost(history, other, spot) <= cost(history, winter, spot)
    }
}

spec fn cost(history: History, winter: Winter, spot: Spot) -> Int {
  if history.winters.weather(winter) == :harsh { gain_without(history, winter, spot) } else { 0 }
}

pub fn notches_in(reruns: Reruns, year: Year) -> List<Notch> {
  spec history = reruns.history
  claim never panics

  // Every notch of the year is listed once, from the calves upward, and nothing else is.
  claim every age in 0..age_count {
    if history.missing(Spot { year, age }) > 0 { result.any(notch => notch.spot.age == age) }
  }

  claim every later in 0..result.size {
    every earlier in 0..later { result[earlier].spot.age < result[later].spot.age }
  }

  claim every notch in result {
    notch.spot.year == year and notch.missing > 0 and notch.missing == history.missing(notch.spot)
  }

  claim every notch in result { is_costliest(history, notch.spot, notch.winter) }

  var found = List<Notch>()
  for age in 0..age_count {
    spot = Spot { year, age }
    missing = reruns.history.missing(spot)
    if missing > 0 {
      found.push(Notch { spot, missing, winter: costliest_winter(reruns, spot) })
    }
  }

  found
}

fn costliest_winter(reruns: Reruns, spot: Spot) -> Winter? {
  spec history = reruns.history
  claim is_costliest(history, spot, result)

  var costliest: Winter? = none, most = 0
  for winter in 1..=last_year {
    invariant every other in 1..winter { cost(history, other, spot) <= most }
    invariant if costliest is some(best) {
      most > 0
        and most == cost(history, best, spot)
        and every other in 1..best { cost(history, other, spot) < most }
    } else {
      most == 0
    }

    gain = reruns.gain(winter, spot)
    if gain > most {
      costliest = winter
      most = gain
    }
  }

  costliest
}

// A visitor is never sent to a winter that was mild, that's still to come, or that the notch's card
// doesn't blame. Nor are they told that there's no single winter when the card has one.
pub proof fn named_winter_is_on_the_card(reruns: Reruns, year: Year, notch: Notch) {
  spec blamed = causes(reruns, notch.spot)

  require notches_in(reruns, year).has(notch)

  claim if notch.winter is some(winter) {
    reruns.history.winters.weather(winter) == :harsh
      and winter <= year
      and blamed.any(cause => cause.winter == winter)
  } else {
    blamed.is_empty()
  }

  if notch.winter is some(winter) { no_loss_comes_early(reruns.history, winter, notch.spot) }
}
