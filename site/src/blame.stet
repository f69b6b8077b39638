// Which winters a notch is blamed on.
import ./census { last_year }
import ./history { History, Spot, Winter, Winters }
import ./losses { fewer_winters_leave_more, gain_without, no_loss_comes_early }
import ./reruns { Reruns }

// Without this winter, the age group would have `gain` more animals.
pub data Cause { key winter: Winter, gain: Int }

// Returns the winters to blame.
pub fn causes(reruns: Reruns, spot: Spot) -> List<Cause> {
  spec history = reruns.history
  claim never panics

  // A winter is blamed only if removing it makes the age group larger, by the number that's given.
  claim every cause in result {
    history.winters.weather(cause.winter) == :harsh
      and cause.gain > 0
      and cause.gain == gain_without(history, cause.winter, spot)
  }

  // Every such winter is blamed.
  claim every winter in 1..=last_year {
    if history.winters.weather(winter) == :harsh and gain_without(history, winter, spot) > 0 {
      result.any(cause => cause.winter == winter)
    }
  }

  // The earliest comes first, and none is blamed twice.
  claim every later in 0..result.size {
    every earlier in 0..later { result[earlier].winter < result[later].winter }
  }

  var found = List<Cause>()
  for winter in 1..=last_year {
    gain = reruns.gain(winter, spot)
    if gain > 0 { found.push(Cause { winter, gain }) }
  }

  found
}

// A harsh winter never adds a cow or a bull to any age group, so a notch is never negative.
pub proof fn winters_never_help(history: History, spot: Spot) {
  claim history.group(spot).cows <= history.mild_group(spot).cows
  claim history.group(spot).bulls <= history.mild_group(spot).bulls

  fewer_winters_leave_more(history.plan, history.winters, Winters {}, spot.year)
}

// A visitor is never told that a winter took more animals than are missing, or that it took them
// before it came.
pub proof fn blame_is_fair(reruns: Reruns, spot: Spot, cause: Cause) {
  spec history = reruns.history

  require causes(reruns, spot).has(cause)

  claim cause.gain <= history.missing(spot)
  claim cause.winter <= spot.year

  others = history.winters.without(cause.winter)
  fewer_winters_leave_more(history.plan, others, Winters {}, spot.year)
  no_loss_comes_early(history, cause.winter, spot)
}
