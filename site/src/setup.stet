// A herd, its rates and its harsh winters, which between them decide all forty years.
import json { Json }
import ./census { Year, last_year }
import ./history { Plan, Winters, herd_in }
import ./rates { Weather }

pub data Setup is Json { plan: Plan, winters: Winters }

// The order in which the winters were picked doesn't matter.
pub fn Setup.matches(self, other: Setup) -> Bool {
  claim result
    == (@plan == other.plan
      and every year: Year { @winters.weather(year) == other.winters.weather(year) })

  for year in 0..=last_year {
    if @winters.weather(year) != other.winters.weather(year) { return false }
  }

  @plan == other.plan
}

// A lesson that isn't marked "changed" has the very herd, in every year, that it was saved with.
pub proof fn matching_gives_same_years(shown: Setup, saved: Setup, year: Year) {
  require shown.matches(saved)
  claim herd_in(shown.plan, shown.winters, year) == herd_in(saved.plan, saved.winters, year)

  if year > 0 { matching_gives_same_years(shown, saved, year - 1) }
}

// Undoes a fresh start that went from `before` to `start`. It puts back just what that changed, so
// a winter that was picked since isn't lost.
pub fn Setup.with_restored(self, before: Setup, start: Setup) -> Setup {
  claim if @matches(start) { result.matches(before) }
  claim result.plan == if before.plan == start.plan { @plan } else { before.plan }
  claim every year: Year {
    result.winters.weather(year) == restored_weather(self, before, start, year)
  }

  var winters = @winters
  for winter in 1..=last_year {
    invariant every year: Year {
      winters.weather(year)
        == if year < winter {
          restored_weather(self, before, start, year)
        } else {
          @winters.weather(year)
        }
    }

    was = before.winters.weather(winter)
    if was == start.winters.weather(winter) { continue }
    winters = if was is :harsh { winters.plus(winter) } else { winters.without(winter) }
  }

  Setup { plan: if before.plan == start.plan { @plan } else { before.plan }, winters }
}

spec fn restored_weather(now: Setup, before: Setup, start: Setup, year: Year) -> Weather {
  was = before.winters.weather(year)
  if was == start.winters.weather(year) { now.winters.weather(year) } else { was }
}
