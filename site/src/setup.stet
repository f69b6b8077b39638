// A herd, its rates and its harsh winters, which between them decide all forty years.
import json { Json }
import ./census { Year, last_year }
import ./history { Plan, Winters, herd_in }

pub data Setup is Json { plan: Plan, winters: Winters }

// The order in which the winters were picked doesn't matter.
pub fn Setup.matches(self, other: Setup) -> Bool {
  claim result
    == (@plan == other.plan
      and every year: Year { @winters.weather(year) == other.winters.weather(year) })

  for year in 0..=last_year {
    if @winters.weather(year) != other.winters.weather(year) { return false }
  }

  @plan == other.plan
}

// A lesson that isn't marked "changed" has the very herd, in every year, that it was saved with.
pub proof fn matching_gives_same_years(shown: Setup, saved: Setup, year: Year) {
  require shown.matches(saved)
  claim herd_in(shown.plan, shown.winters, year) == herd_in(saved.plan, saved.winters, year)

  if year > 0 { matching_gives_same_years(shown, saved, year - 1) }
}
