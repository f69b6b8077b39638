// Imaginary herds for a guide to start from.
import ./herd { Count, Group, Herd, age_count }
import ./history { Plan }
import ./rates { Rates, Survival }

pub table Preset | title: Str {
  settled        | "A settled herd"
  released       | "Newly released"
  aging          | "An aging herd"
}

const usual_rates = Rates {
  survival: [
    Survival { cows: 80, bulls: 80, harsh_toll: 80 },
    Survival { cows: 92, bulls: 90, harsh_toll: 25 },
    Survival { cows: 92, bulls: 89, harsh_toll: 5 },
    Survival { cows: 70, bulls: 60, harsh_toll: 30 },
  ],
  adult_births: 51,
  elder_births: 20,
  births_lost_when_harsh: 80,
  easily_fed_calves: 44,
}

pub fn Preset.plan(self) -> Plan {
  match self {
    :settled => Plan {
      herd: herd_of(
        [22, 18, 16, 15, 14, 13, 12, 11, 10, 9, 8, 8, 5, 4, 3, 2],
        [22, 18, 16, 14, 13, 11, 10, 9, 8, 7, 6, 6, 3, 2, 1, 1],
      ),
      rates: usual_rates,
    }
    :released => Plan {
      herd: herd_of(
        [3, 5, 6, 5, 4, 3, 0, 0, 0, 0, 0, 0, 0, 0, 0, 0],
        [3, 3, 2, 2, 1, 1, 0, 0, 0, 0, 0, 0, 0, 0, 0, 0],
      ),
      rates: Rates { ..usual_rates, adult_births: 75, elder_births: 40 },
    }
    :aging => Plan {
      herd: herd_of(
        [4, 4, 5, 5, 6, 7, 9, 11, 13, 15, 16, 15, 13, 10, 7, 4],
        [4, 4, 4, 5, 5, 6, 7, 9, 10, 12, 12, 11, 8, 5, 3, 2],
      ),
      rates: Rates { ..usual_rates, adult_births: 40 },
    }
  }
}

fn herd_of(cows: [Count; age_count], bulls: [Count; age_count]) -> Herd {
  var herd = Herd {}
  for age in 0..age_count {
    herd.groups[age] = Group { cows: cows[age], bulls: bulls[age] }
  }

  herd
}
