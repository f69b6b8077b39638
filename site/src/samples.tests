// Herds and rates whose futures can be worked out by hand.
import ./herd { Age, Count, Group, Herd }
import ./rates { Rates, Survival }

// Each entry is an age, with its cows and its bulls.
pub fn herd_of(entries: [(Age, Count, Count)]) -> Herd {
  var herd = Herd {}
  for (age, cows, bulls) in entries { herd.groups[age] = Group { cows, bulls } }
  herd
}

// Only old age kills in a mild year, and half of the adult cows calve. A harsh winter kills every
// calf, and none is born after it.
pub const simple_rates = Rates {
  survival: [
    Survival { cows: 100, bulls: 100, harsh_toll: 100 },
    Survival { cows: 100, bulls: 100, harsh_toll: 0 },
    Survival { cows: 100, bulls: 100, harsh_toll: 0 },
    Survival { cows: 100, bulls: 100, harsh_toll: 0 },
  ],
  adult_births: 50,
  elder_births: 0,
  births_lost_when_harsh: 100,
  calf_limit: 120,
}
