// Herds and rates whose futures can be worked out by hand.
import ./herd { Age, Count, Group, Herd }
import ./history { Plan, Winter, Winters }
import ./lesson { Lesson, Name, Stop }
import ./presets { Preset }
import ./rates { Rates, Survival }
import ./setup { Setup }

// Each entry is an age, with its cows and its bulls.
pub fn herd_of(entries: [(Age, Count, Count)]) -> Herd {
  var herd = Herd {}
  for (age, cows, bulls) in entries { herd.groups[age] = Group { cows, bulls } }
  herd
}

// Only old age kills in a mild year, and half of the adult cows calve. A harsh winter kills every
// calf, and none is born after it.
pub const simple_rates = Rates {
  survival: [
    Survival { cows: 100, bulls: 100, harsh_toll: 100 },
    Survival { cows: 100, bulls: 100, harsh_toll: 0 },
    Survival { cows: 100, bulls: 100, harsh_toll: 0 },
    Survival { cows: 100, bulls: 100, harsh_toll: 0 },
  ],
  adult_births: 50,
  elder_births: 0,
  births_lost_when_harsh: 100,
  easily_fed_calves: 120,
}

// Its 40 young cows have 20 calves a year, until their first daughters calve too, in year 4.
pub const founders = Plan { herd: herd_of([(3, 40, 4)]), rates: simple_rates }

// It has 60 of each age and sex, which is all that a guide can enter.
pub const largest_herd = Herd { groups: [Group { cows: 60, bulls: 60 }; 16] }

// Every adult cow calves, but the grass feeds only 20 with ease. A harsh winter halves the births.
pub const crowded_rates = Rates {
  ..simple_rates,
  adult_births: 100,
  births_lost_when_harsh: 50,
  easily_fed_calves: 20,
}

// It has 40 cows to calve in years 1 and 2, and 60 in year 3.
pub const crowded_plan = Plan { herd: herd_of([(0, 20, 0), (3, 40, 1)]), rates: crowded_rates }

// It has 100 cows to calve in years 1 and 2. The grass would allow year 3's 160 cows 127 calves.
pub const teeming_plan = Plan {
  herd: herd_of([(0, 60, 0), (2, 60, 1), (3, 40, 0)]),
  rates: Rates { ..crowded_rates, easily_fed_calves: 116 },
}

pub fn settled_with(harsh: [Winter]) -> Setup {
  Setup { plan: Preset.settled.plan(), winters: Winters { harsh } }
}

pub fn lesson_of(name: Name, harsh: [Winter]) -> Lesson {
  Lesson { name, setup: settled_with(harsh) }
}

pub const two_winters = Lesson {
  name: "Two winters",
  setup: settled_with([1, 6]),
  stops: [
    Stop { year: 12, age: 6, caption: "Both winters meet." },
    Stop { year: 1, caption: "The first winter." },
    Stop { year: 4, age: 0, caption: "Its echo." },
  ],
}

pub const the_echo = Lesson {
  name: "The echo",
  setup: settled_with([1]),
  stops: [
    Stop { year: 1, age: 0, caption: "The winter." },
    Stop { year: 4, age: 0, caption: "Its echo." },
    Stop { year: 10, age: 9, caption: "The notch climbs." },
  ],
}
