// The birth and survival rates that a guide enters.
import json { Json }
import ./herd { Age, Sex, most_in_a_row }

pub type Percent = Int where 0 <= it <= 100, "Enter a whole number from 0 to 100."
pub type CalfCount = Int where 0 <= it <= 2 * most_in_a_row, "Enter a whole number from 0 to 120."
pub type Weather = mild | harsh

pub table Stage | title: Str | ages: Str {
  calf          | "Calves"   | "0"
  young         | "Young"    | "1–2"
  adult         | "Adults"   | "3–10"
  elder         | "Elders"   | "11–15"
}

pub table stage_of(age: Age) -> Stage {
  0      => :calf
  1..=2  => :young
  3..=10 => :adult
  else   => :elder
}

// `cows` and `bulls` are the shares that live through a mild winter. A harsh winter kills
// `harsh_toll` of those as well.
pub data Survival is Json { cows: Percent, bulls: Percent, harsh_toll: Percent }

pub data Rates {
  survival: [Survival; 4],  // There's one for each stage.
  adult_births: Percent,
  elder_births: Percent,
  births_lost_when_harsh: Percent,
  easily_fed_calves: CalfCount,  // Beyond this many, the grass lets only one in four be born.
}

// That number was once a hard limit, and saved herds and links still have it by that name.
pub Rates is Json { easily_fed_calves as "calf_limit" }

// The chance of living through a winter, in ten-thousandths.
pub fn Rates.chance_to_live(self, age: Age, sex: Sex, weather: Weather) -> Int {
  claim 0 <= result <= 10_000

  survival = @survival[Int(stage_of(age))]
  usual = if sex is :cow { survival.cows } else { survival.bulls }
  usual * share_spared(survival.harsh_toll, weather)
}

pub fn Rates.chance_to_calve(self, age: Age) -> Percent {
  match stage_of(age) {
    :calf | :young => 0
    :adult => @adult_births
    :elder => @elder_births
  }
}

pub fn share_spared(harsh_toll: Percent, weather: Weather) -> Percent {
  if weather is :harsh { 100 - harsh_toll } else { 100 }
}
