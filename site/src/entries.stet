// A plan in the shape that the editor's form holds it. A form's draft can't reach into an array, so
// this has lists.
import ./herd { Group, Herd, age_count }
import ./history { Plan }
import ./rates { CalfCount, Percent, Rates, Survival }

pub data Entries {
  groups: List<Group>,
  survival: List<Survival>,
  adult_births: Percent,
  elder_births: Percent,
  births_lost_when_harsh: Percent,
  // This is the rates' `easily_fed_calves`, and is no limit. Unsent entries are stored by these
  // fields' own names, so renaming it would lose them.
  calf_limit: CalfCount,
} where groups.size == age_count and survival.size == 4

pub fn entries_for(plan: Plan) -> Entries {
  // Opening the editor and gathering the herd, with nothing typed, changes nothing.
  claim result.plan() == plan

  Entries {
    groups: plan.herd.groups[..],
    survival: plan.rates.survival[..],
    adult_births: plan.rates.adult_births,
    elder_births: plan.rates.elder_births,
    births_lost_when_harsh: plan.rates.births_lost_when_harsh,
    calf_limit: plan.rates.easily_fed_calves,
  }
}

pub fn Entries.plan(self) -> Plan {
  var herd = Herd {}
  for age, group in @groups { herd.groups[age] = group }
  rates = Rates {
    survival: [@survival[0], @survival[1], @survival[2], @survival[3]],
    adult_births: @adult_births,
    elder_births: @elder_births,
    births_lost_when_harsh: @births_lost_when_harsh,
    easily_fed_calves: @calf_limit,
  }

  Plan { herd, rates }
}
