// A traced notch's past, in years and ages: where it opened, where it has been since, and which
// parents it lacks.
import ./blame { winters_never_help }
import ./census { Year, equal_groups_stay_equal }
import ./herd { Sex }
import ./history { History, Spot, generation_in }
import ./tracing { Parents, Trace }

spec fn has_gap(history: History, spot: Spot, sex: Sex) -> Bool {
  left = history.actual[spot.year].herd.groups[spot.age]
  usual = history.mild[spot.year].herd.groups[spot.age]
  if sex == :cow { left.cows < usual.cows } else { left.bulls < usual.bulls }
}

// The parents' gap hasn't closed in any year up to `now`.
spec fn stays_open(history: History, parents: Parents, now: Year) -> Bool {
  then = parents.spot
  every year in then.year..=now {
    age = then.age + year - then.year
    age <= 15 and has_gap(history, Spot { year, age }, parents.sex)
  }
}

// The parents that the strongest echo comes from, while they leave a gap in the pyramid.
pub fn missing_parents(history: History, traced: Trace) -> Parents? {
  claim never panics
  claim if result is some(marked) {
    marked.spot.year == traced.spot.year
      and has_gap(history, marked.spot, marked.sex)
      and any thread in traced.threads {
        thread.parents() is some(lost)
          and lost.sex == marked.sex
          and lost.spot.birth_year() == marked.spot.birth_year()
          and stays_open(history, lost, marked.spot.year)
      }
  }

  echoes = traced.threads.filter(thread => thread.parents() is not none)
  strongest = try echoes.max_by(thread => thread.gain)
  Parents { spot: then, sex } = try strongest.parents()
  spot = try generation_in(then.birth_year(), traced.spot.year)
  if not lacks(history, spot, sex) { return none }

  // If their gap has closed since, this one was left by other animals.
  for year in then.year..spot.year {
    if not lacks(history, Spot { year, age: year - then.birth_year() }, sex) { return none }
  }

  Parents { spot, sex }
}

fn lacks(history: History, spot: Spot, sex: Sex) -> Bool {
  history.group(spot).count(sex) < history.mild_group(spot).count(sex)
}

// Where a notch opened. One that closed and opened again is dated from the latest time.
pub fn opening_of(history: History, notch: Spot) -> Spot {
  claim never panics
  claim terminates

  // The generation has been short in every year since.
  claim result.year <= notch.year and notch.year - result.year == notch.age - result.age
  claim every year in result.year..notch.year {
    history.missing(Spot { year, age: notch.age - (notch.year - year) }) > 0
  }

  // It wasn't short the year before.
  claim if result.year > 0 and result.age > 0 {
    history.missing(Spot { year: result.year - 1, age: result.age - 1 }) <= 0
  }

  var spot = notch
  while spot.year > 0 and spot.age > 0 {
    earlier = Spot { year: spot.year - 1, age: spot.age - 1 }
    if history.missing(earlier) <= 0 { break }
    spot = earlier
  }

  spot
}

pub data Footprint { spot: Spot, sex: Sex }

// Where a notch was in each year since it opened.
pub fn footprints(history: History, notch: Spot) -> List<Footprint> {
  spec opened = opening_of(history, notch)
  claim never panics
  claim result.size == notch.year - opened.year + 1
  claim every i, print in result {
    print.spot.year == opened.year + i and print.spot.age == opened.age + i
  }

  // No footprint is left where nobody was missing.
  claim if history.missing(notch) > 0 {
    every print in result { has_gap(history, print.spot, print.sex) }
  }

  // They keep to one side of the aisle where they can.
  (side, other) = if lacks(history, notch, :bull) {
    (Sex.bull, Sex.cow)
  } else {
    (Sex.cow, Sex.bull)
  }

  var found = List<Footprint>()
  for year in opening_of(history, notch).year..=notch.year {
    spot = Spot { year, age: year - notch.birth_year() }
    found.push(Footprint { spot, sex: if lacks(history, spot, side) { side } else { other } })
  }

  found
}

// A visitor is never told that a notch opened in the first count, or in a mild year unless that's
// when the generation was born.
pub proof fn notches_open_for_a_reason(history: History, notch: Spot) {
  require history.missing(notch) > 0

  spec opened = opening_of(history, notch)
  claim opened.year > 0
  claim opened.age == 0 or history.winters.weather(opened.year) == :harsh

  prove history.missing(opened) > 0
  if opened.year > 0 and opened.age > 0 {
    last = Spot { year: opened.year - 1, age: opened.age - 1 }
    winters_never_help(history, last)
    (herd, usual) = (history.actual[last.year].herd, history.mild[last.year].herd)
    equal_groups_stay_equal(herd, usual, history.plan.rates, opened.year, :mild, last.age)
  }
}
