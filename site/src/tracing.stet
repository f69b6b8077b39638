// How a blamed winter reached an age group: at first hand, or through parents who were missing.
import ./blame { Cause, causes }
import ./called_for { has_grown_bull }
import ./census { Year, has_sire, last_year, youngest_sire }
import ./herd { Age, Sex, age_count, oldest_age }
import ./history { History, Spot, Winter, generation_in }
import ./losses {
  actual_herd, gain_without, lost_births, lost_mothers, lost_mothers_below, lost_to, spared_herd,
}
import ./rates { Percent }
import ./reruns { Loss, Reruns }

pub type Harm = killed(age: Int) | unborn | too_few_mothers(missing: Int) | no_father

pub data Parents { spot: Spot, sex: Sex }

// `trail` leads back to the winter, along each generation's life and then across to its parents.
pub data Thread { key winter: Winter, gain: Int, harm: Harm, trail: List<Spot> }

// `life` has the generation in each year from its first count until `spot`. There's a thread for
// each winter that's blamed.
pub data Trace { spot: Spot, life: List<Spot>, threads: List<Thread> }

// Whether the winter took animals at `parents` who could have had the calves of year `born`.
// They're the cows who would have borne the most or, if there was no bull, the generation that lost
// the most bulls of 2 or more.
spec fn are_lost_parents(history: History, winter: Winter, parents: Spot, born: Year) -> Bool {
  if born <= winter { return false }
  if has_grown_bull(actual_herd(history, born - 1)) {
    parents.year == born
      and lost_mothers(history, winter, parents) > 0
      and every age in 0..age_count {
        lost_births(history, winter, Spot { year: born, age })
          <= lost_births(history, winter, parents)
      }
  } else {
    parents.year == born - 1
      and parents.age >= 2
      and lost_to(history, winter, parents, :bull) > 0
      and every age in 2..age_count {
        lost_to(history, winter, Spot { year: born - 1, age }, :bull)
          <= lost_to(history, winter, parents, :bull)
      }
  }
}

// A trail's legs take turns. One goes back through a generation's life, and the next from its
// birth to its lost parents.
spec fn is_leg(history: History, winter: Winter, from: Spot, to: Spot, number: Int) -> Bool {
  if number % 2 == 1 {
    to.year <= from.year and from.year - to.year == from.age - to.age
  } else {
    from.age == 0 and are_lost_parents(history, winter, to, from.year)
  }
}

// The trail runs from `start` to the winter, by groups that would each be larger without it.
spec fn is_true_trail(history: History, winter: Winter, start: Spot, trail: [Spot]) -> Bool {
  trail.size >= 2
    and trail[0] == start
    and trail[trail.size - 1].year == winter
    and (every spot in trail { gain_without(history, winter, spot) > 0 })
    and every i in 1..trail.size { is_leg(history, winter, trail[i - 1], trail[i], i) }
}

// Whether what a visitor is told of the generation `born` in that year really happened.
spec fn is_true_account(history: History, winter: Winter, born: Int, harm: Harm) -> Bool {
  match harm {
    :killed(age) => 0 <= age < oldest_age
      and born + age == winter - 1
      and gain_without(history, winter, Spot { year: winter, age: age + 1 }) > 0
    :unborn => born == winter and gain_without(history, winter, Spot { year: winter, age: 0 }) > 0
    :too_few_mothers(missing) => winter < born <= last_year
      and has_grown_bull(actual_herd(history, born - 1))
      and missing > 0
      and missing == lost_mothers_below(history, winter, born, age_count)
    :no_father => winter < born <= last_year
      and not has_grown_bull(actual_herd(history, born - 1))
      and has_grown_bull(spared_herd(history, winter, born - 1))
  }
}

spec fn has_true_parents(history: History, born: Int, thread: Thread) -> Bool {
  parents = thread.parents() else return born <= thread.winter
  thread.winter < born <= last_year
    and are_lost_parents(history, thread.winter, parents.spot, born)
    and (parents.sex == :cow) == has_grown_bull(actual_herd(history, born - 1))
}

pub fn trace_back(reruns: Reruns, spot: Spot) -> Trace {
  spec history = reruns.history
  spec blamed = causes(reruns, spot)
  claim never panics
  claim terminates
  claim result.spot == spot and result.threads.size == blamed.size
  claim every i, thread in result.threads {
    thread.winter == blamed[i].winter and thread.gain == blamed[i].gain
  }

  claim result.life.size == min(spot.year, spot.age) + 1
  claim every i, past in result.life {
    past.birth_year() == spot.birth_year() and past.year == max(spot.birth_year(), 0) + i
  }

  claim every thread in result.threads { is_true_trail(history, thread.winter, spot, thread.trail) }
  claim every thread in result.threads {
    is_true_account(history, thread.winter, spot.year - spot.age, thread.harm)
  }

  // Just the echoes have missing parents, and the winter did take some of that age and sex.
  claim every thread in result.threads { has_true_parents(history, spot.year - spot.age, thread) }

  threads = causes(reruns, spot).map(cause => thread_for(reruns, cause, spot))
  Trace { spot, life: life_until(spot), threads }
}

fn thread_for(reruns: Reruns, cause: Cause, spot: Spot) -> Thread {
  spec history = reruns.history
  proved require is_blamed(history, cause.winter, spot)
  claim result.winter == cause.winter and result.gain == cause.gain
  claim is_true_trail(history, cause.winter, spot, result.trail)
  claim is_true_account(history, cause.winter, spot.birth_year(), result.harm)
  claim has_true_parents(history, spot.birth_year(), result)

  Thread {
    winter: cause.winter,
    gain: cause.gain,
    harm: harm_done(reruns, cause.winter, spot),
    trail: trail_to(reruns, cause.winter, spot),
  }
}

// The missing parents, if the winter came before this generation's time.
pub fn Thread.parents(self) -> Parents? {
  // They're where the trail turns after that birth.
  claim if result is some(parents) { @trail.size > 2 and parents.spot == @trail[2] }

  Parents { spot: try @trail.get(2), sex: if @harm is :no_father { :bull } else { :cow } }
}

fn life_until(spot: Spot) -> List<Spot> {
  spec first_year = max(spot.birth_year(), 0)
  claim result.size == spot.year - first_year + 1
  claim every i, past in result {
    past.birth_year() == spot.birth_year() and past.year == first_year + i
  }

  var life = List<Spot>()
  for year in 0..=spot.year {
    // The prover finds this by itself, but only after a long search.
    invariant life.size == max(year - first_year, 0)

    if generation_in(spot.birth_year(), year) is some(earlier) { life.push(earlier) }
  }

  life
}

spec fn is_blamed(history: History, winter: Winter, spot: Spot) -> Bool {
  history.winters.weather(winter) == :harsh and gain_without(history, winter, spot) > 0
}

fn harm_done(reruns: Reruns, winter: Winter, spot: Spot) -> Harm {
  spec history = reruns.history
  proved require is_blamed(history, winter, spot)
  claim is_true_account(history, winter, spot.birth_year(), result)

  born = spot.birth_year()
  spec first_short = max(born, winter)
  proof losses.no_loss_comes_early(history, winter, spot)
  proof losses.loss_goes_back(history, winter, spot, Spot {
    year: first_short,
    age: first_short - born,
  })

  if born < winter { return :killed(winter - 1 - born) }
  if born == winter { return :unborn }
  proof losses.lost_calves_had_lost_parents(history, winter, born)
  if not has_sire(reruns.history.actual[born - 1].herd) { return :no_father }
  :too_few_mothers(missing_mothers(reruns, winter, born).sum(gap => gap.count))
}

fn trail_to(reruns: Reruns, winter: Winter, start: Spot) -> List<Spot> {
  spec history = reruns.history
  proved require is_blamed(history, winter, start)
  claim is_true_trail(history, winter, start, result)
  claim (result.size > 2) == (start.birth_year() > winter)

  var spot = start
  var trail: List<Spot> = [spot]
  while spot.birth_year() > winter {
    decreases spot.birth_year() + age_count
    invariant trail.size % 2 == 1 and trail[0] == start and trail[trail.size - 1] == spot
    invariant every turn in trail { gain_without(history, winter, turn) > 0 }
    invariant every i in 1..trail.size { is_leg(history, winter, trail[i - 1], trail[i], i) }

    calves = Spot { year: spot.birth_year(), age: 0 }
    proof losses.loss_goes_back(history, winter, spot, calves)
    spot = most_missed_parents(reruns, winter, calves.year)
    trail.extend([calves, spot])
  }

  proof losses.no_loss_comes_early(history, winter, spot)
  struck = Spot { year: winter, age: winter - spot.birth_year() }
  proof losses.loss_goes_back(history, winter, spot, struck)
  trail.push(struck)
  trail
}

// `chance` is how likely each of the lost animals was to be a parent. Any bull would have done.
data Gap { spot: Spot, count: Loss, chance: Percent = 100 }

fn most_missed_parents(reruns: Reruns, winter: Winter, born: Year) -> Spot {
  spec history = reruns.history
  proved require winter < born and is_blamed(history, winter, Spot { year: born, age: 0 })
  claim never panics
  claim are_lost_parents(history, winter, result, born)
  claim gain_without(history, winter, result) > 0

  proof losses.lost_calves_had_lost_parents(history, winter, born)
  proof losses.no_loss_is_negative(history, winter, born)
  proof losses.no_loss_is_negative(history, winter, born - 1)
  gaps = if has_sire(reruns.history.actual[born - 1].herd) {
    missing_mothers(reruns, winter, born)
  } else {
    missing_fathers(reruns, winter, born - 1)
  }

  // The winter took some of these parents, so the worst gap is a real one, and there's no panic.
  prove any gap in gaps { gap.count * gap.chance > 0 }
  worst =
    gaps.max_by(gap => gap.count * gap.chance) else panic("calves were lost, so some age can calve")
  worst.spot
}

fn missing_mothers(reruns: Reruns, winter: Winter, year: Year) -> List<Gap> {
  spec history = reruns.history
  proved require history.winters.weather(winter) == :harsh
  claim every gap in result {
    gap.spot.year == year
      and gap.count == lost_mothers(history, winter, gap.spot)
      and gap.chance > 0
      and gap.count * gap.chance == lost_births(history, winter, gap.spot)
  }

  claim every age in 0..age_count {
    lost_births(history, winter, Spot { year, age }) == 0
      or any gap in result { gap.spot.age == age }
  }

  claim result.sum(gap => gap.count) == lost_mothers_below(history, winter, year, age_count)

  var gaps = List<Gap>()
  for age in 0..age_count {
    chance = reruns.history.plan.rates.chance_to_calve(age)
    if chance == 0 { continue }
    spot = Spot { year, age }
    gaps.push(Gap { spot, count: reruns.loss(winter, spot, :cow), chance })
  }

  gaps
}

fn missing_fathers(reruns: Reruns, winter: Winter, year: Year) -> List<Gap> {
  spec history = reruns.history
  proved require history.winters.weather(winter) == :harsh
  claim every gap in result {
    gap.spot.year == year
      and gap.spot.age >= youngest_sire
      and gap.chance == 100
      and gap.count == lost_to(history, winter, gap.spot, :bull)
  }

  claim every age in youngest_sire..age_count {
    any gap in result { gap.spot.age == age }
  }

  var gaps = List<Gap>()
  for age in youngest_sire..age_count {
    spot = Spot { year, age }
    gaps.push(Gap { spot, count: reruns.loss(winter, spot, :bull) })
  }

  gaps
}
