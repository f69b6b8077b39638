// How a blamed winter reached an age group: at first hand, or through parents who were missing.
import ./blame { causes }
import ./census { Census, Year, has_sire, youngest_sire }
import ./herd { Age, age_count }
import ./history { History, Spot, Winter, generation_in, project }

pub type Harm = killed(age: Int) | unborn | too_few_mothers(missing: Int) | no_father

// `trail` leads back to the winter, along each generation's life and then across to its parents.
pub data Thread { key winter: Winter, gain: Int, harm: Harm, trail: List<Spot> }

// `life` has the generation in each year from its first count until `spot`. There's a thread for
// each winter that's blamed.
pub data Trace { spot: Spot, life: List<Spot>, threads: List<Thread> }

pub fn trace_back(history: History, spot: Spot) -> Trace {
  spec blamed = causes(history, spot)
  claim result.spot == spot and result.threads.size == blamed.size
  claim every i, thread in result.threads {
    thread.winter == blamed[i].winter and thread.gain == blamed[i].gain
  }

  threads = causes(history, spot).map(cause => {
    spared = project(history.plan, history.winters.without(cause.winter))
    Thread {
      winter: cause.winter,
      gain: cause.gain,
      harm: harm_done(history, spared, cause.winter, spot),
      trail: trail_to(history, spared, cause.winter, spot),
    }
  })

  Trace { spot, life: life_until(spot), threads }
}

// The missing parents, if the winter came before this generation's time.
pub fn Thread.parents(self) -> Spot? { @trail.get(2) }

fn life_until(spot: Spot) -> List<Spot> {
  var life = List<Spot>()
  for year in 0..=spot.year {
    if generation_in(spot.birth_year(), year) is some(earlier) { life.push(earlier) }
  }

  life
}

// In this function and those below, `spared` is the history without the winter that's blamed.
fn harm_done(history: History, spared: [Census], winter: Winter, spot: Spot) -> Harm {
  born = spot.birth_year()
  if born < winter { return :killed(winter - 1 - born) }
  if born == winter { return :unborn }
  if not has_sire(history.actual[born - 1].herd) { return :no_father }
  :too_few_mothers(missing_mothers(history, spared, born).sum(gap => gap.count))
}

fn trail_to(history: History, spared: [Census], winter: Winter, start: Spot) -> List<Spot> {
  var spot = start
  var trail: List<Spot> = [spot]
  while spot.birth_year() > winter {
    born = spot.birth_year()
    spot = most_missed_parents(history, spared, born)
    trail.extend([Spot { year: born, age: 0 }, spot])
  }

  trail.push(Spot { year: winter, age: winter - spot.birth_year() })
  trail
}

data Gap { spot: Spot, count: Int }

fn most_missed_parents(history: History, spared: [Census], born: Year) -> Spot {
  gaps = if has_sire(history.actual[born - 1].herd) {
    missing_mothers(history, spared, born)
  } else {
    missing_fathers(history, spared, born - 1)
  }

  widest = gaps.max_by(gap => gap.count) else panic("calves were lost, so some age can calve")
  widest.spot
}

fn missing_mothers(history: History, spared: [Census], year: Year) -> List<Gap> {
  var gaps = List<Gap>()
  for age in 0..age_count {
    if history.plan.rates.chance_to_calve(age) == 0 { continue }
    spot = Spot { year, age }
    gaps.push(Gap { spot, count: spared[year].herd.groups[age].cows - history.group(spot).cows })
  }

  gaps
}

fn missing_fathers(history: History, spared: [Census], year: Year) -> List<Gap> {
  var gaps = List<Gap>()
  for age in youngest_sire..age_count {
    spot = Spot { year, age }
    gaps.push(Gap { spot, count: spared[year].herd.groups[age].bulls - history.group(spot).bulls })
  }

  gaps
}
