// What the pyramid points out about a notch that's being traced.
import ./herd { Sex }
import ./history { History, Spot, generation_in }
import ./tracing { Parents, Trace }

spec fn has_gap(history: History, spot: Spot, sex: Sex) -> Bool {
  (left, usual) = (history.group(spot), history.mild_group(spot))
  if sex == :cow { left.cows < usual.cows } else { left.bulls < usual.bulls }
}

// The parents that the strongest echo comes from, while they leave a gap in the pyramid.
pub fn missing_parents(history: History, traced: Trace) -> Parents? {
  claim never panics
  claim if result is some(marked) {
    marked.spot.year == traced.spot.year
      and has_gap(history, marked.spot, marked.sex)
      and any thread in traced.threads {
        thread.parents() is some(lost)
          and lost.sex == marked.sex
          and lost.spot.birth_year() == marked.spot.birth_year()
      }
  }

  echoes = traced.threads.filter(thread => thread.parents() is not none)
  strongest = try echoes.max_by(thread => thread.gain)
  Parents { spot: then, sex } = try strongest.parents()
  spot = try generation_in(then.birth_year(), traced.spot.year)
  if history.group(spot).count(sex) >= history.mild_group(spot).count(sex) { return none }
  Parents { spot, sex }
}
