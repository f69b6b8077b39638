// The years without one winter, which is how a notch is traced to its cause. They're run here and
// nowhere else, once for each history, so that blaming and tracing only have to look them up.
import ./census { Census, last_year }
import ./herd { Sex, most_in_a_row }
import ./history { History, Spot, Winter, project }
import ./losses { gain_without, lost_to, spared_herd }

// `without` has the forty years for each harsh winter, run again with just that one made mild.
pub type Reruns { pub readonly history: History, without: Map<Winter, List<Census>> }
  claim every winter in 1..=last_year {
    if @without.get(winter) is some(years) {
      is_rerun(@history, winter, years)
    } else {
      @history.winters.weather(winter) == :mild
    }
  }

spec fn is_rerun(history: History, winter: Winter, years: [Census]) -> Bool {
  history.winters.weather(winter) == :harsh
    and years.size == last_year + 1
    and every year in 0..=last_year { years[year].herd == spared_herd(history, winter, year) }
}

pub fn Reruns.new(history: History) -> Reruns {
  claim never panics
  claim terminates
  claim result.history == history

  var without = Map<Winter, List<Census>>()
  for winter in 1..=last_year {
    if history.winters.weather(winter) is :mild { continue }
    without[winter] = project(history.plan, history.winters.without(winter))
  }

  Reruns { history, without }
}

pub type Loss = Int where -most_in_a_row <= it <= most_in_a_row

// How many more cows or bulls the age group would have without the winter. A mild one takes none.
pub fn Reruns.loss(self, winter: Winter, spot: Spot, sex: Sex) -> Loss {
  claim result
    == if @history.winters.weather(winter) == :harsh {
      lost_to(@history, winter, spot, sex)
    } else {
      0
    }

  spared = @without.get(winter) else return 0
  spared[spot.year].herd.groups[spot.age].count(sex) - @history.group(spot).count(sex)
}

// How much larger the age group would be without the winter.
pub fn Reruns.gain(self, winter: Winter, spot: Spot) -> Int {
  claim result
    == if @history.winters.weather(winter) == :harsh {
      gain_without(@history, winter, spot)
    } else {
      0
    }

  @loss(winter, spot, :cow) + @loss(winter, spot, :bull)
}
