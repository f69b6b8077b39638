import ./census { Year }
import ./herd { age_count }
import ./history { History, Plan, Spot, Winters }
import ./layout { columns_for }
import ./presets { Preset }
import ./scene { Season, bars }

test "at rest, each living or missing animal has one figure, in its own row" (
  plan: Plan,
  winters: Winters,
  year: Year,
) {
  history = History(plan, winters)
  layout = Layout { width: 360.0, height: 480.0, columns: columns_for(history) }
  drawn = figures(bars(history, Season.at(F64(year))), layout, 1.0, 0.0)
  expect drawn.size == history.mild[year].herd.size()
  expect drawn.all(figure => figure.opacity == 1.0 and 20.0 < figure.x < 340.0)
  for age in 0..age_count {
    whole_row = drawn.filter(figure => figure.y == layout.ground(F64(age)))
    expect whole_row.count(figure => figure.is_ghost) == history.missing(Spot { year, age })
    row = whole_row.filter(figure => not figure.is_ghost)
    group = history.group(Spot { year, age })
    expect row.count(figure => figure.x < 180.0) == group.cows
    expect row.count(figure => figure.x > 180.0) == group.bulls
  }
}

test "the whole herd starts out on the prairie, and walks from there" {
  history = History(Preset.settled.plan(), Winters {})
  layout = Layout { width: 900.0, height: 600.0, columns: 22 }
  rows = bars(history, Season { year: 0 })
  grazing = figures(rows, layout, 0.0, 0.0)
  expect grazing.size == 317 and grazing.all(figure => figure.y > 200.0)
  expect not grazing.any(figure => figure.pose is :left_step)
  expect figures(rows, layout, 0.5, 0.0).any(figure => figure.pose is :left_step)
}
