import ./herd { Group, Herd, age_count }
import ./history { Plan, Winter, Winters }
import ./labels { ages, captions, count_of }
import ./layout { columns_for }
import ./presets { Preset }
import ./reruns { Reruns }
import ./tracing { trace_back }

fn overlap(one: Area, other: Area) -> Bool {
  max(one.left, other.left) < min(one.right, other.right)
    and max(one.top, other.top) < min(one.bottom, other.bottom)
}

// Traces each of the year's notches on a small phone, a larger one and a laptop.
fn check_tags(history: History, season: Season) {
  reruns = Reruns(history)
  for age in 0..age_count {
    spot = Spot { year: season.year, age }
    if history.missing(spot) == 0 { continue }
    traced = trace_back(reruns, spot)
    for (width, height) in [(320.0, 384.0), (390.0, 410.0), (944.0, 598.0)] {
      layout = Layout { width, height, columns: columns_for(history) }
      heading = Area { left: 0.0, top: 0.0, right: width, bottom: 45.0 }
      counts = scene.bars(history, season).filter_map(bar => count_of(layout, bar))
      var written = (ages(layout) + captions(layout) + counts.flat_map(count => count.lines)).map(
        label => label.area
      )
      written.push(heading)

      tags = lay_out_highlight(layout, history, season, traced, [heading]).tags
      expect tags.size == if missing_parents(history, traced) is none { 1 } else { 2 }
      for tag in tags {
        expect 0.0 <= tag.area.left and tag.area.right <= width and tag.area.bottom <= height
        expect not written.any(area => overlap(area, tag.area))
        written.push(tag.area)
      }
    }
  }
}

test "every tag finds a place where it covers no age, count, caption or other tag" (
  plan: Plan,
  harsh: [Winter; 2],
  year: Winter,
) {
  check_tags(History(plan, Winters { harsh }), Season { year })
}

test "the starting herds' tags cover nothing that's written, between summers too" {
  (preset, year) = (each(Preset.settled, :released, :aging), each(6, 9, 15))
  for progress in [0.3, 0.65, 1.0] {
    check_tags(History(preset.plan(), Winters { harsh: [1, 6] }), Season { year, progress })
  }
}

test "tags cover nothing that's written for the largest herd, or a small one that will grow huge" {
  count = each(1, 60)
  herd = Herd { groups: [Group { cows: count, bulls: count }; age_count] }
  var rates = Preset.released.plan().rates
  rates.adult_births = 100
  rates.easily_fed_calves = 120
  for year in [1, 4, 12] {
    check_tags(History(Plan { herd, rates }, Winters { harsh: [1, 2, 3, 4] }), Season { year })
  }
}

test "a tag's line ends in its gap, wherever the tag has had to go" {
  history = History(Preset.settled.plan(), Winters { harsh: [1] })
  layout = Layout { width: 390.0, height: 410.0, columns: 24 }
  traced = trace_back(Reruns(history), Spot { year: 6, age: 2 })
  [parents, opened] = lay_out_highlight(layout, history, Season { year: 6 }, traced, []).tags
    else panic("an echo has two tags")
  expect parents.lines.map(line => line.text).join(" ") == "their missing parents"
  expect opened.lines.map(line => line.text).join(" ") == "opened in year 4"

  // The mothers are 5 now. In year 4, there were 17 male calves where there would have been 23.
  expect parents.target.0 < 195.0 and layout.level_at(parents.target.1).floor() == 5.0
  expect opened.target.0 == layout.edge(:bull, 20.0)
    and layout.level_at(opened.target.1).floor() == 0.0
}
