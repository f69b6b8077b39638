// What's written on the pyramid, and where: its ages, captions and counts.
import ./area { Area }
import ./herd { age_count }
import ./layout { Layout, direction }
import ./scene { Bar }
import ./surface { Label, frost, paper }

// The strip that the ages are written on.
pub fn axis_area(layout: Layout) -> Area {
  Area {
    left: layout.center() - 10.0,
    top: layout.row_bottom(F64(age_count)),
    right: layout.center() + 10.0,
    bottom: layout.ledge_bottom(0.0),
  }
}

pub fn ages(layout: Layout) -> List<Label> {
  List.filled_by(age_count, age => Label {
    text: "{age}",
    area: Area.around((layout.center(), line_of(layout, F64(age))), 18.0, 12.0),
    color: paper,
  })
}

pub fn captions(layout: Layout) -> List<Label> {
  y = layout.ground(0.0) + 16.0
  [("← FEMALES", -72.0, 76.0), ("AGE", 0.0, 30.0), ("MALES →", 64.0, 60.0)].map(
    ((text, across, width)) => Label {
      text,
      area: Area.around((layout.center() + across, y), width, 12.0),
    }
  )
}

// A whole side's count is a bare number. Past the pale figures that would be read as the missing,
// so a side with a gap has both numbers, each on a line with its word.
pub data RowCount { area: Area, lines: List<Label> }

pub fn count_of(layout: Layout, bar: Bar) -> RowCount? {
  if bar.mild_length() < 0.5 { return none }
  alive = bar.length().to_fixed(0)
  (end, y) = (layout.edge(bar.sex, bar.mild_length()), line_of(layout, bar.level()))
  if not bar.has_gap() {
    x = end + direction(bar.sex) * (11.0 + layout.figure_width() * 0.17)
    area = Area.around((x, y), 18.0, 12.0)
    return RowCount { area, lines: [Label { text: alive, area }] }
  }

  (size, width) = (layout.letter_size(), layout.count_width())
  x = end + direction(bar.sex) * (layout.overhang() + width / 2.0)
  height = min(layout.row_height() - 1.0, 26.0)
  line_height = height / 2.0 - 1.0
  RowCount {
    area: Area.around((x, y), width, height),
    lines: [
      Label {
        text: "{alive} alive",
        area: Area.around((x, y - line_height / 2.0), width - 4.0, line_height),
        size,
      },
      Label {
        text: "{bar.gap_length().to_fixed(0)} missing",
        area: Area.around((x, y + line_height / 2.0), width - 4.0, line_height),
        size,
        color: frost,
      },
    ],
  }
}

fn line_of(layout: Layout, level: F64) -> F64 { layout.ground(level) - layout.row_height() * 0.35 }

// All that a tag mustn't cover.
pub fn written_areas(layout: Layout, bars: [Bar]) -> List<Area> {
  var areas = bars.filter_map(bar => count_of(layout, bar)).map(count => count.area)
  areas.push(axis_area(layout))
  for caption in captions(layout) { areas.push(caption.area) }
  areas
}
