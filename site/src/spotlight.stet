// Picks out the notch that's being traced on the pyramid, and the way that it came.
import browser
import ./area { Area, Point }
import ./herd { Sex }
import ./history { History, Spot }
import ./layout { Layout }
import ./marks { footprints, missing_parents }
import ./scene { Season }
import ./surface { Label, draw_trail, fill_rounded, frost, ink, paper, set_font, write }
import ./tracing { Trace }

pub fn draw_spotlight(
  pen: CanvasRenderingContext2D,
  layout: Layout,
  history: History,
  season: Season,
  traced: Trace,
) {
  level = season.level_of(traced.spot.birth_year())
  if missing_parents(history, traced) is some(parents) {
    above = season.level_of(parents.spot.birth_year())
    dim_all_but(pen, layout, [level, above])
    at = gap_in(layout, history, parents.spot, parents.sex, above + 1.0)

    // The arrow is at the tag's left end, and for fathers it mustn't point at the females.
    left_limit = if parents.sex is :bull { layout.center() } else { 0.0 }
    draw_tag(pen, layout, "↓ their missing parents", at, ink, left_limit: left_limit)
  } else {
    dim_all_but(pen, layout, [level])
  }

  draw_footprints(pen, layout, history, traced.spot, level)
}

// Marks where the notch was in each year since it opened. `level` is how high it has climbed.
fn draw_footprints(
  pen: CanvasRenderingContext2D,
  layout: Layout,
  history: History,
  notch: Spot,
  level: F64,
) {
  prints = footprints(history, notch)
  first = prints[0].spot
  points = prints.map(
    print => gap_in(layout, history, print.spot, print.sex, min(F64(print.spot.age), level))
  )
  draw_trail(pen, points, 4.5)
  below_row = layout.ground(min(F64(first.age), level)) + 16.0
  draw_tag(pen, layout, "opened in year {first.year}", (points[0].0, below_row), frost)
}

fn middle_of(layout: Layout, level: F64) -> F64 { layout.ground(level) - layout.row_height() * 0.4 }

// The middle of the gap that the generation had at `spot`.
fn gap_in(layout: Layout, history: History, spot: Spot, sex: Sex, level: F64) -> Point {
  both = history.group(spot).count(sex) + history.mild_group(spot).count(sex)
  (layout.edge(sex, F64(both) / 2.0), middle_of(layout, level))
}

fn dim_all_but(pen: CanvasRenderingContext2D, layout: Layout, levels: [F64]) {
  pen.fill_style = "rgb(255 250 240 / 0.52)"
  pen.begin_path()
  pen.rect(0, 0, layout.width, layout.height)
  for level in levels {
    pen.rect(0, layout.ground(level) + 4.0, layout.width, -layout.row_height())
  }

  pen.fill(:evenodd)
}

fn draw_tag(
  pen: CanvasRenderingContext2D,
  layout: Layout,
  text: Str,
  at: Point,
  color: Str,
  left_limit: F64 = 0.0,
) {
  set_font(pen, 12)
  half = pen.measure_text(text).width / 2.0 + 9.0
  x = min(max(at.0, left_limit + half + 4.0), layout.width - half - 4.0)
  area = Area.around((x, at.1), half * 2.0, 22.0)
  fill_rounded(pen, area, 11.0, color)
  write(pen, Label { text, area, color: paper, size: 12 })
}
