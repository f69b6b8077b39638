// Draws the chart that the animals stand in: its bars, ages and counts.
import browser
import ./herd { Sex, age_count }
import ./layout { Layout, direction }
import ./scene { Bar }
import ./surface { fill_box, frost, paper, write }

table ledge_color(sex: Sex) -> Str {
  :cow  => "#b5562f"
  :bull => "#55703f"
}

pub fn draw_axis(pen: CanvasRenderingContext2D, layout: Layout) {
  top = layout.ground(F64(age_count)) + 4.0
  pen.fill_style = "#7a5a36"
  pen.begin_path()
  pen.round_rect(layout.center() - 10.0, top, 20, layout.ground(0.0) - top + 3.0, [10])
  pen.fill()
  for age in 0..age_count {
    write(
      pen,
      "{age}",
      layout.center(),
      layout.ground(F64(age)) - layout.row_height() * 0.35,
      color: paper,
    )
  }

  y = layout.ground(0.0) + 16.0
  write(pen, "← FEMALES", layout.center() - 72.0, y)
  write(pen, "AGE", layout.center(), y)
  write(pen, "MALES →", layout.center() + 64.0, y)
}

pub fn draw_bar(pen: CanvasRenderingContext2D, layout: Layout, bar: Bar) {
  (ground, height) = (layout.ground(bar.level()), layout.row_height() - 5.0)
  start = layout.edge(bar.sex, 0.0)
  end = layout.edge(bar.sex, bar.length())
  mild_end = layout.edge(bar.sex, bar.mild_length())
  fill_box(pen, start, ground, end - start, -height, "rgb(255 248 225 / 0.45)")
  fill_box(pen, start, ground, end - start, 3.0, ledge_color(bar.sex))
  fill_box(pen, end, ground, mild_end - end, -height, "#bcdcf3")
  fill_box(pen, end, ground, mild_end - end, 3.0, frost)
  if bar.mild_length() >= 0.5 {
    x = mild_end + direction(bar.sex) * (11.0 + layout.figure_width() * 0.17)
    write(pen, bar.length().to_fixed(0), x, ground - layout.row_height() * 0.35)
  }
}
