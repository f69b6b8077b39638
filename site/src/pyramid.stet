// Draws the pyramid that the animals stand in: its bars, ages and counts.
import browser
import ./herd { Sex }
import ./labels { ages, axis_area, captions, count_of }
import ./layout { Layout, ledge_depth }
import ./scene { Bar }
import ./surface { fill_box, fill_rounded, frost, write }

table ledge_color(sex: Sex) -> Str {
  :cow  => "#b5562f"
  :bull => "#55703f"
}

pub fn draw_labels(pen: CanvasRenderingContext2D, layout: Layout, bars: [Bar]) {
  fill_rounded(pen, axis_area(layout), 10.0, "#7a5a36")
  for label in ages(layout) + captions(layout) { write(pen, label) }
  for bar in bars {
    count = count_of(layout, bar) else continue
    if bar.has_gap() { fill_rounded(pen, count.area, 4.0, "rgb(255 250 240 / 0.8)") }
    for line in count.lines { write(pen, line) }
  }
}

pub fn draw_bar(pen: CanvasRenderingContext2D, layout: Layout, bar: Bar) {
  (ground, height) = (layout.ground(bar.level()), layout.bar_height())
  start = layout.edge(bar.sex, 0.0)
  end = layout.edge(bar.sex, bar.length())
  mild_end = layout.edge(bar.sex, bar.mild_length())
  fill_box(pen, start, ground, end - start, -height, "rgb(255 248 225 / 0.45)")
  fill_box(pen, start, ground, end - start, ledge_depth, ledge_color(bar.sex))
  fill_box(pen, end, ground, mild_end - end, -height, "#bcdcf3")
  fill_box(pen, end, ground, mild_end - end, ledge_depth, frost)
}
