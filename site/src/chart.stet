// All forty years at once. A generation runs diagonally up it, so a notch shows as a blue streak.
import browser
import ./census { last_year }
import ./chart_grid { Grid }
import ./clock
import ./exhibit
import ./focus
import ./herd { age_count }
import ./history { History, Spot }
import ./motion { mix }
import ./surface { draw_trail, fill_box, fit, ink, keep_own_taps }

pub view Chart() {
  <canvas
    id="chart"
    role="img"
    aria-label="Every age group and the births in each year, with the missing in blue"
    on.mount={await animate(element)}
    on.pointermove={focus.point(:on_chart(spot_under(event)))}
    on.pointerleave={focus.point(:away)}
    on.pointerup={if event.button == 0 { visit(spot_under(event)) }}
  ></canvas>
}

fn spot_under(event: PointerEvent) -> Spot {
  Grid { width: event.width, height: event.height }.spot_at(event.x, event.y)
}

fn visit(spot: Spot) {
  focus.press(:on_chart(spot))
  clock.jump_to(spot.year)
}

fn animate(canvas: HTMLCanvasElement) {
  keep_own_taps(canvas)
  pen = canvas.get_context("2d") else return
  loop {
    _ = await Window.next_frame()
    surface = fit(pen)
    grid = Grid { width: surface.width, height: surface.height }
    pen.clear_rect(0, 0, grid.width, grid.height)
    draw_cells(pen, grid, exhibit.history)
    draw_births(pen, grid, exhibit.history)
    draw_cursor(pen, grid, F64(clock.season.year - 1) + clock.season.progress)
    if focus.traced is some(traced) {
      for thread in traced.threads {
        draw_trail(pen, thread.trail.map(spot => (grid.x(F64(spot.year)), grid.y(spot.age))), 3.0)
      }
    }
  }
}

fn draw_cells(pen: CanvasRenderingContext2D, grid: Grid, history: History) {
  (width, height) = (grid.column_width() - 1.5, grid.cell_height() - 0.6)
  for year in 0..=last_year {
    for age in 0..age_count {
      color = cell_color(history, Spot { year, age })
      fill_box(
        pen,
        grid.x(F64(year)) - width / 2.0,
        grid.y(age) - height / 2.0,
        width,
        height,
        color,
      )
    }
  }
}

// The larger the share of a group that's missing, the deeper its blue.
fn cell_color(history: History, spot: Spot) -> Text {
  (missing, whole) = (history.missing(spot), history.mild_group(spot).size())
  if whole == 0 { return "#efe4cc" }
  if missing == 0 { return "#e0cb9b" }
  "hsl(208 66% {mix(84.0, 32.0, F64(missing) / F64(whole)).round()}%)"
}

fn draw_births(pen: CanvasRenderingContext2D, grid: Grid, history: History) {
  most = history.mild.map(census => census.births.size()).max() else return
  per_calf = grid.tallest_birth_bar() / F64(max(most, 1))
  width = grid.column_width() - 1.5
  for year in 1..=last_year {
    left = grid.x(F64(year)) - width / 2.0
    (born, usual) = (history.actual[year].births.size(), history.mild[year].births.size())
    fill_box(pen, left, grid.height, width, -per_calf * F64(usual), "#8fc0e8")
    fill_box(pen, left, grid.height, width, -per_calf * F64(born), "#cf7a3c")
  }
}

fn draw_cursor(pen: CanvasRenderingContext2D, grid: Grid, year: F64) {
  width = grid.column_width() - 1.0
  pen.stroke_style = ink
  pen.line_width = 1.5
  pen.stroke_rect(grid.x(year) - width / 2.0, 0.75, width, grid.height - 1.5)
}
