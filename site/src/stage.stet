// The main canvas, where the herd stands.
import browser
import ./clock
import ./exhibit
import ./figures { chart_opacity, figures }
import ./focus { Pointer }
import ./layout { Layout }
import ./prairie { draw_prairie, draw_snowfall }
import ./pyramid { draw_axis, draw_bar }
import ./scene
import ./spotlight { draw_spotlight }
import ./sprites { Sprites }
import ./surface { fit }

pub view Stage() {
  live weather = exhibit.winters.weather(clock.year)
  live subtitle = if clock.year == 0 { "The first count" } else { "After a {@weather.name} winter" }

  <section class="stage">
    <canvas
      id="pyramid"
      role="img"
      aria-label="The herd, standing in an age pyramid"
      class.over-notch={focus.hovered is not none}
      on.mount={await animate(element)}
      on.pointermove={focus.point(place_under(event))}
      on.pointerleave={focus.point(:away)}
      on.pointerup={if event.button == 0 { focus.press(place_under(event)) }}
    ></canvas>
    <hgroup><h2>"Year {clock.year}"</h2><p>{@subtitle}</p></hgroup>
    <button class="small" on.click={clock.graze_or_gather()}>
      if clock.is_grazing { "Gather the herd" } else { "Let them graze" }
    </button>
  </section>
}

fn place_under(event: PointerEvent) -> Pointer {
  layout = Layout { width: event.width, height: event.height, columns: exhibit.columns }
  count_reach = layout.room_for_counts() / layout.spacing()
  :on_pyramid(layout.level_at(event.y), layout.reach_at(event.x), count_reach)
}

fn animate(canvas: HTMLCanvasElement) {
  pen = canvas.get_context("2d") else return
  var sprite_size = (1.0, 1.0)
  var sprites = Sprites(1.0, 1.0)
  loop {
    _ = await Window.next_frame()
    surface = fit(pen)
    layout = Layout { width: surface.width, height: surface.height, columns: exhibit.columns }
    if sprite_size != (layout.figure_width(), surface.pixel_ratio) {
      sprite_size = (layout.figure_width(), surface.pixel_ratio)
      sprites = Sprites(layout.figure_width(), surface.pixel_ratio)
    }

    draw(pen, layout, sprites, clock.seconds)
  }
}

fn draw(pen: CanvasRenderingContext2D, layout: Layout, sprites: Sprites, seconds: F64) {
  bars = scene.bars(exhibit.history, clock.season)
  snow = clock.season.snow(exhibit.winters)
  draw_prairie(pen, layout, snow, seconds)
  pen.global_alpha = chart_opacity(clock.gathered)
  draw_axis(pen, layout)
  for bar in bars { draw_bar(pen, layout, bar) }
  pen.global_alpha = 1
  for figure in figures(bars, layout, clock.gathered, seconds) { sprites.draw(pen, figure) }
  if focus.traced is some(traced) and traced.spot.year == clock.year and clock.is_in_rows {
    draw_spotlight(pen, layout, exhibit.history, clock.season, traced)
  }

  draw_snowfall(pen, layout, snow, seconds)
}
