// The main canvas, where the herd stands.
import browser
import ./area { Area }
import ./clock
import ./exhibit
import ./figures { pyramid_opacity, figures }
import ./focus { Pointer }
import ./highlight_layout { Highlight, lay_out_highlight }
import ./highlight_paint { dim_all_but, draw_highlight }
import ./labels { written_areas }
import ./layout { Layout }
import ./prairie { draw_prairie, draw_snowfall }
import ./pyramid { draw_bar, draw_labels }
import ./scene
import ./sprites { SpriteSize, Sprites }
import ./surface { fit, keep_own_taps }

pub view Stage() {
  live weather = exhibit.winters.weather(clock.year)
  live subtitle = if clock.year == 0 { "The first count" } else { "After a {@weather.name} winter" }

  // This is none while the sheet has no bison on it.
  var sprites: Sprites? = none

  fn animate(canvas: HTMLCanvasElement) {
    keep_own_taps(canvas)
    pen = canvas.get_context("2d") else return

    // A restart of the browser's graphics wipes every canvas. The others are painted in each frame.
    sheet = OffscreenCanvas(0, 0)
    sheet.on_contextrestored(_ => @sprites = none)
    loop {
      _ = await Window.next_frame()
      surface = fit(pen)
      layout = Layout { width: surface.width, height: surface.height, columns: exhibit.columns }
      size = SpriteSize { figure_width: layout.figure_width(), pixel_ratio: surface.pixel_ratio }
      draw(pen, layout, sprites_at(size, sheet), clock.seconds)
    }
  }

  fn sprites_at(size: SpriteSize, sheet: OffscreenCanvas) -> Sprites {
    if @sprites is some(painted) and painted.size == size { return painted }
    fresh = Sprites(sheet, size)
    @sprites = fresh
    fresh
  }

  <section class="stage">
    <canvas
      id="pyramid"
      role="img"
      aria-label="The herd, standing in an age pyramid"
      class.over-notch={focus.hovered is not none}
      on.mount={await animate(element)}
      on.pointermove={focus.point(place_under(event))}
      on.pointerleave={focus.point(:away)}
      on.pointerup={if event.button == 0 { focus.press(place_under(event)) }}
    ></canvas>
    <hgroup><h2>"Year {clock.year}"</h2><p>{@subtitle}</p></hgroup>
    <button class="small" on.click={clock.graze_or_gather()}>
      if clock.is_grazing { "Gather the herd" } else { "Let them graze" }
    </button>
  </section>
}

fn place_under(event: PointerEvent) -> Pointer {
  layout = Layout { width: event.width, height: event.height, columns: exhibit.columns }
  count_reach = layout.room_for_counts() / layout.spacing()
  :on_pyramid(layout.level_at(event.y), layout.reach_at(event.x), count_reach)
}

fn draw(pen: CanvasRenderingContext2D, layout: Layout, sprites: Sprites, seconds: F64) {
  bars = scene.bars(exhibit.history, clock.season)
  snow = clock.season.snow(exhibit.winters)
  draw_prairie(pen, layout, snow, seconds)
  pen.global_alpha = pyramid_opacity(clock.gathered)
  for bar in bars { draw_bar(pen, layout, bar) }
  pen.global_alpha = 1
  for figure in figures(bars, layout, clock.gathered, seconds) { sprites.draw(pen, figure) }

  // The ages and counts go on after the dimming, so that they can all still be read.
  highlighted = highlight_now(pen.canvas, layout)
  if highlighted is some(highlight) { dim_all_but(pen, layout, highlight.lit_levels) }
  pen.global_alpha = pyramid_opacity(clock.gathered)
  draw_labels(pen, layout, bars)
  pen.global_alpha = 1
  if highlighted is some(highlight) {
    draw_highlight(pen, layout, highlight, written_areas(layout, bars))
  }

  draw_snowfall(pen, layout, snow, seconds)
}

fn highlight_now(canvas: HTMLCanvasElement, layout: Layout) -> Highlight? {
  traced = try focus.traced
  if traced.spot.year != clock.year or not clock.is_in_rows { return none }
  lay_out_highlight(layout, exhibit.history, clock.season, traced, overlays(canvas))
}

// Where the heading and the button lie over the canvas.
fn overlays(canvas: HTMLCanvasElement) -> List<Area> {
  origin = canvas.get_bounding_client_rect()
  document.query_selector_all(".stage > :not(canvas)").map(part => {
    box = part.get_bounding_client_rect()
    (left, top) = (box.x - origin.x, box.y - origin.y)
    Area { left, top, right: left + box.width, bottom: top + box.height }
  })
}
