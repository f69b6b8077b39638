// The land behind the herd: sky, far ridges, the hill that the pyramid stands on, and the grass.
import browser
import math { tau }
import ./layout { Layout }
import ./motion { mix, scatter }

type Rgb = (Int, Int, Int)

// `snow` runs from 0 in summer to 1 in the depth of a harsh winter.
pub fn draw_prairie(pen: CanvasRenderingContext2D, layout: Layout, snow: F64, seconds: F64) {
  draw_sky(pen, layout, snow)
  draw_clouds(pen, layout, seconds)
  draw_ridge(pen, layout, 0.40, 0.035, seasonal((173, 182, 190), (168, 181, 198), snow))
  draw_ridge(pen, layout, 0.47, 0.018, seasonal((165, 176, 148), (196, 207, 220), snow))
  draw_ridge(pen, layout, 0.55, 0.01, seasonal((180, 180, 120), (213, 223, 233), snow))
  draw_hill(pen, layout, snow)
  draw_grass(pen, layout, snow, seconds)
}

pub fn draw_snowfall(pen: CanvasRenderingContext2D, layout: Layout, snow: F64, seconds: F64) {
  if snow == 0.0 { return }
  pen.fill_style = "rgb(255 255 255 / {snow * 0.9})"
  for flake in 0..420 {
    nearness = mix(0.3, 1.0, scatter(flake, 5))
    x = (layout.width * scatter(flake, 6) + seconds * 330.0 * nearness).floor_mod(layout.width)
    y = (layout.height * scatter(flake, 7) + seconds * 190.0 * nearness).floor_mod(layout.height)
    pen.begin_path()
    pen.ellipse(x, y, nearness * 4.2, nearness * 2.2, 0.5, 0, tau)
    pen.fill()
  }
}

fn seasonal(summer: Rgb, winter: Rgb, snow: F64) -> Text {
  red = mix(F64(summer.0), F64(winter.0), snow)
  green = mix(F64(summer.1), F64(winter.1), snow)
  blue = mix(F64(summer.2), F64(winter.2), snow)
  "rgb({red} {green} {blue})"
}

fn draw_sky(pen: CanvasRenderingContext2D, layout: Layout, snow: F64) {
  sky = pen.create_linear_gradient(0, 0, 0, layout.height * 0.45)
  sky.add_color_stop(0, seasonal((176, 210, 220), (139, 154, 178), snow))
  sky.add_color_stop(1, seasonal((253, 229, 184), (200, 210, 224), snow))
  pen.fill_style = sky
  pen.fill_rect(0, 0, layout.width, layout.height)

  for (radius, opacity) in [(0.11, 0.18), (0.075, 0.3), (0.048, 1.0)] {
    pen.fill_style = "rgb(255 248 222 / {opacity * (1.0 - snow)})"
    pen.begin_path()
    pen.arc(layout.width * 0.9, layout.height * 0.25, layout.height * radius, 0, tau)
    pen.fill()
  }
}

fn draw_clouds(pen: CanvasRenderingContext2D, layout: Layout, seconds: F64) {
  pen.fill_style = "rgb(255 255 255 / 0.4)"
  for cloud in 0..6 {
    size = mix(30.0, 64.0, scatter(cloud, 1))
    x = (F64(cloud) / 6.0 * layout.width + seconds * size / 14.0).floor_mod(layout.width + 240.0)
      - 120.0
    y = layout.height * mix(0.04, 0.28, scatter(cloud, 2))
    pen.begin_path()
    pen.ellipse(x, y, size * 1.3, size * 0.17, 0, 0, tau)
    pen.ellipse(x - size * 0.2, y - size * 0.14, size * 0.6, size * 0.22, 0, 0, tau)
    pen.fill()
  }
}

// `level` and `roughness` are shares of the canvas's height.
fn draw_ridge(
  pen: CanvasRenderingContext2D,
  layout: Layout,
  level: F64,
  roughness: F64,
  color: Str,
) {
  pen.fill_style = color
  pen.begin_path()
  pen.move_to(0, layout.height)
  for step in 0..=60 {
    x = layout.width * F64(step) / 60.0
    wave = (x / 70.0 + level * 40.0).sin() + 0.4 * (x / 23.0 + level * 90.0).sin()
    pen.line_to(x, layout.height * (level + roughness * wave))
  }

  pen.line_to(layout.width, layout.height)
  pen.fill()
}

fn draw_hill(pen: CanvasRenderingContext2D, layout: Layout, snow: F64) {
  (width, height) = (layout.width, layout.height)
  slope = pen.create_linear_gradient(0, 0, 0, height)
  slope.add_color_stop(0, seasonal((238, 213, 146), (250, 252, 255), snow))
  slope.add_color_stop(0.7, seasonal((211, 194, 116), (232, 239, 246), snow))
  slope.add_color_stop(1, seasonal((163, 170, 92), (214, 226, 238), snow))
  pen.fill_style = slope
  pen.begin_path()
  pen.move_to(0, height * 0.66)
  pen.bezier_curve_to(
    width * 0.16,
    height * 0.52,
    width * 0.2,
    height * 0.055,
    width * 0.5,
    height * 0.055,
  )
  pen.bezier_curve_to(
    width * 0.8,
    height * 0.055,
    width * 0.84,
    height * 0.54,
    width,
    height * 0.68,
  )
  pen.line_to(width, height)
  pen.line_to(0, height)
  pen.fill()
}

fn draw_grass(pen: CanvasRenderingContext2D, layout: Layout, snow: F64, seconds: F64) {
  pen.stroke_style = seasonal((132, 141, 70), (176, 188, 198), snow)
  pen.line_width = 1
  pen.begin_path()
  for tuft in 0..(layout.width / 9.0).to_int_clamped(0, 200) {
    x = layout.width * scatter(tuft, 3)
    y = layout.height * mix(0.92, 1.01, scatter(tuft, 4))
    sway = 2.0 * (seconds * 1.3 + x / 60.0).sin()
    for lean in [-3.0, 0.0, 3.0] {
      pen.move_to(x + lean / 3.0, y)
      pen.line_to(x + lean + sway, y - 9.0 + lean.abs())
    }
  }

  pen.stroke()
}
