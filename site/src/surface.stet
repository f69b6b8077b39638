// What the page's canvases share.
import browser
import math { tau }
import ./area { Area, Point }

pub const ink = "#33261a"
pub const paper = "#fffaf0"
pub const frost = "#1f66a3"

// A canvas's size in CSS pixels, and how many of the screen's pixels there are to each.
pub data Surface { width: F64, height: F64, pixel_ratio: F64 }

// Gives the canvas one pixel for each of the screen's, and sets its pen to draw in CSS pixels.
pub fn fit(pen: CanvasRenderingContext2D) -> Surface {
  canvas = pen.canvas
  (width, height) = (F64(canvas.client_width), F64(canvas.client_height))
  pixel_ratio = window.device_pixel_ratio
  across = (width * pixel_ratio).round().to_int_clamped(1, 16_000)
  down = (height * pixel_ratio).round().to_int_clamped(1, 16_000)
  if canvas.width != across or canvas.height != down {
    canvas.width = across
    canvas.height = down
  }

  pen.set_transform(pixel_ratio, 0, 0, pixel_ratio, 0, 0)
  Surface { width, height, pixel_ratio }
}

// A browser moves a tap to the nearest element that listens for clicks, and the pointer's events
// don't count. So without this, a button beside a canvas would take the taps along its edge.
pub fn keep_own_taps(canvas: HTMLCanvasElement) {
  canvas.on_click(_ => {})
}

pub fn fill_box(
  pen: CanvasRenderingContext2D,
  x: F64,
  y: F64,
  width: F64,
  height: F64,
  color: Str,
) {
  pen.fill_style = color
  pen.fill_rect(x, y, width, height)
}

pub fn fill_rounded(pen: CanvasRenderingContext2D, area: Area, radius: F64, color: Str) {
  pen.fill_style = color
  pen.begin_path()
  pen.round_rect(area.left, area.top, area.width(), area.height(), [radius])
  pen.fill()
}

// The text is centered in its area, and narrowed if a wide font would spill out of it.
pub data Label { text: Text, area: Area, color: Text = ink, size: Int = 11 }

pub fn write(pen: CanvasRenderingContext2D, label: Label) {
  pen.font = "600 {label.size}px system-ui, sans-serif"
  pen.text_align = :center
  pen.text_baseline = :middle
  pen.fill_style = label.color
  Lettering.paint(pen, label.text, label.area)
}

// Words can't be read back from a canvas's pixels, so they go through a port that a test can fake.
pub port Lettering {
  paint(pen: CanvasRenderingContext2D, text: Str, area: Area)
}

pub data CanvasLettering {}

pub CanvasLettering is Lettering {
  fn paint(self, pen: CanvasRenderingContext2D, text: Str, area: Area) {
    (x, y) = area.middle()
    pen.fill_text(text, x, y, area.width())
  }
}

// A line with a dot at each point. It has a pale edge, so that it shows on any color.
pub fn draw_trail(
  pen: CanvasRenderingContext2D,
  points: [Point],
  dot_radius: F64,
  color: Str = ink,
) {
  pen.line_join = :round
  for (coat, edge) in [(paper[..], 1.5), (color, 0.0)] {
    pen.stroke_style = coat
    pen.fill_style = coat
    pen.line_width = 2.0 + 2.0 * edge
    pen.begin_path()
    for (x, y) in points { pen.line_to(x, y) }
    pen.stroke()
    for (x, y) in points {
      pen.begin_path()
      pen.arc(x, y, dot_radius + edge, 0, tau)
      pen.fill()
    }
  }
}
