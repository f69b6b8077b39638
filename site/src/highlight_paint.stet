// Paints a highlight that has been laid out.
import browser
import ./area { Area }
import ./highlight_layout { Highlight }
import ./layout { Layout }
import ./surface { draw_trail, fill_rounded, write }

pub fn dim_all_but(pen: CanvasRenderingContext2D, layout: Layout, levels: [F64]) {
  pen.fill_style = "rgb(255 250 240 / 0.52)"
  pen.begin_path()
  pen.rect(0, 0, layout.width, layout.height)
  for level in levels {
    pen.rect(0, layout.row_bottom(level), layout.width, -layout.row_height())
  }

  pen.fill(:evenodd)
}

// The trail, and the tags' lines, pass behind all that's `written`.
pub fn draw_highlight(
  pen: CanvasRenderingContext2D,
  layout: Layout,
  highlight: Highlight,
  written: [Area],
) {
  pen.save()
  pen.begin_path()
  pen.rect(0, 0, layout.width, layout.height)
  for area in written { pen.rect(area.left, area.top, area.width(), area.height()) }
  pen.clip(:evenodd)
  for tag in highlight.tags {
    // From the tag's near end, less of the line is hidden behind the counts.
    x = tag.target.0.clamp(tag.area.left + 8.0, tag.area.right - 8.0)
    draw_trail(pen, [(x, tag.area.middle().1), tag.target], 2.5, color: tag.color)
  }

  draw_trail(pen, highlight.trail, 4.5)
  pen.restore()

  for tag in highlight.tags {
    fill_rounded(pen, tag.area, 9.0, tag.color)
    for line in tag.lines { write(pen, line) }
  }
}
