import ./census { Year }
import ./history { History, Plan, Winters }
import ./layout { columns_for }
import ./scene { Season, bars }

test "every count is on the canvas, past its own bar and clear of the next count" (
  plan: Plan,
  winters: Winters,
  year: Year,
) {
  history = History(plan, winters)
  for (width, height) in [(320.0, 384.0), (390.0, 410.0), (944.0, 598.0), (2000.0, 1200.0)] {
    layout = Layout { width, height, columns: columns_for(history) }
    for bar in bars(history, Season { year }) {
      area = (count_of(layout, bar) else continue).area
      end = layout.edge(bar.sex, bar.mild_length())
      expect if bar.sex is :cow {
        0.0 <= area.left and area.right < end
      } else {
        end < area.left and area.right <= width
      }

      expect area.height() < layout.row_height()
    }
  }
}

// How much of the canvas's top is left for the stage's heading and its button. It ends at a gap's
// count in the oldest row or, on the shortest canvases, at a bare number there. It's worked out
// apart from the layout's code, so that a change to that shows up here.
pub fn headroom(height: F64) -> F64 {
  // The calves stand 89% of the way down, and a count's middle is 0.35 of a row above its line.
  row = 0.05 * height
  middle = 0.89 * height - (15.0 + 0.35) * row

  // A gap's count is a pixel shorter than its row, and a bare number is 12 pixels tall.
  tallest = max(row - 1.0, 12.0)
  rounding_error = 0.01
  middle - tallest / 2.0 - rounding_error
}

test "no count reaches into the headroom, even between summers" (
  plan: Plan,
  winters: Winters,
  year: Year,
) {
  history = History(plan, winters)
  for height in [200.0, 384.0, 598.0, 1200.0] {
    layout = Layout { width: 320.0, height, columns: columns_for(history) }
    for tenths in 1..=10 {
      for bar in bars(history, Season { year, progress: F64(tenths) / 10.0 }) {
        expect (count_of(layout, bar) else continue).area.top >= headroom(height)
      }
    }
  }
}
