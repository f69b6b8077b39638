import ./census { Year }
import ./history { History, Plan, Winters }
import ./layout { columns_for }
import ./scene { Season, bars }

test "every count is on the canvas, past its own bar and clear of the next count" (
  plan: Plan,
  winters: Winters,
  year: Year,
) {
  history = History(plan, winters)
  for (width, height) in [(320.0, 384.0), (390.0, 410.0), (944.0, 598.0), (2000.0, 1200.0)] {
    layout = Layout { width, height, columns: columns_for(history) }
    for bar in bars(history, Season { year }) {
      area = (count_of(layout, bar) else continue).area
      end = layout.edge(bar.sex, bar.mild_length())
      expect if bar.sex is :cow {
        0.0 <= area.left and area.right < end
      } else {
        end < area.left and area.right <= width
      }

      expect area.height() < layout.row_height()
    }
  }
}
