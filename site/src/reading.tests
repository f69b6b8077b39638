// Helpers for page tests, which read back the words and numbers that are written on the pyramid.
import browser
import test_tabs { BrowserTab, wait }
import ./area { Area }
import ./looking { pyramid }
import ./surface { Lettering }

// This paints nothing, and `Lettering.paint.calls` has what it was given.
pub data FakeLettering {}

pub FakeLettering is Lettering {
  fn paint(self, _pen: CanvasRenderingContext2D, _text: Str, _area: Area) {}
}

pub type Side = left | aisle | right

// `row` is the age that a label is level with, or -1 for the line under the calves.
pub data Label { text: Text, side: Side, row: Int }

pub data Writing { text: Text, x: F64, y: F64, area: Area }

// Waits, and returns all that's written in the last frame.
pub fn writing_after(time: Duration) -> List<Writing> {
  earlier = Lettering.paint.calls.size
  wait(time)
  written = Lettering.paint.calls[earlier..].map(call => Writing {
    text: call.args.text,
    x: call.args.area.middle().0,
    y: call.args.area.middle().1,
    area: call.args.area,
  })

  // A wait can have several frames, and each begins with the same label.
  written[(written.find_last_where(label => label == written[0]) else 0)..]
}

// All that's written in one frame.
pub fn labels(tab: BrowserTab) -> List<Label> {
  box = tab.bounding_box(pyramid)
  writing_after(250ms).map(written => {
    across = written.x - box.width / 2.0
    Label {
      text: written.text,
      side: if across < -17.0 { :left } else if across > 17.0 { :right } else { :aisle },
      row: ((0.89 - written.y / box.height) / 0.05).floor().to_int() else panic("y is a number"),
    }
  })
}

// The row of each number on one side, and the number, from the calves upward. It's just those that
// are followed by `word`, or else just the bare ones.
pub fn numbers_on(written: [Label], side: Side, word: Str = "") -> List<(Int, Int)> {
  written
    .filter(label => label.side == side)
    .filter_map(label => some((label.row, try (try label.text.strip_suffix(word)).trim().to_int())))
    .sorted()
}
