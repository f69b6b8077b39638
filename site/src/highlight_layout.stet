// Lays out a notch's past on the pyramid, as a highlight: its lit rows, its trail and its tags.
import ./area { Area, Point, distance, nearest_clear }
import ./herd { Sex }
import ./history { History, Spot }
import ./labels { written_areas }
import ./layout { Layout, bar_gap }
import ./notch_past { footprints, missing_parents }
import ./scene { Bar, Season }
import ./surface { Label, frost, ink, paper }
import ./tracing { Trace }

// On a canvas that's narrower than this, a tag may be folded to fit beside its row.
const narrow_width = 600.0

// A tag may have to stand well away from its gap, so a line joins it to `target`.
pub data Tag { area: Area, lines: List<Label>, color: Text, target: Point }

pub data Highlight { lit_levels: List<F64>, trail: List<Point>, tags: List<Tag> }

// What a tag is to say, in `lines` if it's folded. It's best placed `rise` above its target.
data Note { lines: List<Text>, color: Text, target: Point, rise: F64 }

// `overlays` are the parts of the page that lie over the canvas.
pub fn lay_out_highlight(
  layout: Layout,
  history: History,
  season: Season,
  traced: Trace,
  overlays: [Area],
) -> Highlight {
  level = season.level_of(traced.spot.birth_year())
  prints = footprints(history, traced.spot)
  trail = prints.map(
    print => gap_in(layout, history, print.spot, print.sex, min(F64(print.spot.age), level))
  )

  var lit_levels: List<F64> = [level]
  var notes = List<Note>()
  if missing_parents(history, traced) is some(parents) {
    above = season.level_of(parents.spot.birth_year())
    lit_levels.push(above)
    target = gap_in(layout, history, parents.spot, parents.sex, above)
    notes.push(Note { lines: ["their", "missing", "parents"], color: ink, target, rise: 4.0 })
  }

  notes.push(Note {
    lines: ["opened in", "year {prints[0].spot.year}"],
    color: frost,
    target: trail[0],
    rise: -4.0,
  })

  bars = scene.bars(history, season)
  var taken = written_areas(layout, bars)
  taken.extend(overlays)
  for bar in bars {
    if lit_levels.has(bar.level()) { taken.push(area_of(layout, bar)) }
  }

  for point in trail {
    taken.push(Area.around(point, 12.0, layout.row_height() * 0.8))
  }

  var tags = List<Tag>()
  for note in notes {
    // There's room for one tag under each side's caption, except on a tiny canvas.
    tag = tag_for(layout, note, taken) else continue
    taken.push(tag.area)
    tags.push(tag)
  }

  Highlight { lit_levels, trail, tags }
}

// A tag keeps to its gap's side of the aisle if there's room for it there.
fn tag_for(layout: Layout, note: Note, taken: [Area]) -> Tag? {
  var shapes: List<List<Text>> = [[note.lines.join(" ")]]
  if layout.width < narrow_width { shapes.push(note.lines) }
  cows = Area { left: 0.0, top: 0.0, right: layout.center(), bottom: layout.height }
  bulls = Area { ..cows, left: layout.center(), right: layout.width }
  for side in if note.target.0 < layout.center() { [cows, bulls] } else { [bulls, cows] } {
    tags = shapes.filter_map(lines => place_tag(note, lines, layout.letter_size() + 1, side, taken))
    if tags.min_by(tag => distance(tag.area.middle(), note.target)) is some(tag) { return tag }
  }

  none
}

fn place_tag(note: Note, lines: [Text], size: Int, side: Area, taken: [Area]) -> Tag? {
  longest = try lines.map(line => line.size).max()
  (width, line_height) = (F64(longest * size) * 0.58, F64(size + 1))
  height = F64(lines.size) * line_height + 6.0
  wanted = Area.around((note.target.0, note.target.1 - note.rise), width + 12.0, height)
  area = try nearest_clear(wanted, side, taken)
  labels = List.filled_by(lines.size, i => {
    y = area.top + 3.0 + (F64(i) + 0.5) * line_height
    Label {
      text: lines[i],
      area: Area.around((area.middle().0, y), width + 4.0, line_height),
      color: paper,
      size,
    }
  })

  Tag { area, lines: labels, color: note.color, target: note.target }
}

fn area_of(layout: Layout, bar: Bar) -> Area {
  (start, end) = (layout.edge(bar.sex, 0.0), layout.edge(bar.sex, bar.mild_length()))
  bottom = layout.ledge_bottom(bar.level())
  Area {
    left: min(start, end),
    top: bottom - layout.row_height() + bar_gap,
    right: max(start, end),
    bottom,
  }
}

// The middle of the gap that the generation had at `spot`.
fn gap_in(layout: Layout, history: History, spot: Spot, sex: Sex, level: F64) -> Point {
  both = history.group(spot).count(sex) + history.mild_group(spot).count(sex)
  (layout.edge(sex, F64(both) / 2.0), layout.ground(level) - layout.row_height() * 0.4)
}
