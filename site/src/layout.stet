// Where the pyramid's rows and animals go on a canvas, in CSS pixels.
import ./herd { Sex, age_count }
import ./history { History }

// The ages are written in an aisle between the cows and the bulls.
pub const half_aisle = 17.0

// A bar stands on a ledge, which is drawn just under its row's line.
pub const ledge_depth = 3.0

// This is left clear between a bar's top and the ledge above it.
pub const bar_gap = 2.0

// `columns` is how many animals each side of a row has room for.
pub data Layout { width: F64, height: F64, columns: Int }

// The scale is set by the mild years, so it stays put as time passes and winters are added.
pub fn columns_for(history: History) -> Int {
  var widest = 1
  for census in history.mild {
    for group in census.herd.groups { widest = max(widest, max(group.cows, group.bulls)) }
  }

  widest
}

pub fn Layout.center(self) -> F64 { @width / 2.0 }

pub fn Layout.row_height(self) -> F64 { @height * 0.8 / F64(age_count) }

// The line that an age group stands on. `level` is its age, or between two as it climbs.
pub fn Layout.ground(self, level: F64) -> F64 { @height * 0.89 - level * @row_height() }

pub fn Layout.ledge_bottom(self, level: F64) -> F64 { @ground(level) + ledge_depth }

// A row takes in its ledge, and meets the row below halfway across the gap.
pub fn Layout.row_bottom(self, level: F64) -> F64 { @ground(level) + (ledge_depth + bar_gap / 2.0) }

pub fn Layout.bar_height(self) -> F64 { @row_height() - (ledge_depth + bar_gap) }

// How many rows up `y` is.
pub fn Layout.level_at(self, y: F64) -> F64 { (@row_bottom(0.0) - y) / @row_height() }

// How many animals stand between the aisle and `x`.
pub fn Layout.reach_at(self, x: F64) -> F64 { ((x - @center()).abs() - half_aisle) / @spacing() }

// The room that each animal takes up in its row.
pub fn Layout.spacing(self) -> F64 {
  room = max(@center() - half_aisle - @room_for_counts(), 1.0)
  min(room / F64(@columns), @row_height() * 1.3)
}

// The edge of a bar of `count` animals. Cows stand on the left, and bulls on the right.
pub fn Layout.edge(self, sex: Sex, count: F64) -> F64 {
  @center() + direction(sex) * (half_aisle + count * @spacing())
}

// The length of a grown bull. Neighbors overlap a little, as they do in a herd.
pub fn Layout.figure_width(self) -> F64 { min(@row_height() * 1.3, max(@spacing() * 1.5, 19.0)) }

// How far past the end of its bar the last figure may reach.
pub fn Layout.overhang(self) -> F64 { max(@figure_width() - @spacing(), 0.0) / 2.0 + 1.0 }

// The size of the words beside a gap, of which two lines have to fit in a row.
pub fn Layout.letter_size(self) -> Int { (@row_height() * 0.46).to_int_clamped(9, 11) }

// There's room in this for "60 missing".
pub fn Layout.count_width(self) -> F64 { F64(@letter_size()) * 6.0 + 6.0 }

// This is kept free at each end of the widest row, even with no gap, so that the scale stays put.
pub fn Layout.room_for_counts(self) -> F64 { @count_width() + max(@row_height() * 0.25, 11.0) }

pub fn direction(sex: Sex) -> F64 {
  if sex is :cow { -1.0 } else { 1.0 }
}
