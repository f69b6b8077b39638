// Where things go on the chart of all the years. It has a column for each year, with a cell for
// each age and a bar for the births below them.
import ./census { Year, last_year }
import ./herd { Age, age_count, oldest_age }
import ./history { Spot }

pub data Grid { width: F64, height: F64 }

pub fn Grid.column_width(self) -> F64 { @width / F64(last_year + 1) }

pub fn Grid.cell_height(self) -> F64 { @height * 0.68 / F64(age_count) }

pub fn Grid.tallest_birth_bar(self) -> F64 { @height * 0.27 }

// These two give the middle of a column, and of a row of cells.
pub fn Grid.x(self, year: F64) -> F64 { (year + 0.5) * @column_width() }
pub fn Grid.y(self, age: Age) -> F64 { (F64(age_count - age) - 0.5) * @cell_height() }

pub fn Grid.year_at(self, x: F64) -> Year {
  (x / @column_width()).floor().to_int_clamped(0, last_year)
}

// A bar of births counts as that year's calves.
pub fn Grid.spot_at(self, x: F64, y: F64) -> Spot {
  rows_down = (y / @cell_height()).floor().to_int_clamped(0, oldest_age)
  Spot { year: @year_at(x), age: oldest_age - rows_down }
}
