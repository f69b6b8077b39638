// Where things go on the chart of all the years. It has a column for each year, with a cell for
// each age and a bar for the births below them.
import ./census { Year, last_year }
import ./herd { Age, age_count }

pub data Grid { width: F64, height: F64 }

pub fn Grid.column_width(self) -> F64 { @width / F64(last_year + 1) }

pub fn Grid.cell_height(self) -> F64 { @height * 0.68 / F64(age_count) }

pub fn Grid.tallest_birth_bar(self) -> F64 { @height * 0.27 }

// These two give the middle of a column, and of a row of cells.
pub fn Grid.x(self, year: F64) -> F64 { (year + 0.5) * @column_width() }
pub fn Grid.y(self, age: Age) -> F64 { (F64(age_count - age) - 0.5) * @cell_height() }

pub fn Grid.year_at(self, x: F64) -> Year {
  (x / @column_width()).floor().to_int_clamped(0, last_year)
}
