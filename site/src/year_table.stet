// Every year's sum in one table, for anyone who wants to check it.
import fields
import extra/data_table
import ./census { last_year }
import ./exhibit
import ./history { History, Winter }
import ./rates { Weather }

const column_width = 104

pub data YearRow {
  year: Int,
  winter: Weather,
  last: Int,
  born: Int,
  died: Int,
  herd: Int,
  mild: Int,
  mild_born: Int,
}

pub YearRow is fields.Fields

fn row_for(history: History, year: Winter) -> YearRow {
  census = history.actual[year]
  YearRow {
    year,
    winter: history.winters.weather(year),
    last: history.actual[year - 1].herd.size(),
    born: census.births.size(),
    died: census.deaths.size(),
    herd: census.herd.size(),
    mild: history.mild[year].herd.size(),
    mild_born: history.mild[year].births.size(),
  }
}

pub view YearTable() {
  live rows = List.filled_by(last_year, i => row_for(exhibit.history, i + 1))
  live columns = [
    data_table.column("year", "Year", width: 80),
    data_table.column("winter", "Winter", width: 128),
    data_table.column("last", "Last year", width: column_width),
    data_table.column("born", "+ Born", width: column_width),
    data_table.column("died", "− Died", width: column_width),
    data_table.column("herd", "= Herd", width: column_width),
    data_table.column("mild", "If all mild", width: column_width),
    data_table.column("mild_born", "Born if all mild", width: 144),
  ]
  live years = data_table.table(@rows, row => "{row.year}", @columns, is_paged: false)

  <data_table.Table
    table={@years}
    label="The herd in each year"
    cards={false}
    style.max-height="65dvh"
  >
    view cell(row, field) {
      <span class.harsh-year={row.winter is :harsh}>{@years.cell_text(row, field)}</span>
    }
  </data_table.Table>
}
