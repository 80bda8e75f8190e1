// Reads back what a run has saved.
import csv
import server/scenarios { read_file }
import ./fleets { infinite }

// One row of a CSV file, whose cells are found by their columns' names.
pub data Row { columns: List<Text>, cells: List<Text> }

fn Row.place_of(self, column: Str) -> Int {
  @columns.find(column) else panic("there's no column {column}")
}

pub fn Row.cell(self, column: Str) -> Text { @cells[@place_of(column)] }

pub fn Row.number(self, column: Str) -> Int {
  cell = @cell(column)
  if cell == "+Inf" { infinite } else { cell.to_int() else panic("{column} isn't a number") }
}

// The cells of these columns, with commas between them.
pub fn Row.pick(self, columns: [Str]) -> Text { columns.map(column => @cell(column)).join(",") }

// The cells from this column on, with commas between them.
pub fn Row.onward(self, column: Str) -> Text { @cells[@place_of(column)..].join(",") }

pub fn rows_of(text: Str) -> List<Row> {
  lines = csv.rows(text, ',')
  expect lines.all(cells => cells.size == lines[0].size)
  lines[1..].map(cells => Row { columns: lines[0], cells })
}

pub fn saved_rows(name: Str, folder: Str = "new") -> List<Row> {
  rows_of(read_file("{folder}/{name}.csv") else panic("it was saved"))
}

pub fn saved_column(name: Str, column: Str) -> List<Text> {
  saved_rows(name).map(row => row.cell(column))
}

// The saved rows, with each period's start cut down to its hour.
pub fn saved_lines(name: Str) -> List<Text> {
  saved_rows(name)
    .map(row => row.cells.join(",").replace("2025-03-04T", "").replace(":00:00Z", "h"))
}

// The row that a file has for the period with this start, if it has one.
pub fn saved_period(name: Str, start: Str) -> Row? {
  saved_rows(name).first_where(row => row.cell("period") == start)
}

// Each row of incident_hosts.csv, as far as its restarts.
pub fn host_counts() -> List<Text> {
  saved_rows("incident_hosts")
    .map(row => row.pick(["name", "host", "dated", "undated", "restarts"]))
}

const result_files = ["series", "periods", "unprovable", "incidents", "incident_hosts"]

pub fn result_in(folder: Str) -> List<Text?> {
  result_files[..].map(name => read_file("{folder}/{name}.csv"))
}
