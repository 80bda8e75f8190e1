// Reads back what a run has saved.
import csv
import server/scenarios { read_file }
import ./fleets { infinite }

pub fn saved_rows(name: Str, folder: Str = "new") -> List<List<Text>> {
  copy csv.rows(read_file("{folder}/{name}.csv") else panic("it was saved"), ',')[1..]
}

// The saved rows, with each period's start cut down to its hour.
pub fn saved_lines(name: Str) -> List<Text> {
  saved_rows(name).map(row => row.join(",").replace("2025-03-04T", "").replace(":00:00Z", "h"))
}

pub fn number(cell: Str) -> Int {
  if cell == "+Inf" { infinite } else { cell.to_int() else panic("not a number") }
}

const result_files = ["series", "periods", "unprovable", "incidents", "incident_hosts"]

pub fn result_in(folder: Str) -> List<Text?> {
  result_files[..].map(name => read_file("{folder}/{name}.csv"))
}
