// Reads a CSV file a line at a time, and finds its cells by their columns' names.
import csv
import time
import unicode
import ./counters { Time }

pub data Invalid { message: Text }

// A column is known by its position in `wanted`. `places` says where the header has each one, and
// `ignored` has the header's other names, apart from blank ones.
pub type File {
  rows: csv.LineReader,
  wanted: List<Text>,
  places: List<Int?>,
  pub readonly ignored: List<Text> = [],
  has_header: Bool = false,
}

pub fn File.new(take wanted: List<Text>) -> File {
  // Columns that aren't wanted may share a name. `read_header` refuses a wanted one that's
  // repeated.
  options = csv.Options { header_rules: csv.HeaderRules { duplicate_names: :first } }
  File { rows: csv.named_line_reader_with(options), places: wanted.map(_ => none), wanted }
}

// A name matches whatever its case or the spaces around it.
fn File.read_header(edit self) {
  for at, heading in @rows.names {
    name = unicode.trim(heading)
    column = @wanted.find(name.lower_ascii()) else {
      if not name.is_empty() { @ignored.push(name) }
      continue
    }

    if @has(column) {
      fail Invalid { message: "the header has the column \"{@wanted[column]}\" twice" }
    }

    @places[column] = at
  }

  @has_header = not @rows.names.is_empty()
}

pub fn File.has(self, column: Int) -> Bool { @places[column] is not none }

fn File.place_of(self, column: Int) -> Int {
  @places[column] else fail Invalid { message: "the header has no column \"{@wanted[column]}\"" }
}

pub fn File.check_has(self, column: Int) { _ = @place_of(column) }

pub fn File.cell(self, column: Int) -> Str { @rows.row[@place_of(column)].trim() }

pub type UnixTime = Decimal(6)

// What's finer than a microsecond is dropped, as it is from an RFC 3339 time.
fn parse_unix_time(text: Str) -> Moment? {
  seconds = try (UnixTime.read(text) else UnixTime.from_float(try text.to_float(), :floor))
  Moment.checked_from_micros(seconds.units)
}

fn parse_time(text: Str) -> Time? { Time.of(try (time.parse(text) else parse_unix_time(text))) }

pub fn File.time(self, column: Int) -> Time {
  parse_time(@cell(column)) else fail Invalid {
    message: "{@wanted[column]} has to be an RFC 3339 time or Unix seconds, from 1970 to 9999",
  }
}

// Calls `read_row` if this line ends a row, and puts the row's line number in any failure.
pub fn File.add_line(edit self, line: [u8], read_row: fn(File) fails Invalid) {
  outcome = @rows.add_line(line)
  @accept(outcome, read_row)
}

pub fn File.end(edit self, read_row: fn(File) fails Invalid) {
  outcome = @rows.end()
  @accept(outcome, read_row)
}

fn File.accept(edit self, outcome: csv.LineResult, read_row: fn(File) fails Invalid) {
  match outcome {
    :row => read_row(self) catch e { fail Invalid { message: "line {@rows.line}: {e.message}" } }
    :need_input => if not @has_header { @read_header() }
    :invalid(kind) => fail Invalid { message: "line {@rows.error_line()}: {kind.message()}" }
  }
}
