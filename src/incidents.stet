// Reads the user's list of incidents.
import ./arguments
import ./csv_file { File, Invalid }
import ./timeline { Window }
import ./verdict { Target }

pub data Incident { name: Text, window: Window, target: Target }

type Column = name | start | end | target

// The list as far as it has been read. `usual_target` is for the rows that give none.
pub type Reader { file: File, usual_target: Target, by_name: Map<Text, Incident> = Map() }

pub fn Reader.new(usual_target: Target) -> Reader {
  Reader { file: File.new(Column.all.map(column => column.name)), usual_target }
}

fn is_line_break(char: Char) -> Bool { char is '\n'..='\r' | '\u{85}' | '\u{2028}' | '\u{2029}' }

fn parse_row(file: File, usual_target: Target) -> Incident {
  name = file.cell(Int(Column.name))
  if name.is_blank() { fail Invalid { message: "name is blank" } }
  if name.char_list().any(is_line_break) { fail Invalid { message: "name is more than one line" } }
  (start, end) = (file.time(Int(Column.start)), file.time(Int(Column.end)))
  if end <= start { fail Invalid { message: "end has to be after start" } }

  var target = usual_target
  if file.has(Int(Column.target)) and not file.cell(Int(Column.target)).is_blank() {
    target = arguments.parse_target(file.cell(Int(Column.target)))
      else fail Invalid { message: "target has to be a percentile and seconds, such as p99=0.3" }
  }

  Incident { name, window: Window { start, end }, target }
}

fn add(edit by_name: Map<Text, Incident>, take incident: Incident) {
  if by_name.has(incident.name) { fail Invalid { message: "an earlier row has the same name" } }
  by_name[incident.name] = incident
}

pub fn Reader.add_line(edit self, line: [u8]) {
  @file.add_line(line, row => add(edit @by_name, parse_row(row, @usual_target)))
}

// The names of the header's unused columns.
pub fn Reader.ignored(self) -> List<Text> { @file.ignored }

// Returns the incidents in the list's order.
pub fn Reader.finish(take self) -> List<Incident> {
  @file.end(row => add(edit @by_name, parse_row(row, @usual_target)))
  for column in [Column.name, :start, :end] { @file.check_has(Int(column)) }
  @by_name.values()
}
