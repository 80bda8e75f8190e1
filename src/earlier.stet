// Tells an earlier result from the user's own files. Results carry no mark, so one is known by its
// files' names and headers. A name alone won't do, as the user's list may be incidents.csv too.
import io
import ./arguments
import ./report { Report }
import ./sheets { Sheet }

// Says why a folder mustn't be replaced.
pub data Refusal { message: Text }

// The header of each file that a run writes, by the file's name.
fn headers(asked: Report, has_incidents: Bool) -> Map<Text, Text> {
  written = Sheet.all.filter(sheet => has_incidents or not sheet.is_about_incidents)
  Map.of(written, sheet => (sheet.file_name(), sheet.header(asked)))
}

// Of all the options, only the percentiles show in the headers. periods.csv says which they were.
fn asked_earlier(folder: io.Folder, wanted: Report) -> Report {
  name = Sheet.periods.file_name()
  file = folder.open(name)
  var reader = file.reader()
  header = (reader.read_line() else []).utf8_lossy()
  names = header.split(',').filter_map(column => column.strip_suffix("_low"))
  percents = arguments.parse_percents(names.join(",")) else fail not_ours(name)
  Report { ..wanted, percents }
}

fn not_ours(name: Str) -> Refusal { Refusal { message: "\"{name}\" isn't part of a result" } }

// Fails unless the folder is empty, or holds one whole result and nothing else.
fn check_files(folder: io.Folder, wanted: Report) {
  names = folder.list_names()
  if names.is_empty() { return }

  // Nothing is opened until it's known to be a plain file, since a pipe might never answer.
  possible = headers(wanted, has_incidents: true)
  for name in names {
    if not possible.has(name) or folder.stat(name)?.kind != :file { fail not_ours(name) }
  }

  has_incidents = Sheet.all.any(sheet => sheet.is_about_incidents and names.has(sheet.file_name()))
  has_periods = names.has(Sheet.periods.file_name())
  asked = if has_periods { asked_earlier(folder, wanted) } else { wanted }
  for name, header in headers(asked, has_incidents) {
    if not names.has(name) {
      fail Refusal { message: "it isn't a whole result, as it has no {name}" }
    }

    if folder.open(name).read_exact(0, header.size) != header.bytes { fail not_ours(name) }
  }
}

// Fails if replacing the folder would lose anything but an earlier result. `list` is this run's
// list of incidents. A result's incidents.csv can serve as one, but none of its files is an export.
// Returns the folder's identity, or none if it isn't there.
pub fn check(path: Path, wanted: Report, list: Path?) -> io.Stat? {
  found = try io.stat(path)
  if list is some(file) and io.is_same_file(file, "{path}/{Sheet.incidents.file_name()}") {
    fail Refusal { message: "the list of incidents is in it" }
  }

  check_files(io.Folder.open_to_read(path), wanted)
  found
}

// Whether the folder that `check` found is known to be there still. A failed save doesn't say.
pub fn is_in_place(found: io.Stat, path: Path) -> Bool {
  now = io.stat(path) catch _ { return false }
  now is some(folder) and folder.is_same_file(found)
}

pub fn is_empty_folder(path: Path) -> Bool {
  io.stat(path)?.kind == :folder and io.list_names(path).is_empty()
}
