fn hosts_in(text: Str, counts: Counts = :cumulative) -> List<Host> {
  var export = Export.new(), file = new_file()
  for line in text.lines() { export.add_line(edit file, line) }
  export.end_file(edit file)
  export.finish(counts)
}

fn refusal(rows: Str, counts: Counts = :cumulative) -> Text {
  _ = hosts_in("time,host,le,count,started\n{rows}", counts) catch e { return e.message }
  "accepted"
}

test "rows come in any order and spelling, and a repeat counts once" {
  text = """
    count,le,note,host,time
    1.5e1,+Inf,,a,120
    3,0.50,,a,1970-01-01T01:02:00+01:00
    2.0,inf,x, a ,60
    3,5e-1,,a,120.0
    """
  half = Reading { up_to: 500_000_000, count: 3 }
  scrapes: List<Scrape> = [
    Scrape { time: Moment.from_seconds(60), readings: [Reading { up_to: unbounded, count: 2 }] },
    Scrape {
      time: Moment.from_seconds(120),
      readings: [half, Reading { up_to: unbounded, count: 15 }],
    },
  ]
  expect hosts_in(text) == [Host { name: "a", scrapes }]
}

test "a time may be finer than a microsecond, however it's spelled" {
  fine = each(
    "2023-11-14T22:13:20.123456700Z",
    "1700000000.1234567",
    "1700000000.123456700",
    "1.7000000001234567e+09",
  )
  scrape = hosts_in("time,host,le,count,started\n{fine},a,inf,1,{fine}")[0].scrapes[0]
  expect scrape.time.micros() == 1_700_000_000_123_456 and scrape.started == scrape.time
}

test "a bad cell is refused, with its line" {
  expect refusal(
    "{each("noon", "NaN", "-1", "-1e-9", "1700000000000", "1969-12-31T00:00:00Z")},a,+Inf,1,"
  ) == "line 2: time has to be an RFC 3339 time or Unix seconds, from 1970 to 9999"
  expect refusal("0,a,+Inf,{each("", "-1", "1.5", "NaN", "9223372036854775808")},")
    == "line 2: count has to be a whole number from 0 to 2^63 - 1"
  expect refusal("0,a,-1,1,") == "line 2: le has to be from 0 to 9e9 seconds, or +Inf"
  expect refusal("0,,+Inf,1,") == "line 2: host is empty"
  expect refusal("0,a,+Inf,1,noon")
    == "line 2: started has to be an RFC 3339 time or Unix seconds, from 1970 to 9999"
  expect refusal("0,a,+Inf,1,5") == "line 2: started is later than time"
  expect hosts_in("time,host,count\n0,a,1") fails Invalid {
    message: "line 2: the header has no column \"le\"",
  }
}

test "rows that disagree are refused" {
  expect refusal("0,a,+Inf,1,\n0,a,+Inf,2,")
    == "line 3: an earlier row has a different count for this time, host and le"
  expect refusal("9,a,1,1,\n9,a,+Inf,2,5")
    == "line 3: an earlier row has a different started for this time and host"
}

test "a scrape that isn't a histogram is refused" {
  expect refusal("0,a,1,1,").starts_with("host a at 1970-01-01T00:00:00Z: there's no +Inf row")
  expect refusal("0,a,1,5,\n0,a,+Inf,4,").contains("the counts fall as le rises")
}

test "per-bucket counts are added up" {
  expect hosts_in("time,host,le,count\n0,a,inf,1\n0,a,1,5\n0,a,2,3", :per_bucket)
    == hosts_in("time,host,le,count\n0,a,1,5\n0,a,2,8\n0,a,inf,9")
  expect refusal("0,a,1,{Int.max_value()},\n0,a,inf,1,", :per_bucket).contains("add up to more")
}

test "a lost per-bucket row is refused, unless something shows a restart" {
  first = "0,a,1,500,\n0,a,inf,7,\n"
  expect refusal("{first}60,a,inf,8,", :per_bucket).contains("lacks a row")
  expect refusal("0,a,inf,7,\n60,a,1,500,\n60,a,inf,8,", :per_bucket).contains("lacks a row")
  expect refusal("{first}60,a,inf,{each("6,", "8,30")}", :per_bucket) == "accepted"
}

test "per-bucket scrapes that lack different rows are refused if the start time shows it" {
  expect refusal("9,a,1,500,5\n9,a,inf,7,5\n60,a,2,30,5\n60,a,inf,8,5", :per_bucket)
    .contains("lacks a row")
  expect refusal("9,a,1,500,\n9,a,inf,7,\n60,a,2,30,\n60,a,inf,8,", :per_bucket) == "accepted"
}

const column_names: List<Text> = ["time", "host", "le", "count", "started"]

type Padding = Int where 0 <= it <= 3
type ColumnNumber = Int where 0 <= it <= 4

// `capitals` has a bit for each letter.
data Spelling { capitals: u8, before: Padding, after: Padding }

fn Spelling.spell(self, name: Str) -> Text {
  paddings = ["", " ", "\t ", "\u{a0}"]
  var text = copy paddings[@before]
  for at in 0..name.size {
    letter = name[at..at + 1]
    text.add(if ((@capitals >> at) & 1) == 1 { letter.upper_ascii() } else { letter })
  }

  text + paddings[@after]
}

fn header_of(spellings: [Spelling]) -> Text {
  List.filled_by(5, at => spellings[at].spell(column_names[at])).join(",")
}

test "every column is read, however its name is spelled" (spellings: [Spelling; 5]) {
  readings = [Reading { up_to: unbounded, count: 7 }]
  scrape = Scrape { time: Moment.from_seconds(60), started: Moment.from_seconds(5), readings }
  expect hosts_in("Note,{header_of(spellings)},note,restarted\nx,60,A,inf,7,5,y,9")
    == [Host { name: "A", scrapes: [scrape] }]
}

test "a column that's there twice is named" {
  expect hosts_in("time,host,le,count,started, Started") fails Invalid {
    message: "the header has the column \"started\" twice",
  }
}

test "no column may be there twice, even in a file with no rows" (
  spellings: [Spelling; 5],
  repeated: ColumnNumber,
  again: Spelling,
) {
  header = "{header_of(spellings)},{again.spell(column_names[repeated])}"
  rows = each("", "\n60,a,inf,7,5,5")
  expect hosts_in(header + rows) fails Invalid { .. }
  expect hosts_in(
    "{column_names.join(",")},{again.spell(column_names[repeated])}{rows}"
  ) fails Invalid { .. }
}

// In microseconds. These are 60 seconds apart, a little more, and less.
const start_times: List<Int> = [0, 1, 30_000_000, 60_000_000, 60_000_001, 120_000_002]

type StartNumber = Int where 0 <= it <= 5
type StartNumbers = List<StartNumber?> where it.size <= 8

fn is_return(starts: [Int?], at: Int) -> Bool {
  start = starts[at] else return false
  first = starts.find(start) else at
  starts[first..at].any(between => between is some(other) and other > start + 60_000_000)
}

test "a host is refused at the first start time that comes back from over a minute later" (
  numbers: StartNumbers,
) {
  starts = numbers.map(number => number.map(at => start_times[at]))
  var rows = ""
  for at, start in reverse starts {
    started = start.map(micros => csv_file.UnixTime.units(micros).text()) else ""
    rows.add("{3600 * (at + 1)},a,inf,0,{started}\n{3600 * (at + 1)},b,inf,0,0\n")
  }

  said = refusal(rows)
  for at in 0..starts.size {
    if is_return(starts, at) {
      expect said.starts_with("host a at 1970-01-01T0{at + 1}:00:00Z: started has gone back")
      return
    }
  }

  expect said == "accepted"
}
