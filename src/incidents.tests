const usual = Target { percent: 99, limit: 300_000_000 }

fn listed_in(text: Str) -> List<Incident> {
  var reader = Reader.new(usual)
  for line in text.split('\n') { reader.add_line(line) }
  reader.finish()
}

fn refusal(text: Str) -> Text {
  _ = listed_in(text) catch e { return e.message }
  "accepted"
}

fn row_refusal(rows: Str) -> Text { refusal("name,start,end,target\n{rows}") }

fn incident(name: Str, start: Int, end: Int, target: Target = usual) -> Incident {
  window = Window { start: Moment.from_seconds(start), end: Moment.from_seconds(end) }
  Incident { name, window, target }
}

test "incidents keep their order, and their columns and times are read as in the export" {
  text = """
    Ticket, End ,START,Name,Target
    7,600,1970-01-01T01:05:00+01:00, late ,\u{a0}
    8,4e2,0,"a, b", p90=0.5
    """
  expect listed_in(text) == [
    incident("late", 300, 600),
    incident("a, b", 0, 400, Target { percent: 90, limit: 500_000_000 }),
  ]
}

test "a list may have no targets, or no rows" {
  expect listed_in("name,start,end\na,1,2\nA,1,2") == [incident("a", 1, 2), incident("A", 1, 2)]
  expect listed_in("name,start,end").is_empty()
}

test "a list needs each of its columns once, even with no rows" {
  expect refusal(each("", "start,end")) == "the header has no column \"name\""
  expect refusal("name,end") == "the header has no column \"start\""
  expect refusal("name,start\na,1") == "line 2: the header has no column \"end\""
  expect refusal("name,start,end,target,Target") == "the header has the column \"target\" twice"
}

test "a bad cell is refused, with its line" {
  bad_time = "has to be an RFC 3339 time or Unix seconds, from 1970 to 9999"
  expect row_refusal("a,{each("", "noon", "-1")},2,") == "line 2: start {bad_time}"
  expect row_refusal("a,1,2,\n\nb,1,1700000000000,") == "line 4: end {bad_time}"
  expect row_refusal("a,2,{each("1", "2", "2.0000001")},") == "line 2: end has to be after start"
  expect row_refusal("a,1,2,{each("p99", "0.3", "p99=+Inf")}")
    == "line 2: target has to be a percentile and seconds, such as p99=0.3"
  expect row_refusal("a,1,2,\n\"b,1,2,") == "line 3: a quote isn't closed"
}

test "a name that's blank, repeated or more than one line is refused" {
  expect row_refusal("{each("", " ", "\u{a0}")},1,2,") == "line 2: name is blank"
  expect row_refusal("a,1,2,\nb,1,2,\n a ,3,4,") == "line 4: an earlier row has the same name"
  expect row_refusal("\"a{each("\n", "\r", "\u{2028}")}b\",1,2,")
    == "line 2: name is more than one line"
}
