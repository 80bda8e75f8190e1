// Writes small exports and lists of incidents by hand.

// Spells out each time such as "@09:20", which is on 4 March 2025.
pub fn on_the_day(text: Str) -> Text {
  parts = text.split('@').list()
  parts[0] + parts[1..].map(part => "2025-03-04T{part[..5]}:00Z{part[5..]}").join("")
}

// One host's export for a day. Each scrape has its time, and its running counts up to 0.3 and +Inf.
pub fn export_of(scrapes: [(Str, Int, Int)]) -> Text {
  var text = "time,host,le,count\n"
  for (clock, fast, all) in scrapes {
    text.add("2025-03-04T{clock}Z,a,0.3,{fast}\n2025-03-04T{clock}Z,a,+Inf,{all}\n")
  }

  text
}

// One hour with 1,000 requests, of which 100 took more than 0.3 seconds.
pub const tenth_slow = export_of([("09:00:00", 0, 0), ("10:00:00", 900, 1000)])
