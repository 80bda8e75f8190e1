import file_details
import system { FakeDisk }
import ./latency { unbounded }
import ./series { Layout }
import ./verdict { Target }

with Fs, Disk, FileInfo, FileControl = FakeDisk.new()

const wanted = Report {
  layout: Layout { boundaries: [unbounded] },
  target: Target { percent: 99, limit: 1 },
  percents: [95],
}

const bounds = "p50_low,p50_high,p99.9_low,p99.9_high,old_verdict,new_verdict"
const judged = "dated,undated,restarts,slow_at_least,slow_at_most,{bounds},reason"

// These are as they were written before --replace existed, so keep them if the headers ever change.
const files: List<(Text, Text)> = [
  ("series.csv", "period,le,in_bucket,count,count_at_least,count_at_most\n"),
  ("periods.csv", "period,requests,undated,restarts,{bounds}\n"),
  ("unprovable.csv", "period,requests,slow_at_least,slow_at_most,reason\n"),
  ("incidents.csv", "name,start,end,target,{judged}\n"),
  ("incident_hosts.csv", "name,host,{judged}\n"),
]

fn make_result(file_count: Int) {
  io.make_folders("out")
  for (name, header) in files[..file_count] { io.save("out/{name}", header) }
}

fn refusal(list: Path? = none) -> Text? {
  _ = check("out", wanted, list) catch Refusal(refused) { return refused.message }
  none
}

test "a missing folder, an empty one and a whole result may be replaced" {
  expect refusal() is none
  make_result(each(0, 3, 5))
  expect refusal() is none
}

test "anything that was added to a result is the user's" {
  make_result(each(0, 3, 5))
  name = each("notes.txt", ".hidden", "series.csv.bak", "Series.csv")
  if each(true, false) { io.save("out/{name}", "") } else { io.make_folders("out/{name}") }
  expect refusal() == "\"{name}\" isn't part of a result"
}

test "a file with a result's name and another header is the user's" {
  make_result(5)
  (name, header) = files[each(0..5)]
  io.save("out/{name}", each("", "mine\n", header.trim(), header.replace("\n", ",notes\n")))
  expect refusal() == "\"{name}\" isn't part of a result"
}

test "the user's own incidents.csv isn't taken for part of a result" {
  make_result(3)
  io.save("out/incidents.csv", "name,start,end,target\noutage,0,60,\n")
  expect refusal() == "\"incidents.csv\" isn't part of a result"
}

test "a link or a folder with a result's name is the user's" {
  make_result(5)
  (name, _) = files[each(0..5)]
  io.rename("out/{name}", "moved")
  if each(true, false) {
    file_details.make_symlink("../moved", "out/{name}")
  } else {
    io.make_folders("out/{name}")
  }

  expect refusal() == "\"{name}\" isn't part of a result"
}

test "part of a result isn't one" {
  make_result(5)
  (name, _) = files[each(0..5)]
  io.remove("out/{name}")
  expect refusal() == "it isn't a whole result, as it has no {name}"
}

test "a result that holds this run's list is kept, however the list is named" {
  make_result(5)
  io.save("list", "")
  file_details.make_symlink("out/incidents.csv", "link")
  expect refusal("list") is none
  lists: List<Path> = ["out/incidents.csv", "./out/../out/incidents.csv", "link"]
  for list in lists { expect refusal(list) == "the list of incidents is in it" }
}
