// The command: it reads the exports, and saves the report as a new folder.
import cli
import error
import file_trees
import io
import system
import ./arguments
import ./csv_file
import ./earlier
import ./export { Export, Host }
import ./findings
import ./history { History }
import ./incidents { Incident }
import ./report { Report }
import ./sheets { Inquiry }
import ./timeline { PeriodLength }
import ./verdict { Target }

// Carries response-time histograms into new buckets, and shows which periods can still be judged.
data Options {
  exports: Exports,  // CSV files with the columns time, host, le and count, or - for standard input
  buckets: Text,  // the new boundaries in seconds, such as 0.1,0.5,2
  target: Text,  // the service target, such as p99=0.3
  out: cli.File,  // a new folder for series.csv, periods.csv and unprovable.csv
  replace: Bool,  // let --out name an earlier result, and put the new one in its place
  period: PeriodLength = 1h,  // the length of a period
  baseline_age: PeriodLength?,  // how long before a host's first scrape its counts may have begun
  incidents: cli.File?,  // a CSV file of incidents to judge, with the columns name, start and end
  percentiles: Text = "95,99,99.9",  // the percentiles to bound
  per_bucket: Bool,  // each count is one bucket's own, and leaves out those below
}

type Exports = List<cli.FileOrDash> where it.size > 0

Options is cli.Cli {
  exports as "EXPORT",
  buckets as "--buckets LIST",
  target as "--target TARGET",
  out as "--out FOLDER",
  baseline_age as "--baseline-age TIME",
  incidents as "--incidents FILE",
  percentiles as "--percentiles LIST"
}

// Each one holds the message for the user.
type Failure =
  | bad_export(Text)
  | bad_option(Text)
  | read_failed(Text)
  | write_failed(Text)
  | interrupted(Text)

fn report_for(options: Options) -> Report {
  layout = arguments.parse_layout(options.buckets)
    else fail Failure.bad_option("--buckets takes rising numbers of seconds, such as 0.1,0.5,2")
  target = arguments.parse_target(options.target)
    else fail Failure.bad_option("--target takes a percentile and seconds, such as p99=0.3")
  percents = arguments.parse_percents(options.percentiles)
    else fail Failure.bad_option("--percentiles takes numbers above 0 and up to 100, such as 95,99")
  Report { layout, target, percents }
}

// `ignored` has the names of the list's unused columns.
data Listing { listed: List<Incident>, ignored: List<Text> }

fn read_incidents(file: cli.File, usual_target: Target) -> Listing {
  var reader = incidents.Reader.new(usual_target)
  {
    io.reader(file.path()).each_line(line => reader.add_line(line))
    Listing { ignored: reader.ignored(), listed: reader.finish() }
  } catch e {
    match e {
      csv_file.Invalid(invalid) => fail Failure.bad_option("{file.text()}: {invalid.message}")
      io.Error(reason) => fail Failure.read_failed("{reason}")
    }
  }
}

fn read_export(source: cli.FileOrDash, edit gathered: Export) {
  var file = export.new_file()
  io.reader_or_stdin(source.path()).each_line(line => gathered.add_line(edit file, line))
  gathered.end_file(edit file)
}

// Also returns the names of the export's unused columns.
fn read_history(options: Options) -> (History, List<Host>, List<Text>) {
  var gathered = Export.new()
  for file in options.exports {
    read_export(file, edit gathered) catch e {
      match e {
        csv_file.Invalid(invalid) => fail Failure.bad_export("{file.text()}: {invalid.message}")
        io.Error(reason) => fail Failure.read_failed("{reason}")
      }
    }
  }

  ignored = gathered.ignored
  counts: export.Counts = if options.per_bucket { :per_bucket } else { :cumulative }
  hosts = gathered.finish(counts) catch e { fail Failure.bad_export(e.message) }
  past = history.recover(hosts, options.period, options.baseline_age) catch e {
    fail Failure.bad_export(match e {
      csv_file.Invalid(invalid) => invalid.message
      timeline.TooManyRequests(_) => "the export has more than 2^63 - 1 requests in all"
      timeline.TooManyPeriods(_) =>
        "more than {timeline.max_unscraped_periods.with_commas()} periods have undated requests "
          + "but no scrape, so check the export's times or choose a longer --period"
    })
  }

  (past else fail Failure.bad_export("the export has no rows"), hosts, ignored)
}

// The disk failed partway through a replacement, so neither result can be counted on.
type Interrupted {}

// The folder appears whole or not at all. It only takes the place of an empty one or, with
// --replace, of an earlier result. Returns the summary's lines about incidents.
fn save(options: Options, wanted: Report, past: History, inquiry: Inquiry?) -> Text {
  // Without --replace, the library is never allowed to replace a folder that has anything in it.
  claim before file_trees.save_tree_with(_, allowed, _) {
    options.replace or not allowed.replace_target
  }

  folder = options.out.path()

  // An empty folder is left to `allow_empty_target`, which accepts more of them.
  may_replace = options.replace and not earlier.is_empty_folder(folder)
  tree_options = system.TreeOptions {
    max_total_bytes: Size.largest(),
    mode: 0o666,
    allow_empty_target: true,
    replace_target: may_replace,
  }

  var summary = ""
  var found: io.Stat? = none
  file_trees.save_tree_with(folder, tree_options, tree => {
    sheets.add_periods(edit tree, wanted, past.periods)
    if inquiry is some(asked) {
      summary = "Incidents:\n" + sheets.add_incidents(edit tree, wanted, asked).join("")
    }

    // This comes last, so that it sees what was put in the folder while the files were written.
    if may_replace {
      found = earlier.check(folder, wanted, options.incidents?.path())
    }
  }) catch error.Error(reason) {
    // Exit code 3 promises that the earlier result is still there, but a save can fail after its
    // swap.
    if found is some(identity) and not earlier.is_in_place(identity, folder) { fail Interrupted {} }
    fail reason
  }

  summary
}

fn run(options: Options) {
  wanted = report_for(options)
  listing = options.incidents.map(file => read_incidents(file, wanted.target))
  (past, hosts, ignored) = read_history(options)
  var summary = wanted.summary(past) + report.ignored_line("the export", ignored)
  var inquiry: Inquiry? = none
  if listing is some(list) {
    summary.add(report.ignored_line("the list of incidents", list.ignored))
    inquiry = Inquiry { listed: list.listed, fleet: findings.Fleet.new(hosts, past.dating) }
  }

  summary += save(options, wanted, past, inquiry) catch e {
    out = "\"{options.out.text()}\""
    fail match e {
      earlier.Refusal(refusal) => Failure.write_failed("can't replace {out}: {refusal.message}")
      io.Error(reason) => Failure.write_failed("can't replace {out}: {reason}")
      error.Error(reason) => {
        is_taken = reason.code == "exists" and not options.replace
        hint = if is_taken { ". If it's an earlier result, give --replace" } else { "" }
        Failure.write_failed("can't make the new folder {out}: {reason}{hint}")
      }
      Interrupted(_) =>
        Failure.interrupted("the disk failed while {out} was being replaced, so run this again")
    }
  }

  Console.print(summary.trim_end())
}

fn main() -> u8 {
  // Files are only written as a whole folder, and only once the whole export has been accepted.
  claim never uses files except [
    files.read,
    file_trees.save_tree_with,
    file_trees.TreeWriter.add_file,
  ]
  claim before save(_, _, _, _) { read_history returned _ }

  options = cli.read<Options>("rebucket", reject_repeats: true) catch e { return cli.report(e) }
  run(options) catch failure {
    (exit_code, message) = match failure {
      :bad_export(text) => (u8(1), text)
      :bad_option(text) | :read_failed(text) => (u8(2), text)
      :write_failed(text) => (u8(3), text)
      :interrupted(text) => (u8(4), text)
    }

    return io.report(exit_code, "rebucket: {system.unquoted_line(message)}")
  }

  0
}
