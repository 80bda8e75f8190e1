// The command. It reads the options, any list of incidents and the exports, saves the result in a
// new folder or in place of an earlier result, and prints a summary. It also gives each failure its
// message and exit code.
import cli
import error
import file_trees { TreeWriter }
import io
import system
import ./arguments
import ./csv_file
import ./destination { Destination }
import ./earlier
import ./export { Export, Host }
import ./findings
import ./history { History }
import ./incident_report { Outcome }
import ./incidents { Incident }
import ./report { Report }
import ./sheets { Inquiry }
import ./summary
import ./timeline { PeriodLength }
import ./verdict { Target }

// Carries response-time histograms into new buckets, and shows which periods can still be judged.
data Options {
  exports: Exports,  // CSV files with the columns time, host, le and count, or - for standard input
  buckets: Text,  // the new boundaries in seconds, such as 0.1,0.5,2
  target: Text,  // the service target, such as p99=0.3
  out: cli.File,  // a new folder for series.csv, periods.csv and unprovable.csv
  replace: Bool,  // let --out name an earlier result, and put the new one in its place
  period: PeriodLength = 1h,  // the length of a period
  baseline_age: PeriodLength?,  // how long before a host's first scrape its counts may have begun
  incidents: cli.File?,  // a CSV file of incidents to judge, with the columns name, start and end
  percentiles: Text = "95,99,99.9",  // the percentiles to bound
  per_bucket: Bool,  // each count is one bucket's own, and leaves out those below
}

type Exports = List<cli.FileOrDash> where it.size > 0

Options is cli.Cli {
  exports as "EXPORT",
  buckets as "--buckets LIST",
  target as "--target TARGET",
  out as "--out FOLDER",
  baseline_age as "--baseline-age TIME",
  incidents as "--incidents FILE",
  percentiles as "--percentiles LIST"
}

// Each one holds the message for the user.
type Failure =
  | bad_export(Text)
  | bad_option(Text)
  | read_failed(Text)
  | write_failed(Text)
  | interrupted(Text)

fn report_for(options: Options) -> Report {
  layout = arguments.parse_layout(options.buckets)
    else fail Failure.bad_option("--buckets takes rising numbers of seconds, such as 0.1,0.5,2")
  target = arguments.parse_target(options.target)
    else fail Failure.bad_option("--target takes a percentile and seconds, such as p99=0.3")
  percents = arguments.parse_percents(options.percentiles)
    else fail Failure.bad_option("--percentiles takes numbers above 0 and up to 100, such as 95,99")
  Report { layout, target, percents }
}

// `ignored` has the names of the list's unused columns.
data Listing { listed: List<Incident>, ignored: List<Text> }

fn read_incidents(file: cli.File, usual_target: Target) -> Listing {
  var reader = incidents.Reader.new(usual_target)
  {
    io.reader(file.path()).each_line(line => reader.add_line(line))
    Listing { ignored: reader.ignored(), listed: reader.finish() }
  } catch e {
    match e {
      csv_file.Invalid(invalid) => fail Failure.bad_option("{file.text()}: {invalid.message}")
      io.Error(reason) => fail Failure.read_failed("{reason}")
    }
  }
}

fn read_export(source: cli.FileOrDash, edit gathered: Export) {
  var file = export.new_file()
  io.reader_or_stdin(source.path()).each_line(line => gathered.add_line(edit file, line))
  gathered.end_file(edit file)
}

// What the exports hold together. `ignored` has the names of their unused columns.
data Contents { hosts: List<Host>, ignored: List<Text> }

fn read_exports(options: Options) -> Contents {
  var gathered = Export.new()
  for file in options.exports {
    read_export(file, edit gathered) catch e {
      match e {
        csv_file.Invalid(invalid) => fail Failure.bad_export("{file.text()}: {invalid.message}")
        io.Error(reason) => fail Failure.read_failed("{reason}")
      }
    }
  }

  ignored = gathered.ignored
  counts: export.Counts = if options.per_bucket { :per_bucket } else { :cumulative }
  hosts = gathered.finish(counts) catch e { fail Failure.bad_export(e.message) }
  Contents { hosts, ignored }
}

fn recover_history(options: Options, hosts: [Host]) -> History {
  past = history.recover(hosts, options.period, options.baseline_age) catch e {
    fail Failure.bad_export(match e {
      csv_file.Invalid(invalid) => invalid.message
      timeline.TooManyRequests(_) => "the export has more than 2^63 - 1 requests in all"
      timeline.TooManyPeriods(_) =>
        "more than {timeline.max_unscraped_periods.with_commas()} periods have undated requests "
          + "but no scrape, so check the export's times or choose a longer --period"
    })
  }

  past else fail Failure.bad_export("the export has no rows")
}

// Returns the outcome of each incident, if there's a list of them.
fn add_sheets(
  edit tree: TreeWriter,
  wanted: Report,
  past: History,
  inquiry: Inquiry?,
) -> List<Outcome>? {
  sheets.add_periods(edit tree, wanted, past.periods)
  sheets.add_incidents(edit tree, wanted, try inquiry)
}

// Returns what `add_sheets` does, once the result has been saved.
fn save(options: Options, wanted: Report, past: History, inquiry: Inquiry?) -> List<Outcome>? {
  // Without --replace, the library is never allowed to replace a folder that has anything in it.
  claim before file_trees.save_tree_with(_, allowed, _) {
    options.replace or not allowed.replace_target
  }

  list = options.incidents?.path()
  place = Destination { folder: options.out.path(), replace: options.replace, list }
  place.save(wanted, tree => add_sheets(edit tree, wanted, past, inquiry)) catch e {
    out = "\"{options.out.text()}\""
    fail match e {
      earlier.Refusal(refusal) => Failure.write_failed("can't replace {out}: {refusal.message}")
      io.Error(reason) => Failure.write_failed("can't replace {out}: {reason}")
      error.Error(reason) => {
        is_taken = reason.code == "exists" and not options.replace
        hint = if is_taken { ". If it's an earlier result, give --replace" } else { "" }
        Failure.write_failed("can't make the new folder {out}: {reason}{hint}")
      }
      destination.Interrupted(_) =>
        Failure.interrupted("the disk failed while {out} was being replaced, so run this again")
    }
  }
}

fn run(options: Options) {
  wanted = report_for(options)
  listing = options.incidents.map(file => read_incidents(file, wanted.target))
  Contents { hosts, ignored: in_export } = read_exports(options)
  past = recover_history(options, hosts)
  var inquiry: Inquiry? = none
  if listing is some(list) {
    inquiry = Inquiry {
      listed: list.listed,
      indexed: findings.IndexedExport.new(hosts, past.dating),
    }
  }

  outcomes = save(options, wanted, past, inquiry)
  ignored = summary.Ignored { in_export, in_list: listing?.ignored else [] }
  Console.print(summary.text(wanted, past, ignored, outcomes).trim_end())
}

fn main() -> u8 {
  // Files are only written as a whole folder, and only once the whole export has been accepted.
  claim never uses files except [
    files.read,
    file_trees.save_tree_with,
    file_trees.TreeWriter.add_file,
  ]
  claim before save(_, _, _, _) { read_exports returned _ and recover_history returned _ }

  options = cli.read<Options>("rebucket", reject_repeats: true) catch e { return cli.report(e) }
  run(options) catch failure {
    (exit_code, message) = match failure {
      :bad_export(text) => (u8(1), text)
      :bad_option(text) | :read_failed(text) => (u8(2), text)
      :write_failed(text) => (u8(3), text)
      :interrupted(text) => (u8(4), text)
    }

    return io.report(exit_code, "rebucket: {system.unquoted_line(message)}")
  }

  0
}
