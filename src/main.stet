// The command line: reads the farm's files, and prints one report.
import cli
import io
import system
import time
import zone
import ./decisions { Decisions }
import ./herd { Herd }
import ./history_report
import ./ranges { Ranges }
import ./records { Day, Record }
import ./sheet
import ./tables
import ./wording

// Rebuilds each sow's breeding cycles from barn records.
data Options {
  ranges: cli.File?,     // a CSV file of the farm's own days for each stage
  decisions: cli.File?,  // a CSV file of tags to accept or reject, and records to void
  on: time.Date?,        // report as of this day, and not today
  command: Command,
}

type Command =
  | history(records: cli.File, sows: List<Text>)  // each sow's cycles, or just those of some sows
  | litters(records: cli.File, Period)  // each litter's piglets, and where they went
  | overdue(records: cli.File)  // sows that are late for a check, a birth, a weaning or a mating
  | idle(records: cli.File, Period)  // idle days by cause
  | problems(records: cli.File, Period)  // missing and doubtful records, and likely tag mix-ups
  // print the suggestions, as a file to fill in and pass to --decisions
  | decisions(records: cli.File)
  | ranges  // print the ranges in use, as a file to edit and pass to --ranges

Options is cli.Cli {
  ranges as "--ranges FILE",
  decisions as "--decisions FILE",
  on as "--on DATE",
  command as "COMMAND"
}

data Period {
  from: time.Date?,  // leave out what came before this day
}

Period is cli.Cli { from as "--from DATE" }

// The input can't be used. Each message is one line for the user.
data Refusal { messages: List<Text> }

fn load<T: Owned>(file: cli.File, parse: fn(Str) -> T fails sheet.Unreadable) -> T {
  text = io.read_text(file.path()) catch e { fail Refusal { messages: ["{e.unquoted()}"] } }
  parse(text) catch e {
    fail Refusal { messages: e.lines.map(bad => "{file.text()}:{bad.line}: {bad.reason}") }
  }
}

fn load_ranges(options: Options) -> Ranges {
  file = options.ranges else return Ranges {}
  load(file, text => ranges.parse(text))
}

fn load_decisions(options: Options, written: [Record]) -> Decisions? {
  file = try options.decisions
  load(file, text => decisions.parse(text, written))
}

fn report_day(options: Options) -> Day {
  if options.on is some(date) { return date.day_number() }
  local = zone.local(system.time_zone()) catch e {
    fail Refusal { messages: ["can't tell today's date, so pass --on: {e}"] }
  }

  local.to_local(Clock.now()).date.day_number()
}

fn load_herd(file: cli.File, options: Options) -> Herd {
  written = load(file, text => records.parse(text))
  decided = load_decisions(options, written)
  Herd(written, load_ranges(options), report_day(options), decided)
}

fn no_history(written: Str, herd: Herd) -> Text {
  tag = records.normal_tag(written)
  if herd.later.any(record => record.sow == tag) {
    "the records of the sow {written} are all dated after {records.date_text(herd.farm.today)}"
  } else {
    "there are no records of the sow {written}"
  }
}

fn histories(herd: Herd, tags: [Text]) -> Text {
  decided = herd.decisions?.by_tag() else Map()
  var parts = List<Text>()
  if tags.is_empty() {
    parts =
      herd.sows.map(sow => history_report.of_sow(sow, herd.farm, decided.get(sow.tag) else []))
  }

  for tag in tags {
    sow = herd.find(tag) else fail Refusal { messages: [no_history(tag, herd)] }
    parts.push(history_report.of_sow(sow, herd.farm, decided.get(sow.tag) else []))
  }

  wording.heading("Cycle histories", herd) + parts.join("\n")
}

fn period_report(
  file: cli.File,
  period: Period,
  options: Options,
  report: fn(Herd, Day?) -> Text,
) -> Text {
  herd = load_herd(file, options)
  from: Day? = period.from?.day_number()
  if from is some(day) and day > herd.farm.today {
    fail Refusal { messages: ["--from is after the day of the report"] }
  }

  report(herd, from)
}

fn run(options: Options) -> Text {
  match options.command {
    :history(file, tags) => histories(load_herd(file, options), tags)
    :litters(file, period) => period_report(file, period, options, tables.of_litters)
    :overdue(file) => tables.of_overdue(load_herd(file, options))
    :idle(file, period) => period_report(file, period, options, tables.of_idle_days)
    :problems(file, period) => period_report(file, period, options, tables.of_problems)
    :decisions(file) => tables.to_decide(load_herd(file, options))
    :ranges => load_ranges(options).to_csv()
  }
}

fn main() -> u8 {
  // The farm's files are only ever read.
  claim never uses files except [files.read]

  options = cli.read<Options>("sowcycles") catch e { return cli.report(e) }
  report = run(options) catch refusal {
    for message in refusal.messages { Log.line("sowcycles: {system.unquoted_line(message)}") }
    return 2
  }

  io.with_stdout(add => add(report)) catch e {
    return io.report(3, "sowcycles: the output is incomplete: {e}")
  }

  0
}
