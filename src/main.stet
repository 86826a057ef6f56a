// The command line: reads the farm's files, and prints one report.
import cli
import io
import system
import ./ranges { Ranges }
import ./sheet

// Rebuilds each sow's breeding cycles from barn records.
data Options {
  ranges: cli.File?,  // a CSV file of the farm's own days for each stage
  command: Command,
}

type Command =
  | ranges  // print the ranges in use, as a file to edit and pass to --ranges

Options is cli.Cli { ranges as "--ranges FILE", command as "COMMAND" }

// The input can't be used. Each message is one line for the user.
data Refusal { messages: List<Text> }

fn load<T: Owned>(file: cli.File, parse: fn(Str) -> T fails sheet.Unreadable) -> T {
  text = io.read_text(file.path()) catch e { fail Refusal { messages: ["{e.unquoted()}"] } }
  parse(text) catch e {
    fail Refusal { messages: e.lines.map(bad => "{file.text()}:{bad.line}: {bad.reason}") }
  }
}

fn load_ranges(options: Options) -> Ranges {
  file = options.ranges else return Ranges {}
  load(file, text => ranges.parse(text))
}

fn run(options: Options) -> Text {
  match options.command {
    :ranges => load_ranges(options).to_csv()
  }
}

fn main() -> u8 {
  options = cli.read<Options>("sowcycles") catch e { return cli.report(e) }
  report = run(options) catch refusal {
    for message in refusal.messages { Log.line("sowcycles: {system.unquoted_line(message)}") }
    return 2
  }

  io.with_stdout(add => add(report)) catch e {
    return io.report(3, "sowcycles: the output is incomplete: {e}")
  }

  0
}
