// Tests the command line: its options, its refusals and the example's reports. Other subjects'
// tests use the helpers here to run the command too.
import server/scenarios { CommandResult, read_file, run_command, start_command, write_file }

pub const example: [u8] = embed "../example/barn.csv"
pub const expected_history: [u8] = embed "../test/expected/history.txt"
const expected_litters: [u8] = embed "../test/expected/litters.txt"
const expected_overdue: [u8] = embed "../test/expected/overdue.txt"
const expected_idle: [u8] = embed "../test/expected/idle.txt"
const expected_problems: [u8] = embed "../test/expected/problems.txt"

// Lets a test run the real main on a simulated machine, which has the example as barn.csv.
pub fn with_tool(scene: fn()) {
  scenarios.run(main, autostart: false, files: [("barn.csv", example)], scene)
}

pub fn printed(stdout: [u8]) -> CommandResult { CommandResult { stdout: stdout.utf8_lossy() } }

pub fn printed_lines(text: Str) -> CommandResult { printed("{text}\n") }

pub fn refused(stderr: Str) -> CommandResult { CommandResult { exit_code: 2, stderr } }

// Runs a command on the records in the file x, and checks that it changes neither file.
pub fn run_decided(command: Str, rows: Str, decided: Str) -> CommandResult {
  write_file("x", rows)
  write_file("decisions.csv", decided)
  result = run_command("{command} --decisions decisions.csv")
  expect read_file("x") == rows and read_file("decisions.csv") == decided
  result
}

test "the example's reports" with scenarios {
  with_tool(() => {
    expect run_command("history barn.csv --on 2026-10-01") == printed(expected_history)
    expect run_command("litters barn.csv --on 2026-10-01") == printed(expected_litters)
    expect run_command("overdue barn.csv --on 2026-10-01") == printed(expected_overdue)
    expect run_command("idle barn.csv --on 2026-10-01") == printed(expected_idle)
    expect run_command("problems barn.csv --on 2026-10-01") == printed(expected_problems)
  })
}

test "history shows just the sows that are named" with scenarios {
  with_tool(() => {
    text = run_command("history barn.csv 687 421 --on 2026-10-01").stdout
    expect text.lines().filter(line => line.starts_with("Sow")) == ["Sow 687", "Sow 421"]
    expect run_command("history barn.csv 9 --on 2026-10-01")
      == refused("sowcycles: there are no records of the sow 9\n")
  })
}

test "records after the report's day are left out, and the report says so" with scenarios {
  with_tool(() => {
    text = run_command("history barn.csv 530 --on 2026-08-08").stdout
    expect text.contains("Left out: 7 records with a later date, the first on line 21\n")
    expect text.contains("15 born, 0 received; 0 weaned, 0 moved, 0 dead, 15 nursing")

    write_file("far.csv", "date,sow,event\n1969-01-01,1,entry\n9999-01-01,1,mating\n")
    expect run_command("history far.csv").stdout.contains("Left out: 1 record with a later date")
    expect run_command("history barn.csv 530 --on 2026-03-01")
      == refused("sowcycles: the records of the sow 530 are all dated after 2026-03-01\n")
  })
}

test "--from leaves out earlier litters and problems" with scenarios {
  with_tool(() => {
    expect run_command("litters barn.csv --on 2026-10-01 --from 2026-09-10").stdout.lines().size
      == 4
    expect run_command("litters barn.csv --on 2026-10-01 --from 2026-09-11").stdout
      .ends_with("There are no litters.\n")
    expect run_command("problems barn.csv --on 2026-10-01 --from 2026-09-05").stdout
      .ends_with("There are no problems.\n")
    expect run_command("litters barn.csv --on 2026-10-01 --from 2026-10-02")
      == refused("sowcycles: --from is after the day of the report\n")
  })
}

test "a file that can't be used is named, with its bad lines" with scenarios {
  with_tool(() => {
    expect run_command("ranges --ranges x") == refused("sowcycles: x: no such file or folder\n")
    write_file("x", "stage,min,max\npregnancy,118,112\n")
    expect run_command("ranges --ranges x") == refused("sowcycles: x:2: min is above max\n")
  })
}

test "no report is made from a file with bad lines, and all of them are listed" with scenarios {
  with_tool(() => {
    write_file("x", "date,sow,event\n2026-01-01,,entry\n2026-01-01,1,entry\n2026-01-01,2,birth\n")
    expect run_command("history x") == refused(
      "sowcycles: x:2: the column 'sow' is blank\nsowcycles: x:4: the column 'piglets' is blank\n"
    )
  })
}

test "no report is made from a file with a date that doesn't exist" with scenarios {
  with_tool(() => {
    write_file(
      "x",
      "date,sow,event,piglets,to,boar\n2026-01-01,11,entry,,,\n2026-02-30,11,mating,,,\n",
    )
    expect run_command("problems x --on 2026-06-01")
      == refused("sowcycles: x:3: '2026-02-30' isn't a date, written as YYYY-MM-DD\n")
  })
}

test "a reader that goes away ends the tool with 141" with scenarios {
  with_tool(() => {
    process = start_command("ranges")
    process.close_output()
    expect process.wait_for_exit(1m) == 141
  })
}
