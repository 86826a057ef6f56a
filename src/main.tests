// These tests run the real main on a simulated machine.
import server/scenarios {
  CommandResult, read_file, read_file_bytes, run_command, start_command, write_file,
}

const example: [u8] = embed "../example/barn.csv"
const expected_history: [u8] = embed "../test/expected/history.txt"
const expected_litters: [u8] = embed "../test/expected/litters.txt"
const expected_overdue: [u8] = embed "../test/expected/overdue.txt"
const expected_idle: [u8] = embed "../test/expected/idle.txt"
const expected_problems: [u8] = embed "../test/expected/problems.txt"

// Lets a test run the real main on a simulated machine, which has the example as barn.csv.
pub fn with_tool(scene: fn()) {
  scenarios.run(main, autostart: false, files: [("barn.csv", example)], scene)
}

pub fn printed(stdout: [u8]) -> CommandResult { CommandResult { stdout: stdout.utf8_lossy() } }

pub fn printed_lines(text: Str) -> CommandResult { printed("{text}\n") }

pub fn refused(stderr: Str) -> CommandResult { CommandResult { exit_code: 2, stderr } }

// Runs a command on the records in the file x, and checks that it changes neither file.
pub fn run_decided(command: Str, rows: Str, decided: Str) -> CommandResult {
  write_file("x", rows)
  write_file("decisions.csv", decided)
  result = run_command("{command} --decisions decisions.csv")
  expect read_file("x") == rows and read_file("decisions.csv") == decided
  result
}

test "ranges prints the farm's ranges over the defaults" with scenarios {
  with_tool(() => {
    expect run_command("ranges").stdout.contains("\npregnancy,110,120,")
    write_file("farm.csv", "stage,min,max\npregnancy,112,118\n")
    text = run_command("ranges --ranges farm.csv").stdout
    expect text.contains("\npregnancy,112,118,") and text.contains("\nnursing,18,35,")
  })
}

test "a file that can't be used is named, with its bad lines" with scenarios {
  with_tool(() => {
    expect run_command("ranges --ranges x") == refused("sowcycles: x: no such file or folder\n")
    write_file("x", "stage,min,max\npregnancy,118,112\n")
    expect run_command("ranges --ranges x") == refused("sowcycles: x:2: min is above max\n")
  })
}

test "a reader that goes away ends the tool with 141" with scenarios {
  with_tool(() => {
    process = start_command("ranges")
    process.close_output()
    expect process.wait_for_exit(1m) == 141
  })
}

test "the example's reports" with scenarios {
  with_tool(() => {
    expect run_command("history barn.csv --on 2026-10-01") == printed(expected_history)
    expect run_command("litters barn.csv --on 2026-10-01") == printed(expected_litters)
    expect run_command("overdue barn.csv --on 2026-10-01") == printed(expected_overdue)
    expect run_command("idle barn.csv --on 2026-10-01") == printed(expected_idle)
    expect run_command("problems barn.csv --on 2026-10-01") == printed(expected_problems)
  })
}

test "history shows just the sows that are named" with scenarios {
  with_tool(() => {
    text = run_command("history barn.csv 687 421 --on 2026-10-01").stdout
    expect text.lines().filter(line => line.starts_with("Sow")) == ["Sow 687", "Sow 421"]
    expect run_command("history barn.csv 9 --on 2026-10-01")
      == refused("sowcycles: there are no records of the sow 9\n")
  })
}

test "records after the report's day are left out, and the report says so" with scenarios {
  with_tool(() => {
    text = run_command("history barn.csv 530 --on 2026-08-08").stdout
    expect text.contains("Left out: 7 records with a later date, the first on line 21\n")
    expect text.contains("15 born, 0 received; 0 weaned, 0 moved, 0 dead, 15 nursing")

    write_file("far.csv", "date,sow,event\n1969-01-01,1,entry\n9999-01-01,1,mating\n")
    expect run_command("history far.csv").stdout.contains("Left out: 1 record with a later date")
    expect run_command("history barn.csv 530 --on 2026-03-01")
      == refused("sowcycles: the records of the sow 530 are all dated after 2026-03-01\n")
  })
}

test "the farm's pregnancy range decides the link" with scenarios {
  with_tool(() => {
    write_file("farm.csv", "stage,min,max\npregnancy,110,114\n")
    text = run_command("history barn.csv 412 687 --on 2026-10-01 --ranges farm.csv").stdout
    expect text.contains("13 piglets born alive, 114 days after the mating of 2026-03-24")
    expect text.contains("11 piglets born alive, linked to no mating")
    expect text.contains("born 115 days after the nearest mating, outside 110 to 114 days")
  })
}

test "a birth that misses the range by a week or less is flagged, and gets no made-up mating"
    with scenarios {
  with_tool(() => {
    write_file(
      "x",
      """
        date,sow,event,piglets
        2026-01-01,11,entry,
        2026-01-31,11,mating,
        2026-05-13,11,birth,10
        2026-01-01,22,entry,
        2026-01-31,22,mating,
        2026-05-14,22,birth,10
        2026-01-01,33,entry,
        2026-01-31,33,mating,
        2026-06-07,33,birth,10
        2026-01-01,44,entry,
        2026-01-31,44,mating,
        2026-06-08,44,birth,10
        """,
    )
    expect run_command("problems x --on 2026-06-10") == printed_lines("""
      Problems in the records, as of 2026-06-10, by the default ranges

      Sow         Date  Problem
      11   ~2026-01-18  unrecorded mating, between 2026-01-13 and 2026-01-23 (line 4)
      11    2026-01-31  'mated' was set aside: she was already carrying the litter that was born next (line 3)
      11    2026-05-13  born 102 days after the nearest mating, outside 110 to 120 days (lines 3, 4)
      22    2026-05-14  born 103 days after the nearest mating, outside 110 to 120 days (lines 6, 7)
      33    2026-06-07  born 127 days after the nearest mating, outside 110 to 120 days (lines 9, 10)
      44   ~2026-02-13  unrecorded mating, between 2026-02-08 and 2026-02-18 (line 13)
      44    2026-06-08  born 128 days after the nearest mating, outside 110 to 120 days (lines 12, 13)
      """)
    expect run_command("history x 33 --on 2026-06-10").stdout.contains(
      "  2026-01-31  mated (line 9)\n     2026-06-07  10 piglets born alive, linked to no mating"
    )
  })
}

test "a sow whose birth is just outside the range is pregnant from her heat" with scenarios {
  with_tool(() => {
    write_file(
      "x",
      """
        date,sow,event,piglets
        2026-01-01,11,entry,
        2026-01-11,11,mating,
        2026-02-08,11,check-pregnant,
        2026-05-12,11,birth,10
        2026-01-01,22,entry,
        2026-01-11,22,mating,
        2026-01-12,22,mating,
        2026-02-08,22,check-pregnant,
        2026-04-30,22,birth,10
        """,
    )
    expect run_command("idle x --on 2026-05-20") == printed_lines("""
      Idle days, as of 2026-05-20, by the default ranges

      Cause                     Days   Share  Sows
      entry to first mating       20    7.2%     2

      idle in all                 20    7.2%
      pregnant, or presumed so   230   82.7%
      nursing                     28   10.1%
      in the herd                278  100.0%
      """)
  })
}

test "no report is made from a file with bad lines, and all of them are listed" with scenarios {
  with_tool(() => {
    write_file("x", "date,sow,event\n2026-01-01,,entry\n2026-01-01,1,entry\n2026-01-01,2,birth\n")
    expect run_command("history x") == refused(
      "sowcycles: x:2: the column 'sow' is blank\nsowcycles: x:4: the column 'piglets' is blank\n"
    )
  })
}

test "--from leaves out earlier litters and problems" with scenarios {
  with_tool(() => {
    expect run_command("litters barn.csv --on 2026-10-01 --from 2026-09-10").stdout.lines().size
      == 4
    expect run_command("litters barn.csv --on 2026-10-01 --from 2026-09-11").stdout
      .ends_with("There are no litters.\n")
    expect run_command("problems barn.csv --on 2026-10-01 --from 2026-09-05").stdout
      .ends_with("There are no problems.\n")
    expect run_command("litters barn.csv --on 2026-10-01 --from 2026-10-02")
      == refused("sowcycles: --from is after the day of the report\n")
  })
}

test "piglets that go missing are flagged though the litter's birth wasn't recorded"
    with scenarios {
  with_tool(() => {
    write_file(
      "x",
      """
        date,sow,event,piglets,to
        2026-01-01,55,birth,14
        2026-01-02,55,transfer,10,1
        2026-01-26,1,weaning,4
        """,
    )
    for command in ["problems", "litters", "history"] {
      expect run_command("{command} x --on 2026-01-31").stdout
        .contains("at least 6 piglets unaccounted for")
    }
  })
}

test "a late weaning isn't lost to a mating or a check that came while she was nursing"
    with scenarios {
  with_tool(() => {
    write_file(
      "x",
      """
        date,sow,event,piglets
        2026-01-01,11,mating,
        2026-04-26,11,birth,10
        2026-05-29,11,mating,
        2026-06-01,11,weaning,10
        """,
    )
    expect run_command("problems x --on 2026-06-05") == printed_lines("""
      Problems in the records, as of 2026-06-05, by the default ranges

      Sow        Date  Problem
      11   2026-05-29  'mated' was set aside: she was still nursing (line 4)
      11   2026-06-01  weaned 36 days after the birth, outside 18 to 35 days (lines 3, 5)
      """)

    write_file(
      "x",
      """
        date,sow,event,piglets
        2026-01-01,11,mating,
        2026-04-26,11,birth,10
        2026-05-29,11,mating,
        2026-06-05,11,piglet-death,1
        2026-06-10,11,weaning,9
        2026-01-01,22,mating,
        2026-04-26,22,birth,10
        2026-05-29,22,mating,
        2026-06-11,22,weaning,10
        2026-01-01,33,mating,
        2026-04-26,33,birth,10
        2026-05-06,33,check-pregnant,
        2026-06-15,33,weaning,10
        """,
    )
    expect run_command("litters x --on 2026-06-20") == printed_lines("""
      Litters, as of 2026-06-20, by the default ranges

      Sow       Began  Born  Received  Weaned  Moved  Dead  Nursing  Notes
      11   2026-04-26    10         0       9      0     1        0
      22   2026-04-26    10         0       0      0     0        0  weaning not recorded; ! 10 piglets unaccounted for
      33   2026-04-26    10         0      10      0     0        0
      """)
  })
}

test "a checked pregnancy that ends with no record is a problem, however late that shows"
    with scenarios {
  with_tool(() => {
    checked = "date,sow,event\n2026-01-01,1,mating\n2026-01-29,1,check-pregnant\n"
    for later in ["2026-05-06,1,mating", "2026-06-20,1,mating", "2026-06-20,1,removal"] {
      write_file("x", "{checked}{later}\n")
      expect run_command("problems x --on 2026-07-01").stdout.contains(
        "unrecorded birth or loss of a checked pregnancy, between 2026-01-29 and 2026-05-01"
      )
    }
  })
}

test "of two checks that disagree on one day, the pregnant one stands and the other is reported"
    with scenarios {
  with_tool(() => {
    write_file(
      "x",
      """
        date,sow,event,piglets
        2026-06-20,11,entry,
        2026-07-01,11,mating,
        2026-07-29,11,check-open,
        2026-07-29,11,check-pregnant,
        """,
    )
    expect run_command("history x --on 2026-09-01") == printed_lines("""
      Cycle histories, as of 2026-09-01, by the default ranges

      Sow 11
           2026-06-20  entered the herd (line 2)
        Cycle 1
           2026-07-01  mated (line 3)
           2026-07-29  checked pregnant (line 5)
                       = pregnant, 62 days after mating
        Idle for 11 days: 11 entry to first mating
        Problems
           2026-07-29  'checked not pregnant' was set aside: she was checked pregnant that day (lines 4, 5)
      """)
    expect run_command("overdue x --on 2026-09-01").stdout.ends_with("No sow is overdue.\n")
  })
}

test "an estimated date is marked in the overdue list and in the problems" with scenarios {
  with_tool(() => {
    expect run_command("overdue barn.csv --on 2027-01-07").stdout.contains("mated ~2026-09-04\n")
    write_file("x", "date,sow,event,piglets\n2026-01-01,1,birth,9\n2026-01-31,1,mating\n")
    expect run_command("problems x --on 2026-02-01").stdout
      .contains("~2026-01-25  9 piglets unaccounted for")
  })
}

test "a mistyped tag is suggested in the farm's first months of records too" with scenarios {
  with_tool(() => {
    write_file(
      "x",
      """
        date,sow,event,piglets
        2026-01-01,412,mating
        2026-01-29,412,check-pregnant
        2026-04-26,421,birth,9
        """,
    )
    expect run_command("problems x --on 2026-05-10").stdout.contains("412        likely")
  })
}

test "a suggestion changes nothing until the manager edits the line" with scenarios {
  with_tool(() => {
    expect run_command("problems barn.csv --on 2026-10-01").stdout.contains("412      421")
    expect read_file_bytes("barn.csv") == copy example
    expect run_command("history barn.csv --on 2026-10-01") == printed(expected_history)

    write_file("barn.csv", example.utf8_lossy().replace("2026-08-08,412", "2026-08-08,421"))
    text = run_command("problems barn.csv --on 2026-10-01").stdout
    expect not (text.contains("412") or text.contains("421") or text.contains("Suggested"))
  })
}
