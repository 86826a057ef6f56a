// These tests run the real main on a simulated machine.
import server/scenarios {
  CommandResult, read_file, read_file_bytes, run_command, start_command, write_file,
}
import ./decision_file { decisions_header }

const example: [u8] = embed "../example/barn.csv"
const expected_history: [u8] = embed "../test/expected/history.txt"
const expected_litters: [u8] = embed "../test/expected/litters.txt"
const expected_overdue: [u8] = embed "../test/expected/overdue.txt"
const expected_idle: [u8] = embed "../test/expected/idle.txt"
const expected_problems: [u8] = embed "../test/expected/problems.txt"

// Lets a test run the real main on a simulated machine, which has the example as barn.csv.
pub fn with_tool(scene: fn()) {
  scenarios.run(main, autostart: false, files: [("barn.csv", example)], scene)
}

pub fn printed(stdout: [u8]) -> CommandResult { CommandResult { stdout: stdout.utf8_lossy() } }

pub fn printed_lines(text: Str) -> CommandResult { printed("{text}\n") }

pub fn refused(stderr: Str) -> CommandResult { CommandResult { exit_code: 2, stderr } }

// Runs a command on the records in the file x, and checks that it changes neither file.
pub fn run_decided(command: Str, rows: Str, decided: Str) -> CommandResult {
  write_file("x", rows)
  write_file("decisions.csv", decided)
  result = run_command("{command} --decisions decisions.csv")
  expect read_file("x") == rows and read_file("decisions.csv") == decided
  result
}

test "ranges prints the farm's ranges over the defaults" with scenarios {
  with_tool(() => {
    expect run_command("ranges").stdout.contains("\npregnancy,110,120,")
    write_file("farm.csv", "stage,min,max\npregnancy,112,118\n")
    text = run_command("ranges --ranges farm.csv").stdout
    expect text.contains("\npregnancy,112,118,") and text.contains("\nnursing,18,35,")
  })
}

test "a file that can't be used is named, with its bad lines" with scenarios {
  with_tool(() => {
    expect run_command("ranges --ranges x") == refused("sowcycles: x: no such file or folder\n")
    write_file("x", "stage,min,max\npregnancy,118,112\n")
    expect run_command("ranges --ranges x") == refused("sowcycles: x:2: min is above max\n")
  })
}

test "a reader that goes away ends the tool with 141" with scenarios {
  with_tool(() => {
    process = start_command("ranges")
    process.close_output()
    expect process.wait_for_exit(1m) == 141
  })
}

test "the example's reports" with scenarios {
  with_tool(() => {
    expect run_command("history barn.csv --on 2026-10-01") == printed(expected_history)
    expect run_command("litters barn.csv --on 2026-10-01") == printed(expected_litters)
    expect run_command("overdue barn.csv --on 2026-10-01") == printed(expected_overdue)
    expect run_command("idle barn.csv --on 2026-10-01") == printed(expected_idle)
    expect run_command("problems barn.csv --on 2026-10-01") == printed(expected_problems)
  })
}

test "history shows just the sows that are named" with scenarios {
  with_tool(() => {
    text = run_command("history barn.csv 687 421 --on 2026-10-01").stdout
    expect text.lines().filter(line => line.starts_with("Sow")) == ["Sow 687", "Sow 421"]
    expect run_command("history barn.csv 9 --on 2026-10-01")
      == refused("sowcycles: there are no records of the sow 9\n")
  })
}

test "records after the report's day are left out, and the report says so" with scenarios {
  with_tool(() => {
    text = run_command("history barn.csv 530 --on 2026-08-08").stdout
    expect text.contains("Left out: 7 records with a later date, the first on line 21\n")
    expect text.contains("15 born, 0 received; 0 weaned, 0 moved, 0 dead, 15 nursing")

    write_file("far.csv", "date,sow,event\n1969-01-01,1,entry\n9999-01-01,1,mating\n")
    expect run_command("history far.csv").stdout.contains("Left out: 1 record with a later date")
    expect run_command("history barn.csv 530 --on 2026-03-01")
      == refused("sowcycles: the records of the sow 530 are all dated after 2026-03-01\n")
  })
}

test "the farm's pregnancy range decides the link" with scenarios {
  with_tool(() => {
    write_file("farm.csv", "stage,min,max\npregnancy,110,114\n")
    text = run_command("history barn.csv 412 687 --on 2026-10-01 --ranges farm.csv").stdout
    expect text.contains("13 piglets born alive, 114 days after the mating of 2026-03-24")
    expect text.contains("11 piglets born alive, linked to no mating")
    expect text.contains("born 115 days after the nearest mating, outside 110 to 114 days")
  })
}

test "a birth that misses the range by a week or less is flagged, and gets no made-up mating"
    with scenarios {
  with_tool(() => {
    write_file(
      "x",
      """
        date,sow,event,piglets
        2026-01-01,11,entry,
        2026-01-31,11,mating,
        2026-05-13,11,birth,10
        2026-01-01,22,entry,
        2026-01-31,22,mating,
        2026-05-14,22,birth,10
        2026-01-01,33,entry,
        2026-01-31,33,mating,
        2026-06-07,33,birth,10
        2026-01-01,44,entry,
        2026-01-31,44,mating,
        2026-06-08,44,birth,10
        """,
    )
    expect run_command("problems x --on 2026-06-10") == printed_lines("""
      Problems in the records, as of 2026-06-10, by the default ranges

      Sow         Date  Problem
      11   ~2026-01-18  unrecorded mating, between 2026-01-13 and 2026-01-23 (line 4)
      11    2026-01-31  'mated' was set aside: she was already carrying the litter that was born next (line 3)
      11    2026-05-13  born 102 days after the nearest mating, outside 110 to 120 days (lines 3, 4)
      22    2026-05-14  born 103 days after the nearest mating, outside 110 to 120 days (lines 6, 7)
      33    2026-06-07  born 127 days after the nearest mating, outside 110 to 120 days (lines 9, 10)
      44   ~2026-02-13  unrecorded mating, between 2026-02-08 and 2026-02-18 (line 13)
      44    2026-06-08  born 128 days after the nearest mating, outside 110 to 120 days (lines 12, 13)
      """)
    expect run_command("history x 33 --on 2026-06-10").stdout.contains(
      "  2026-01-31  mated (line 9)\n     2026-06-07  10 piglets born alive, linked to no mating"
    )
  })
}

test "a sow whose birth is just outside the range is pregnant from her heat" with scenarios {
  with_tool(() => {
    write_file(
      "x",
      """
        date,sow,event,piglets
        2026-01-01,11,entry,
        2026-01-11,11,mating,
        2026-02-08,11,check-pregnant,
        2026-05-12,11,birth,10
        2026-01-01,22,entry,
        2026-01-11,22,mating,
        2026-01-12,22,mating,
        2026-02-08,22,check-pregnant,
        2026-04-30,22,birth,10
        """,
    )
    expect run_command("idle x --on 2026-05-20") == printed_lines("""
      Idle days, as of 2026-05-20, by the default ranges

      Cause                     Days   Share  Sows
      entry to first mating       20    7.2%     2

      idle in all                 20    7.2%
      pregnant, or presumed so   230   82.7%
      nursing                     28   10.1%
      in the herd                278  100.0%
      """)
  })
}

test "no report is made from a file with bad lines, and all of them are listed" with scenarios {
  with_tool(() => {
    write_file("x", "date,sow,event\n2026-01-01,,entry\n2026-01-01,1,entry\n2026-01-01,2,birth\n")
    expect run_command("history x") == refused(
      "sowcycles: x:2: the column 'sow' is blank\nsowcycles: x:4: the column 'piglets' is blank\n"
    )
  })
}

test "--from leaves out earlier litters and problems" with scenarios {
  with_tool(() => {
    expect run_command("litters barn.csv --on 2026-10-01 --from 2026-09-10").stdout.lines().size
      == 4
    expect run_command("litters barn.csv --on 2026-10-01 --from 2026-09-11").stdout
      .ends_with("There are no litters.\n")
    expect run_command("problems barn.csv --on 2026-10-01 --from 2026-09-05").stdout
      .ends_with("There are no problems.\n")
    expect run_command("litters barn.csv --on 2026-10-01 --from 2026-10-02")
      == refused("sowcycles: --from is after the day of the report\n")
  })
}

test "piglets that go missing are flagged though the litter's birth wasn't recorded"
    with scenarios {
  with_tool(() => {
    write_file(
      "x",
      """
        date,sow,event,piglets,to
        2026-01-01,55,birth,14
        2026-01-02,55,transfer,10,1
        2026-01-26,1,weaning,4
        """,
    )
    for command in ["problems", "litters", "history"] {
      expect run_command("{command} x --on 2026-01-31").stdout
        .contains("at least 6 piglets unaccounted for")
    }
  })
}

test "a late weaning isn't lost to a mating or a check that came while she was nursing"
    with scenarios {
  with_tool(() => {
    write_file(
      "x",
      """
        date,sow,event,piglets
        2026-01-01,11,mating,
        2026-04-26,11,birth,10
        2026-05-29,11,mating,
        2026-06-01,11,weaning,10
        """,
    )
    expect run_command("problems x --on 2026-06-05") == printed_lines("""
      Problems in the records, as of 2026-06-05, by the default ranges

      Sow        Date  Problem
      11   2026-05-29  'mated' was set aside: she was still nursing (line 4)
      11   2026-06-01  weaned 36 days after the birth, outside 18 to 35 days (lines 3, 5)
      """)

    write_file(
      "x",
      """
        date,sow,event,piglets
        2026-01-01,11,mating,
        2026-04-26,11,birth,10
        2026-05-29,11,mating,
        2026-06-05,11,piglet-death,1
        2026-06-10,11,weaning,9
        2026-01-01,22,mating,
        2026-04-26,22,birth,10
        2026-05-29,22,mating,
        2026-06-11,22,weaning,10
        2026-01-01,33,mating,
        2026-04-26,33,birth,10
        2026-05-06,33,check-pregnant,
        2026-06-15,33,weaning,10
        """,
    )
    expect run_command("litters x --on 2026-06-20") == printed_lines("""
      Litters, as of 2026-06-20, by the default ranges

      Sow       Began  Born  Received  Weaned  Moved  Dead  Nursing  Notes
      11   2026-04-26    10         0       9      0     1        0
      22   2026-04-26    10         0       0      0     0        0  weaning not recorded; ! 10 piglets unaccounted for
      33   2026-04-26    10         0      10      0     0        0
      """)
  })
}

test "a checked pregnancy that ends with no record is a problem, however late that shows"
    with scenarios {
  with_tool(() => {
    checked = "date,sow,event\n2026-01-01,1,mating\n2026-01-29,1,check-pregnant\n"
    for later in ["2026-05-06,1,mating", "2026-06-20,1,mating", "2026-06-20,1,removal"] {
      write_file("x", "{checked}{later}\n")
      expect run_command("problems x --on 2026-07-01").stdout.contains(
        "unrecorded birth or loss of a checked pregnancy, between 2026-01-29 and 2026-05-01"
      )
    }
  })
}

test "of two checks that disagree on one day, the pregnant one stands and the other is reported"
    with scenarios {
  with_tool(() => {
    write_file(
      "x",
      """
        date,sow,event,piglets
        2026-06-20,11,entry,
        2026-07-01,11,mating,
        2026-07-29,11,check-open,
        2026-07-29,11,check-pregnant,
        """,
    )
    expect run_command("history x --on 2026-09-01") == printed_lines("""
      Cycle histories, as of 2026-09-01, by the default ranges

      Sow 11
           2026-06-20  entered the herd (line 2)
        Cycle 1
           2026-07-01  mated (line 3)
           2026-07-29  checked pregnant (line 5)
                       = pregnant, 62 days after mating
        Idle for 11 days: 11 entry to first mating
        Problems
           2026-07-29  'checked not pregnant' was set aside: she was checked pregnant that day (lines 4, 5)
      """)
    expect run_command("overdue x --on 2026-09-01").stdout.ends_with("No sow is overdue.\n")
  })
}

test "an estimated date is marked in the overdue list and in the problems" with scenarios {
  with_tool(() => {
    expect run_command("overdue barn.csv --on 2027-01-07").stdout.contains("mated ~2026-09-04\n")
    write_file("x", "date,sow,event,piglets\n2026-01-01,1,birth,9\n2026-01-31,1,mating\n")
    expect run_command("problems x --on 2026-02-01").stdout
      .contains("~2026-01-25  9 piglets unaccounted for")
  })
}

test "a mistyped tag is suggested in the farm's first months of records too" with scenarios {
  with_tool(() => {
    write_file(
      "x",
      """
        date,sow,event,piglets
        2026-01-01,412,mating
        2026-01-29,412,check-pregnant
        2026-04-26,421,birth,9
        """,
    )
    expect run_command("problems x --on 2026-05-10").stdout.contains("412        likely")
  })
}

test "a suggestion changes nothing until the manager edits the line" with scenarios {
  with_tool(() => {
    expect run_command("problems barn.csv --on 2026-10-01").stdout.contains("412      421")
    expect read_file_bytes("barn.csv") == copy example
    expect run_command("history barn.csv --on 2026-10-01") == printed(expected_history)

    write_file("barn.csv", example.utf8_lossy().replace("2026-08-08,412", "2026-08-08,421"))
    text = run_command("problems barn.csv --on 2026-10-01").stdout
    expect not (text.contains("412") or text.contains("421") or text.contains("Suggested"))
  })
}

// Besides a muddy tag, this barn has a transfer to the wrong sow, a death that was entered twice
// and a mating under a tag that no sow has.
const muddled = """
  date,sow,event,piglets,to,boar
  2026-03-02,412,entry,,,
  2026-03-02,421,entry,,,
  2026-03-02,530,entry,,,
  2026-03-23,412,mating,,,Duke
  2026-04-14,530,mating,,,Duke
  2026-04-15,421,mating,,,Earl
  2026-04-20,412,check-pregnant,,,
  2026-05-12,530,check-pregnant,,,
  2026-05-13,421,check-pregnant,,,
  2026-07-16,412,birth,13,,
  2026-07-18,412,piglet-death,1,,
  2026-07-18,412,piglet-death,1,,
  2026-08-07,530,birth,15,,
  2026-08-08,412,birth,9,,
  2026-08-09,530,transfer,3,427,
  2026-08-10,412,weaning,12,,
  2026-08-15,412,mating,,,Earl
  2026-09-01,530,weaning,12,,
  2026-09-01,421,weaning,12,,
  2026-09-06,421,mating,,,Duke
  2026-09-06,986,mating,,,Duke
  2026-09-12,412,check-pregnant,,,
  """

const mended = """
  {decisions_header}
  2026-08-09,530,transfer,3,427,,to,421,accept,
  2026-08-08,412,birth,9,,,sow,421,accept,"muddy tag, asked the barn"
  2026-07-18,412,piglet-death,1,,,,,void,entered twice
  2026-09-06,986,mating,,,Earl,sow,530,accept,
  2026-09-12,412,check-pregnant,,,,sow,421,,
  """

test "decisions follow their records when the file is sorted another way" with scenarios {
  with_tool(() => {
    lines = muddled.lines()
    newest_first = "{lines[0]}\n{lines[1..].reversed().join("\n")}"
    expect run_decided("litters x --on 2026-08-20", newest_first, mended) == printed_lines("""
      Litters, as of 2026-08-20, by the default ranges
      Left out: 5 records with a later date, the first on line 2
      Decisions: 2 corrected, 1 voided, 1 unmatched

      Sow       Began  Born  Received  Weaned  Moved  Dead  Nursing  Notes
      412  2026-07-16    13         0      12      0     1        0
      421  2026-08-08     9         3       0      0     0       12  3 from 530
      530  2026-08-07    15         0       0      3     0       12  3 to 421
      """)
  })
}

test "a tag that wasn't suggested can be accepted, and a sound record voided" with scenarios {
  with_tool(() => {
    decided = """
      date;sow;event;piglets;to;boar;column;tag;decision
      2026-09-06;986;mating;;;Duke;;530;accept
      2026-08-09;530;transfer;3;427;;to;421;accept
      2026-09-12;412;check-pregnant;;;;;;void
      """
    expect run_decided("overdue x --on 2026-10-15", muddled, decided) == printed_lines("""
      Overdue, as of 2026-10-15, by the default ranges
      Decisions: 2 corrected, 1 voided, 0 unmatched

      Sow  Overdue for      Days late  Due by      Since
      412  pregnancy check         26  2026-09-19  mated 2026-08-15
      421  pregnancy check          4  2026-10-11  mated 2026-09-06
      530  pregnancy check          4  2026-10-11  mated 2026-09-06
      """)
  })
}

test "problems lists the corrected, voided and unmatched records" with scenarios {
  with_tool(() => {
    expect run_decided("problems x --on 2026-09-20", muddled, mended) == printed_lines("""
      Problems in the records, as of 2026-09-20, by the default ranges
      Decisions: 2 corrected, 1 voided, 1 unmatched

      Sow        Date  Problem
      986  2026-09-06  'mated to Duke' is the only record under this tag (line 22)

      Sow        Date  Decision
      412  2026-07-18  '1 piglet died' voided (line 12)
      412  2026-08-08  '9 piglets born alive' corrected from 412 to 421 (line 15)
      530  2026-08-09  '3 piglets moved to 427' corrected from 427 to 421 (line 16)
      986  2026-09-06  'mated to Earl' matches no record (decisions line 5)
      """)
  })
}

test "decisions are listed by date and then as they were made, from --from and past --on"
    with scenarios {
  with_tool(() => {
    decided = """
      {decisions_header}
      2026-09-06,986,mating,,,Duke,,,void,
      2026-09-06,a1,entry,,,,,5,reject,
      2026-09-06,421,mating,,,Duke,,5,reject,
      2026-09-06,421,mating,,,Duke,,6,accept,
      2026-08-10,412,weaning,12,,,,,void,
      2026-08-09,530,transfer,3,427,,,,void,
      """
    text = run_decided("problems x --on 2026-08-20 --from 2026-08-10", muddled, decided).stdout
    expect text.contains("\nDecisions: 1 corrected, 3 voided, 1 unmatched\n\n")
    expect text.cut_text("There are no problems.\n\n").1 == """
      Sow        Date  Decision
      412  2026-08-10  '12 piglets weaned' voided (line 17)
      986  2026-09-06  'mated to Duke' voided (line 22)
      A1   2026-09-06  'entered the herd' matches no record (decisions line 3)
      421  2026-09-06  'mated to Duke' corrected from 421 to 6 (line 21)

      """
    expect run_decided("problems x --on 2026-10-01 --from 2026-09-07", muddled, decided).stdout
      .ends_with("1 unmatched\n\nThere are no problems.\n")
  })
}

test "history shows a decision under each sow that the record names, if she has a history"
    with scenarios {
  with_tool(() => {
    expect run_decided("history x 412 421 --on 2026-09-20", muddled, mended) == printed_lines("""
      Cycle histories, as of 2026-09-20, by the default ranges
      Decisions: 2 corrected, 1 voided, 1 unmatched

      Sow 412
           2026-03-02  entered the herd (line 2)
        Cycle 1
           2026-03-23  mated to Duke (line 5)
           2026-04-20  checked pregnant (line 8)
           2026-07-16  13 piglets born alive, 115 days after the mating of 2026-03-23 (line 11)
           2026-07-18  1 piglet died (line 13)
           2026-08-10  12 piglets weaned (line 17)
                       = 13 born, 0 received; 12 weaned, 0 moved, 1 dead, 0 nursing
        Cycle 2
           2026-08-15  mated to Earl (line 18)
           2026-09-12  checked pregnant (line 23)
                       = pregnant, 36 days after mating
        Idle for 26 days: 21 entry to first mating; 5 weaning to mating
        Decisions
           2026-07-18  '1 piglet died' voided (line 12)
           2026-08-08  '9 piglets born alive' corrected from 412 to 421 (line 15)

      Sow 421
           2026-03-02  entered the herd (line 3)
        Cycle 1
           2026-04-15  mated to Earl (line 7)
           2026-05-13  checked pregnant (line 10)
           2026-08-08  9 piglets born alive, 115 days after the mating of 2026-04-15 (line 15)
           2026-08-09  3 piglets received from 530 (line 16)
           2026-09-01  12 piglets weaned (line 20)
                       = 9 born, 3 received; 12 weaned, 0 moved, 0 dead, 0 nursing
        Cycle 2
           2026-09-06  mated to Duke (line 21)
                       = not checked yet, 14 days after mating
        Idle for 49 days: 44 entry to first mating; 5 weaning to mating
        Decisions
           2026-08-08  '9 piglets born alive' corrected from 412 to 421 (line 15)
           2026-08-09  '3 piglets moved to 427' corrected from 427 to 421 (line 16)
      """)
    expect run_decided("history x 530 --on 2026-08-01", muddled, mended).stdout.ends_with(
      "  Decisions\n     2026-08-09  '3 piglets moved to 427' corrected from 427 to 421 (line 16)\n"
    )
    expect run_decided("history x 427 --on 2026-09-20", muddled, mended)
      == refused("sowcycles: there are no records of the sow 427\n")
  })
}

test "no report is made from decisions that can't be used" with scenarios {
  with_tool(() => {
    void = "2026-07-18,412,piglet-death,1,,,,,void,entered twice\n"
    reason = "every record that it names is already accepted or voided by an earlier row"
    expect run_decided("litters x --on 2026-09-20", muddled, "{decisions_header}\n{void.repeat(3)}")
      == refused("sowcycles: decisions.csv:4: {reason}\n")
    expect run_command("idle x --decisions y") == refused("sowcycles: y: no such file or folder\n")
  })
}

// The death under 707 explains the piglets that 701 is missing, but fits 702 too.
pub const stray_death = """
  date,sow,event,piglets,to,boar
  2026-01-05,701,entry,,,
  2026-01-05,702,entry,,,
  2026-01-20,701,mating,,,Duke
  2026-01-20,702,mating,,,Duke
  2026-02-16,701,check-pregnant,,,
  2026-02-16,702,check-pregnant,,,
  2026-05-15,701,birth,12,,
  2026-05-15,702,birth,11,,
  2026-05-17,707,piglet-death,2,,
  2026-06-10,701,weaning,10,,
  """

test "once a tag is rejected, the next best is suggested" with scenarios {
  with_tool(() => {
    decided = "{decisions_header}\n2026-05-17,707,piglet-death,2,,,sow,701,reject,\n"
    expect run_decided("problems x --on 2026-06-12", stray_death, decided) == printed_lines("""
      Problems in the records, as of 2026-06-12, by the default ranges
      Decisions: 0 corrected, 0 voided, 0 unmatched

      Sow         Date  Problem
      701   2026-06-10  2 piglets unaccounted for (lines 8, 11)
      707  ~2026-01-22  unrecorded mating, between 2026-01-17 and 2026-01-27 (line 10)
      707  ~2026-05-17  unrecorded birth, between 2026-04-12 and 2026-05-17 (line 10)
      707   2026-05-17  '2 piglets died' is the only record under this tag (line 10)

      Suggested tag corrections. None has been applied: to accept one, change its line.

      Line  Column  Written  Suggested  Fit       Record
        10  sow     707      702        possible  2026-05-17, 2 piglets died
      """)
  })
}

// Returns the line, the column and the two tags of each suggestion.
pub fn suggestions_in(problems: Str) -> List<Text> {
  (_, some(table)) = problems.cut_text("  Record\n") else return []
  table.lines().map(line => line.words().list()[..4].join(" "))
}

fn suggested_after(decided: Str, rows: Str, on: Str) -> List<Text> {
  result = run_decided("problems x --on {on}", rows, "{decisions_header}\n{decided}\n")
  expect result.exit_code == 0
  suggestions_in(result.stdout)
}

test "a reject covers identical records, and an accept only the one that it takes" with scenarios {
  with_tool(() => {
    death = "2026-05-17,707,piglet-death,1,,"
    twice = stray_death.replace("2026-05-17,707,piglet-death,2,,", "{death}\n{death}")
      + "\n2026-05-15,707,birth,9,,\n2026-06-10,707,weaning,9,,"
    expect suggested_after("", twice, "2026-06-12") == ["10 sow 707 701", "11 sow 707 701"]
    expect suggested_after("{death},,701,reject", twice, "2026-06-12")
      == ["10 sow 707 702", "11 sow 707 702"]
    expect suggested_after("{death},,701,accept", twice, "2026-06-12") == ["11 sow 707 701"]
  })
}

test "a reject is for one column, and an accept ends the suggestions for both" with scenarios {
  with_tool(() => {
    transfer = "2026-08-09,530,transfer,3,427,"
    birth = "2026-08-08,412,birth,9,,,,421,accept"
    after = ["sow,421,reject", "to,421,reject", "to,422,accept", "sow,531,accept"].map(decision => {
      suggested_after("{birth}\n{transfer},{decision}", muddled, "2026-09-20")
    })

    // Without the transfer, 530's weaning is three short, which makes that record doubtful.
    expect after == [["16 to 427 421"], [], [], ["19 sow 530 531"]]
  })
}

// Of two identical checks, only the first is named as showing an unrecorded mating.
test "a record is judged the same, whether one that's accepted as its twin is before or after it"
    with scenarios {
  with_tool(() => {
    others = """
      date,sow,event,piglets
      2026-01-01,14,check-pregnant
      2026-01-01,14,check-pregnant
      2026-04-26,12,removal
      """
    own = "2026-05-02,12,check-open"
    stray = "2026-05-02,99,check-open"
    accept = "{stray},,,,,12,accept"
    expect suggested_after(accept, "{others}\n{own}\n{stray}", "2027-03-01") == ["5 sow 12 14"]
    expect suggested_after(accept, "{others}\n{stray}\n{own}", "2027-03-01") == ["6 sow 12 14"]
  })
}

test "decisions prints the suggestions as a file to fill in" with scenarios {
  with_tool(() => {
    write_file("x", stray_death)
    expect run_command("decisions x --on 2026-06-12")
      == printed_lines("{decisions_header}\n2026-05-17,707,piglet-death,2,,,sow,701,,likely")
    expect run_command("decisions x --on 2026-05-16") == printed_lines(decisions_header)
  })
}

test "the decided rows come first, with their notes, even unmatched ones" with scenarios {
  with_tool(() => {
    decided = """
      2026-08-08,412,birth,9,,,sow,421,accept,"muddy tag, asked the barn"
      2026-07-18,412,piglet-death,1,,,,,void,entered twice
      2026-09-06,986,mating,,,Earl,sow,530,accept,
      """
    file = "{decisions_header}\n2026-09-12,412,check-pregnant,,,,sow,421,,\n{decided}\n"
    expect run_decided("decisions x --on 2026-09-20", muddled, file) == printed_lines(
      "{decisions_header}\n{decided}\n2026-08-09,530,transfer,3,427,,to,421,,likely"
    )
  })
}

test "a suggested mating is named with its boar, so that it can be accepted" with scenarios {
  with_tool(() => {
    mating = "2026-03-02,81,mating,,,\"Duke, \"\"II\"\"\""
    rows = """
      date,sow,event,piglets,to,boar
      2025-01-01,500,entry
      2026-02-10,18,entry
      2026-03-30,18,check-pregnant
      {mating}
      """
    file = run_decided("decisions x --on 2026-04-01", rows, decisions_header).stdout
    expect file == "{decisions_header}\n{mating},sow,18,,likely\n"
    expect run_decided(
      "problems x --on 2026-04-01",
      rows,
      file.replace(",,likely", ",accept,"),
    ).stdout.contains("1 corrected, 0 voided, 0 unmatched\n\nThere are no problems.\n")
  })
}
