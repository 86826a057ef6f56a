// Examples of the manager's decisions. The drawn tests are in decisions_model.tests.
import server/scenarios { run_command, write_file }
import ./decision_file { decisions_header }
import ./main { printed_lines, refused, run_decided, with_tool }

const one_sow = """
  date,sow,event,piglets,to,boar,note
  2026-01-01,A7,mating,,,Duke
  2026-04-26,A7,piglet-death,1,,,in the morning
  2026-04-26,A7,transfer,2,B9
  2026-04-26,a7,piglet-death,01,B9,Duke,at night
  """

fn decide(rows: [Str]) -> Decisions {
  header = "date,sow,event,piglets,to,boar,decision,tag,column"
  parse("{header}\n{rows.join("\n")}\n", records.parse(one_sow))
}

fn lines_named(rows: [Str]) -> List<Int?> { decide(rows).matches.map(it => it.line) }

const death = "2026-04-26,A7,piglet-death,1,,"

test "a decision names a record by all that its event uses, and by nothing else" {
  expect lines_named([
    "2026-01-01,a7,Mating,5,B9,Duke,void", "2026-04-26,A7,transfer,2,b9,Earl,void",
  ]) == [2, 4]
  for other in [
    "2026-01-02,A7,mating,,,Duke",
    "2026-01-01,A07,mating,,,Duke",
    "2026-01-01,A7,mating,,,duke",
    "2026-01-01,A7,mating,,,",
    "2026-04-26,A7,weaning,1,,",
    "2026-04-26,A7,piglet-death,2,,",
    "2026-04-26,A7,transfer,2,B8,",
    "2026-04-26,B9,transfer,2,A7,",
  ] {
    expect lines_named(["{other},void", "{other},void", "{other},reject,5"]) == [none, none, none]
  }
}

test "identical records are taken in turn, and a reject takes none" {
  reject = "{death},reject,5"
  expect lines_named([reject, "{death},accept,6", reject, "{death},void", reject])
    == [3, 3, 3, 5, 3]
}

test "a decision never names a record as another one corrected it" {
  expect lines_named(["{death},accept,6", "2026-04-26,6,piglet-death,1,,,void"]) == [3, none]
}

fn bad_lines(rows: [Str]) -> List<Int> {
  _ = decide(rows) catch e { return e.lines.map(bad => bad.line) }
  []
}

test "an accept or a void with no record left is listed among the other bad lines" {
  void = "{death},void"
  expect bad_lines(["{death},accept", void, void, "{death},accept,6", "{death},no", void])
    == [2, 5, 6, 7]
  transfer = "2026-04-26,A7,transfer,2,B9,"
  expect bad_lines(["{transfer},accept,5,sow", "{transfer},accept,6,to"]) == [3]
}

// Besides a muddy tag, this barn has a transfer to the wrong sow, a death that was entered twice
// and a mating under a tag that no sow has.
const muddled = """
  date,sow,event,piglets,to,boar
  2026-03-02,412,entry,,,
  2026-03-02,421,entry,,,
  2026-03-02,530,entry,,,
  2026-03-23,412,mating,,,Duke
  2026-04-14,530,mating,,,Duke
  2026-04-15,421,mating,,,Earl
  2026-04-20,412,check-pregnant,,,
  2026-05-12,530,check-pregnant,,,
  2026-05-13,421,check-pregnant,,,
  2026-07-16,412,birth,13,,
  2026-07-18,412,piglet-death,1,,
  2026-07-18,412,piglet-death,1,,
  2026-08-07,530,birth,15,,
  2026-08-08,412,birth,9,,
  2026-08-09,530,transfer,3,427,
  2026-08-10,412,weaning,12,,
  2026-08-15,412,mating,,,Earl
  2026-09-01,530,weaning,12,,
  2026-09-01,421,weaning,12,,
  2026-09-06,421,mating,,,Duke
  2026-09-06,986,mating,,,Duke
  2026-09-12,412,check-pregnant,,,
  """

const mended = """
  {decisions_header}
  2026-08-09,530,transfer,3,427,,to,421,accept,
  2026-08-08,412,birth,9,,,sow,421,accept,"muddy tag, asked the barn"
  2026-07-18,412,piglet-death,1,,,,,void,entered twice
  2026-09-06,986,mating,,,Earl,sow,530,accept,
  2026-09-12,412,check-pregnant,,,,sow,421,,
  """

test "decisions follow their records when the file is sorted another way" with scenarios {
  with_tool(() => {
    lines = muddled.lines()
    newest_first = "{lines[0]}\n{lines[1..].reversed().join("\n")}"
    expect run_decided("litters x --on 2026-08-20", newest_first, mended) == printed_lines("""
      Litters, as of 2026-08-20, by the default ranges
      Left out: 5 records with a later date, the first on line 2
      Decisions: 2 corrected, 1 voided, 1 unmatched

      Sow       Began  Born  Received  Weaned  Moved  Dead  Nursing  Notes
      412  2026-07-16    13         0      12      0     1        0
      421  2026-08-08     9         3       0      0     0       12  3 from 530
      530  2026-08-07    15         0       0      3     0       12  3 to 421
      """)
  })
}

test "a tag that wasn't suggested can be accepted, and a sound record voided" with scenarios {
  with_tool(() => {
    decided = """
      date;sow;event;piglets;to;boar;column;tag;decision
      2026-09-06;986;mating;;;Duke;;530;accept
      2026-08-09;530;transfer;3;427;;to;421;accept
      2026-09-12;412;check-pregnant;;;;;;void
      """
    expect run_decided("overdue x --on 2026-10-15", muddled, decided) == printed_lines("""
      Overdue, as of 2026-10-15, by the default ranges
      Decisions: 2 corrected, 1 voided, 0 unmatched

      Sow  Overdue for      Days late  Due by      Since
      412  pregnancy check         26  2026-09-19  mated 2026-08-15
      421  pregnancy check          4  2026-10-11  mated 2026-09-06
      530  pregnancy check          4  2026-10-11  mated 2026-09-06
      """)
  })
}

test "problems lists the corrected, voided and unmatched records" with scenarios {
  with_tool(() => {
    expect run_decided("problems x --on 2026-09-20", muddled, mended) == printed_lines("""
      Problems in the records, as of 2026-09-20, by the default ranges
      Decisions: 2 corrected, 1 voided, 1 unmatched

      Sow        Date  Problem
      986  2026-09-06  'mated to Duke' is the only record under this tag (line 22)

      Sow        Date  Decision
      412  2026-07-18  '1 piglet died' voided (line 12)
      412  2026-08-08  '9 piglets born alive' corrected from 412 to 421 (line 15)
      530  2026-08-09  '3 piglets moved to 427' corrected from 427 to 421 (line 16)
      986  2026-09-06  'mated to Earl' matches no record (decisions line 5)
      """)
  })
}

test "decisions are listed by date and then as they were made, from --from and past --on"
    with scenarios {
  with_tool(() => {
    decided = """
      {decisions_header}
      2026-09-06,986,mating,,,Duke,,,void,
      2026-09-06,a1,entry,,,,,5,reject,
      2026-09-06,421,mating,,,Duke,,5,reject,
      2026-09-06,421,mating,,,Duke,,6,accept,
      2026-08-10,412,weaning,12,,,,,void,
      2026-08-09,530,transfer,3,427,,,,void,
      """
    text = run_decided("problems x --on 2026-08-20 --from 2026-08-10", muddled, decided).stdout
    expect text.contains("\nDecisions: 1 corrected, 3 voided, 1 unmatched\n\n")
    expect text.cut_text("There are no problems.\n\n").1 == """
      Sow        Date  Decision
      412  2026-08-10  '12 piglets weaned' voided (line 17)
      986  2026-09-06  'mated to Duke' voided (line 22)
      A1   2026-09-06  'entered the herd' matches no record (decisions line 3)
      421  2026-09-06  'mated to Duke' corrected from 421 to 6 (line 21)

      """
    expect run_decided("problems x --on 2026-10-01 --from 2026-09-07", muddled, decided).stdout
      .ends_with("1 unmatched\n\nThere are no problems.\n")
  })
}

test "history shows a decision under each sow that the record names, if she has a history"
    with scenarios {
  with_tool(() => {
    expect run_decided("history x 412 421 --on 2026-09-20", muddled, mended) == printed_lines("""
      Cycle histories, as of 2026-09-20, by the default ranges
      Decisions: 2 corrected, 1 voided, 1 unmatched

      Sow 412
           2026-03-02  entered the herd (line 2)
        Cycle 1
           2026-03-23  mated to Duke (line 5)
           2026-04-20  checked pregnant (line 8)
           2026-07-16  13 piglets born alive, 115 days after the mating of 2026-03-23 (line 11)
           2026-07-18  1 piglet died (line 13)
           2026-08-10  12 piglets weaned (line 17)
                       = 13 born, 0 received; 12 weaned, 0 moved, 1 dead, 0 nursing
        Cycle 2
           2026-08-15  mated to Earl (line 18)
           2026-09-12  checked pregnant (line 23)
                       = pregnant, 36 days after mating
        Idle for 26 days: 21 entry to first mating; 5 weaning to mating
        Decisions
           2026-07-18  '1 piglet died' voided (line 12)
           2026-08-08  '9 piglets born alive' corrected from 412 to 421 (line 15)

      Sow 421
           2026-03-02  entered the herd (line 3)
        Cycle 1
           2026-04-15  mated to Earl (line 7)
           2026-05-13  checked pregnant (line 10)
           2026-08-08  9 piglets born alive, 115 days after the mating of 2026-04-15 (line 15)
           2026-08-09  3 piglets received from 530 (line 16)
           2026-09-01  12 piglets weaned (line 20)
                       = 9 born, 3 received; 12 weaned, 0 moved, 0 dead, 0 nursing
        Cycle 2
           2026-09-06  mated to Duke (line 21)
                       = not checked yet, 14 days after mating
        Idle for 49 days: 44 entry to first mating; 5 weaning to mating
        Decisions
           2026-08-08  '9 piglets born alive' corrected from 412 to 421 (line 15)
           2026-08-09  '3 piglets moved to 427' corrected from 427 to 421 (line 16)
      """)
    expect run_decided("history x 530 --on 2026-08-01", muddled, mended).stdout.ends_with(
      "  Decisions\n     2026-08-09  '3 piglets moved to 427' corrected from 427 to 421 (line 16)\n"
    )
    expect run_decided("history x 427 --on 2026-09-20", muddled, mended)
      == refused("sowcycles: there are no records of the sow 427\n")
  })
}

test "no report is made from decisions that can't be used" with scenarios {
  with_tool(() => {
    void = "2026-07-18,412,piglet-death,1,,,,,void,entered twice\n"
    reason = "every record that it names is already accepted or voided by an earlier row"
    expect run_decided("litters x --on 2026-09-20", muddled, "{decisions_header}\n{void.repeat(3)}")
      == refused("sowcycles: decisions.csv:4: {reason}\n")
    expect run_command("idle x --decisions y") == refused("sowcycles: y: no such file or folder\n")
  })
}

// The death under 707 explains the piglets that 701 is missing, but fits 702 too.
pub const stray_death = """
  date,sow,event,piglets,to,boar
  2026-01-05,701,entry,,,
  2026-01-05,702,entry,,,
  2026-01-20,701,mating,,,Duke
  2026-01-20,702,mating,,,Duke
  2026-02-16,701,check-pregnant,,,
  2026-02-16,702,check-pregnant,,,
  2026-05-15,701,birth,12,,
  2026-05-15,702,birth,11,,
  2026-05-17,707,piglet-death,2,,
  2026-06-10,701,weaning,10,,
  """

test "once a tag is rejected, the next best is suggested" with scenarios {
  with_tool(() => {
    decided = "{decisions_header}\n2026-05-17,707,piglet-death,2,,,sow,701,reject,\n"
    expect run_decided("problems x --on 2026-06-12", stray_death, decided) == printed_lines("""
      Problems in the records, as of 2026-06-12, by the default ranges
      Decisions: 0 corrected, 0 voided, 0 unmatched

      Sow         Date  Problem
      701   2026-06-10  2 piglets unaccounted for (lines 8, 11)
      707  ~2026-01-22  unrecorded mating, between 2026-01-17 and 2026-01-27 (line 10)
      707  ~2026-05-17  unrecorded birth, between 2026-04-12 and 2026-05-17 (line 10)
      707   2026-05-17  '2 piglets died' is the only record under this tag (line 10)

      Suggested tag corrections. None has been applied: to accept one, change its line.

      Line  Column  Written  Suggested  Fit       Record
        10  sow     707      702        possible  2026-05-17, 2 piglets died
      """)
  })
}

// Returns the line, the column and the two tags of each suggestion.
pub fn suggestions_in(problems: Str) -> List<Text> {
  (_, some(table)) = problems.cut_text("  Record\n") else return []
  table.lines().map(line => line.words().list()[..4].join(" "))
}

fn suggested_after(decided: Str, rows: Str, on: Str) -> List<Text> {
  result = run_decided("problems x --on {on}", rows, "{decisions_header}\n{decided}\n")
  expect result.exit_code == 0
  suggestions_in(result.stdout)
}

test "a reject covers identical records, and an accept only the one that it takes" with scenarios {
  with_tool(() => {
    row = "2026-05-17,707,piglet-death,1,,"
    twice = stray_death.replace("2026-05-17,707,piglet-death,2,,", "{row}\n{row}")
      + "\n2026-05-15,707,birth,9,,\n2026-06-10,707,weaning,9,,"
    expect suggested_after("", twice, "2026-06-12") == ["10 sow 707 701", "11 sow 707 701"]
    expect suggested_after("{row},,701,reject", twice, "2026-06-12")
      == ["10 sow 707 702", "11 sow 707 702"]
    expect suggested_after("{row},,701,accept", twice, "2026-06-12") == ["11 sow 707 701"]
  })
}

test "a reject is for one column, and an accept ends the suggestions for both" with scenarios {
  with_tool(() => {
    transfer = "2026-08-09,530,transfer,3,427,"
    birth = "2026-08-08,412,birth,9,,,,421,accept"
    after = ["sow,421,reject", "to,421,reject", "to,422,accept", "sow,531,accept"].map(decision => {
      suggested_after("{birth}\n{transfer},{decision}", muddled, "2026-09-20")
    })

    // Without the transfer, 530's weaning is three short, which makes that record doubtful.
    expect after == [["16 to 427 421"], [], [], ["19 sow 530 531"]]
  })
}

// Of two identical checks, only the first is named as showing an unrecorded mating.
test "a record is judged the same, whether one that's accepted as its twin is before or after it"
    with scenarios {
  with_tool(() => {
    others = """
      date,sow,event,piglets
      2026-01-01,14,check-pregnant
      2026-01-01,14,check-pregnant
      2026-04-26,12,removal
      """
    own = "2026-05-02,12,check-open"
    misfiled = "2026-05-02,99,check-open"
    accept = "{misfiled},,,,,12,accept"
    expect suggested_after(accept, "{others}\n{own}\n{misfiled}", "2027-03-01") == ["5 sow 12 14"]
    expect suggested_after(accept, "{others}\n{misfiled}\n{own}", "2027-03-01") == ["6 sow 12 14"]
  })
}

test "decisions prints the suggestions as a file to fill in" with scenarios {
  with_tool(() => {
    write_file("x", stray_death)
    expect run_command("decisions x --on 2026-06-12")
      == printed_lines("{decisions_header}\n2026-05-17,707,piglet-death,2,,,sow,701,,likely")
    expect run_command("decisions x --on 2026-05-16") == printed_lines(decisions_header)
  })
}

test "the decided rows come first, with their notes, even unmatched ones" with scenarios {
  with_tool(() => {
    decided = """
      2026-08-08,412,birth,9,,,sow,421,accept,"muddy tag, asked the barn"
      2026-07-18,412,piglet-death,1,,,,,void,entered twice
      2026-09-06,986,mating,,,Earl,sow,530,accept,
      """
    file = "{decisions_header}\n2026-09-12,412,check-pregnant,,,,sow,421,,\n{decided}\n"
    expect run_decided("decisions x --on 2026-09-20", muddled, file) == printed_lines(
      "{decisions_header}\n{decided}\n2026-08-09,530,transfer,3,427,,to,421,,likely"
    )
  })
}

test "a suggested mating is named with its boar, so that it can be accepted" with scenarios {
  with_tool(() => {
    mating = "2026-03-02,81,mating,,,\"Duke, \"\"II\"\"\""
    rows = """
      date,sow,event,piglets,to,boar
      2025-01-01,500,entry
      2026-02-10,18,entry
      2026-03-30,18,check-pregnant
      {mating}
      """
    file = run_decided("decisions x --on 2026-04-01", rows, decisions_header).stdout
    expect file == "{decisions_header}\n{mating},sow,18,,likely\n"
    expect run_decided(
      "problems x --on 2026-04-01",
      rows,
      file.replace(",,likely", ",accept,"),
    ).stdout.contains("1 corrected, 0 voided, 0 unmatched\n\nThere are no problems.\n")
  })
}
