// How the reports show each record, link and date. Most tests draw records that make no sense.
import random
import time
import server/scenarios { run_command, write_file }
import ./barn { BarnRow, line_of }
import ./jumble { Jumble, Tag }
import ./main { printed_lines, with_tool }
import ./records { Day, date_text }

// Returns the lines of a history, each with the tag that it's printed under.
fn lines_by_tag(history: Str) -> List<(Text, Text)> {
  var found = List<(Text, Text)>(), tag = ""
  for line in history.lines() {
    if line.words().list() is ["Sow", heading, ..] { tag = "{heading}" }
    found.push((tag, line.trim()))
  }

  found
}

// What a row says of one sow, in the words of the reports.
pub data Mention { tag: Text, date: Text, words: Text, line: Int }

pub fn mentions(row: BarnRow, line: Int) -> List<Mention> {
  count = row.piglets.with_noun("piglet", "piglets")
  words = match row.kind {
    :entry => "entered the herd"
    :mating => "mated"
    :check_pregnant => "checked pregnant"
    :check_open => "checked not pregnant"
    :abortion => "aborted"
    :birth => "{count} born alive"
    :piglet_death => "{count} died"
    :moved_out | :moved_in => "{count} moved to {row.to}"
    :part_weaning => "{count} weaned ahead of the rest"
    :weaning => "{count} weaned"
    :removal => "left the herd"
  }

  hers = Mention { tag: row.sow, date: date_text(row.day), words, line }
  if row.to.is_empty() { return [hers] }
  [hers, Mention { ..hers, tag: row.to, words: "{count} received from {row.sow}" }]
}

fn Mention.is_in_cycle(self, text: Str) -> Bool {
  record = text.strip_suffix(" (line {@line})") else return false
  record.cut(',').0 == "{@date}  {@words}"  // A birth's link follows a comma.
}

fn Mention.is_set_aside(self, text: Str) -> Bool {
  text.contains("{@date}  '{@words}' was set aside: ")
    and [" {@line},", " {@line})"].any(number => text.contains(number))
}

test "each row is printed under its tag, in a cycle or as set aside, or is counted as later" (
  jumble: Jumble,
) with scenarios {
  with_tool(() => {
    rows = jumble.rows()
    history = jumble.report("history", rows)
    problems = jumble.report("problems", rows).lines().map(line => "{line}")
    lines = lines_by_tag(history)
    var all = List<Mention>(), later = 0
    for at, row in rows {
      if row.day <= jumble.report_day() { all += mentions(row, line_of(at)) } else { later += 1 }
    }

    for mention in all {
      hers = lines.filter(((tag, _)) => tag == mention.tag).map(((_, text)) => text)
      in_cycles = hers.count(text => mention.is_in_cycle(text))
      if in_cycles == 0 {
        expect hers.any(text => mention.is_set_aside(text))
        expect problems.any(
          text => text.starts_with("{mention.tag} ") and mention.is_set_aside(text)
        )
      }
    }

    // So none is there twice, and none is made up.
    expect all.size == lines.count(((_, text)) => {
      text.contains("' was set aside: ") or all.any(mention => mention.is_in_cycle(text))
    })

    expect history.contains("Left out: {later.with_noun("record", "records")} ") == (later > 0)
  })
}

fn day_at_start(text: Str) -> Day {
  (time.Date.parse(text[..10]) else panic("a date")).day_number()
}

test "a printed link is to a mating of hers within the range, and to none twice" (jumble: Jumble)
    with scenarios {
  with_tool(() => {
    rows = jumble.rows()
    pregnancy = jumble.chosen.ranges().pregnancy
    var linked = Set<(Text, Day)>()
    for (tag, text) in lines_by_tag(jumble.report("history", rows)) {
      (birth, some(mating)) = text.cut_text(" after the mating of ") else continue
      born = day_at_start(birth.trim_prefix("~"))
      mated = day_at_start(mating)
      expect rows.any(row => row.kind is :mating and row.sow == tag and row.day == mated)
      expect pregnancy.min <= born - mated <= pregnancy.max
      expect birth.ends_with(", {(born - mated).with_noun("day", "days")}")
      expect not linked.has((tag, mated))
      linked.add((tag, mated))
    }
  })
}

test "an estimated date is marked in the overdue list and in the problems" with scenarios {
  with_tool(() => {
    expect run_command("overdue barn.csv --on 2027-01-07").stdout.contains("mated ~2026-09-04\n")
    write_file("x", "date,sow,event,piglets\n2026-01-01,1,birth,9\n2026-01-31,1,mating\n")
    expect run_command("problems x --on 2026-02-01").stdout
      .contains("~2026-01-25  9 piglets unaccounted for")
  })
}

test "problems says what is wrong, and names the lines that it rests on" with scenarios {
  with_tool(() => {
    write_file(
      "x",
      """
        date,sow,event,piglets,to,boar
        2026-01-01,11,mating,,,
        2026-01-07,11,mating,,,
        2026-04-27,11,birth,10,,
        2026-05-01,22,mating,,,
        2026-05-21,22,check-pregnant,,,
        2026-01-01,33,mating,,,
        2026-04-26,33,birth,9,,
        2026-05-20,33,weaning,11,,
        2026-05-22,33,mating,,,
        2026-05-01,44,mating,,,
        2026-05-03,44,mating,,,
        2026-05-22,44,check-pregnant,,,
        """,
    )
    expect run_command("problems x --on 2026-06-01") == printed_lines("""
      Problems in the records, as of 2026-06-01, by the default ranges

      Sow        Date  Problem
      11   2026-04-27  the mating of 2026-01-07 fits this birth too (lines 2, 3)
      22   2026-05-21  'checked pregnant' was set aside: it's too soon after her mating (lines 5, 6)
      33   2026-05-20  2 piglets more than she had (lines 8, 9)
      33   2026-05-22  mated 2 days after the weaning, outside 3 to 10 days (line 10)
      """)
  })
}

test "an event's date that's printed without ~ is the date of one of her records" (jumble: Jumble)
    with scenarios {
  with_tool(() => {
    rows = jumble.rows()
    for (command, column) in [("litters", 1), ("problems", 1), ("overdue", -1)] {
      for line in jumble.report(command, rows).cut_text("Suggested").0.lines() {
        words = line.words().list()
        tag = words.first() else continue
        if not Tag.all.any(each => each.text == tag) { continue }
        date = words[column.floor_mod(words.size)]
        expect date.starts_with("~")
          or rows.any(row => date_text(row.day) == date and (row.sow == tag or row.to == tag))
      }
    }
  })
}

// Leaves out the numbers of lines. The suggestions are in the order of those, so they're sorted.
pub fn without_line_numbers(report: Str) -> List<Text> {
  (body, suggestions) = report.cut_text("Suggested tag corrections")
  kept = body.lines().map(line => "{line.cut_text(" (line").0.cut_text(" on line ").0}")
  kept
    + (suggestions else "").lines()
      .map(line => (line.trim().cut(' ').1 else "").words().list().join(" "))
      .sorted()
}

test "any rows give the same five reports in any order" (jumble: Jumble, seed: u64) with scenarios {
  with_tool(() => {
    var shuffled = jumble.rows(), rng = random.new(seed)
    rng.shuffle(edit shuffled)
    for command in ["history", "litters", "idle", "overdue", "problems"] {
      expect without_line_numbers(jumble.report(command, shuffled))
        == without_line_numbers(jumble.report(command, jumble.rows()))
    }
  })
}
