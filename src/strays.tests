// A stray is a tag that's flagged for having a single record. `overdue` and `idle` leave it out.
import server/scenarios { run_command, write_file }
import ./barn { Barn, BarnRow, Draw, long_after, to_csv }
import ./decision_file { decisions_header }
import ./decisions { stray_death }
import ./herd { Herd, barn_on, rows_of, some_day, true_idle_rows, true_overdue, without_share }
import ./idle
import ./jumble { Jumble, Tag }
import ./main { printed_lines, run_decided, with_tool }
import ./overdue
import ./records { Kind }
import ./tables

// 707 and 720 are slips for 701 and 702.
const stray_mating = "2026-06-15,720,mating,,,Earl"
const two_strays = """
  {stray_death}
  2026-06-10,702,weaning,11,,
  2026-06-15,701,mating,,,Earl
  {stray_mating}
  """

test "overdue leaves out tags with a single record, and counts them" with scenarios {
  with_tool(() => {
    write_file("x", two_strays)
    expect run_command("overdue x --on 2026-07-25") == printed_lines("""
      Overdue, as of 2026-07-25, by the default ranges
      Not counted: 2 tags with a single record

      Sow  Overdue for      Days late  Due by      Since
      702  mating                  35  2026-06-20  litter ended 2026-06-10
      701  pregnancy check          5  2026-07-20  mated 2026-06-15
      """)
  })
}

test "a tag's records are counted up to the report's day, and as decided" with scenarios {
  with_tool(() => {
    decided = "{decisions_header}\n2026-05-17,707,piglet-death,2,,,sow,701,accept,\n"
    checked_later = "{two_strays}\n2026-07-28,720,check-pregnant,,,"
    expect run_decided("overdue x --on 2026-07-25", checked_later, decided) == printed_lines("""
      Overdue, as of 2026-07-25, by the default ranges
      Left out: 1 record with a later date, the first on line 15
      Not counted: 1 tag with a single record
      Decisions: 1 corrected, 0 voided, 0 unmatched

      Sow  Overdue for      Days late  Due by      Since
      702  mating                  35  2026-06-20  litter ended 2026-06-10
      701  pregnancy check          5  2026-07-20  mated 2026-06-15
      """)

    both = "{decided}{stray_mating},sow,702,accept,\n"
    expect run_decided("overdue x --on 2026-07-25", two_strays, both) == printed_lines("""
      Overdue, as of 2026-07-25, by the default ranges
      Decisions: 2 corrected, 0 voided, 0 unmatched

      Sow  Overdue for      Days late  Due by      Since
      701  pregnancy check          5  2026-07-20  mated 2026-06-15
      702  pregnancy check          5  2026-07-20  mated 2026-06-15
      """)
  })
}

test "two identical rows are two records" with scenarios {
  with_tool(() => {
    write_file("x", "{two_strays}\n{stray_mating}")
    expect run_command("overdue x --on 2026-07-25") == printed_lines("""
      Overdue, as of 2026-07-25, by the default ranges
      Not counted: 1 tag with a single record

      Sow  Overdue for      Days late  Due by      Since
      702  mating                  35  2026-06-20  litter ended 2026-06-10
      701  pregnancy check          5  2026-07-20  mated 2026-06-15
      720  pregnancy check          5  2026-07-20  mated 2026-06-15
      """)
  })
}

test "a transfer is a record of the tag that it's to" with scenarios {
  with_tool(() => {
    rows = two_strays.replace("707,piglet-death,2,", "701,transfer,2,707").replace("720", "702")
    write_file("x", rows)
    expect run_command("overdue x --on 2026-07-01") == printed_lines("""
      Overdue, as of 2026-07-01, by the default ranges
      Not counted: 1 tag with a single record

      No sow is overdue.
      """)
  })
}

// The tag 9 would have had no row and no days, even if it were counted. Sow 8 only makes the
// records old enough to have strays.
const unmated_gilt = """
  date,sow,event
  2025-01-05,8,entry
  2025-01-05,8,removal
  2026-01-05,703,entry
  2026-01-05,9,removal
  """

test "a gilt that has only her entry is still overdue for her first mating" with scenarios {
  with_tool(() => {
    write_file("x", unmated_gilt)
    expect run_command("overdue x --on 2026-03-16") == printed_lines("""
      Overdue, as of 2026-03-16, by the default ranges
      Not counted: 1 tag with a single record

      Sow  Overdue for  Days late  Due by      Since
      703  mating              10  2026-03-06  entered 2026-01-05
      """)
  })
}

test "idle has no days, shares or sows for tags with a single record" with scenarios {
  with_tool(() => {
    write_file("x", two_strays)
    expect run_command("idle x --on 2026-07-25") == printed_lines("""
      Idle days, as of 2026-07-25, by the default ranges
      Not counted: 2 tags with a single record

      Cause                     Days   Share  Sows
      weaning to mating           50   12.4%     2
      entry to first mating       30    7.5%     2

      idle in all                 80   19.9%
      pregnant, or presumed so   270   67.2%
      nursing                     52   12.9%
      in the herd                402  100.0%
      """)
  })
}

test "a voided record doesn't count for its tag, and one before --from does" with scenarios {
  with_tool(() => {
    twice = "{two_strays}\n{stray_mating}"
    void = "{decisions_header}\n{stray_mating},,,void,entered twice\n"
    expect run_decided("idle x --on 2026-07-25 --from 2026-06-12", twice, void) == printed_lines("""
      Idle days from 2026-06-12, as of 2026-07-25, by the default ranges
      Not counted: 2 tags with a single record
      Decisions: 0 corrected, 1 voided, 0 unmatched

      Cause                     Days   Share  Sows
      weaning to mating           46   53.5%     2

      idle in all                 46   53.5%
      pregnant, or presumed so    40   46.5%
      nursing                      0    0.0%
      in the herd                 86  100.0%
      """)
  })
}

test "a gilt that has only her entry still has her idle days" with scenarios {
  with_tool(() => {
    write_file("x", unmated_gilt)
    expect run_command("idle x --on 2026-03-16") == printed_lines("""
      Idle days, as of 2026-03-16, by the default ranges
      Not counted: 1 tag with a single record

      Cause                     Days   Share  Sows
      entry to first mating       70  100.0%     1

      idle in all                 70  100.0%
      pregnant, or presumed so     0    0.0%
      nursing                      0    0.0%
      in the herd                 70  100.0%
      """)
  })
}

test "the other reports still have the tags with a single record" with scenarios {
  with_tool(() => {
    write_file("x", two_strays)
    expect run_command("litters x --on 2026-07-25") == printed_lines("""
      Litters, as of 2026-07-25, by the default ranges

      Sow        Began  Born  Received  Weaned  Moved  Dead  Nursing  Notes
      701   2026-05-15    12         0      10      0     0        0  ! 2 piglets unaccounted for
      702   2026-05-15    11         0      11      0     0        0
      707  ~2026-05-17     ?         0       0      0     2        ?  birth not recorded
      """)
    for command in ["history", "problems", "decisions"] {
      text = run_command("{command} x --on 2026-07-25").stdout
      expect text.contains("707") and text.contains("720") and not text.contains("Not counted")
    }
  })
}

test "a sow with one record is overdue like any other, until problems flags her tag"
    with scenarios {
  with_tool(() => {
    write_file("x", "date,sow,event\n2026-01-01,11,mating")
    expect run_command("overdue x --on 2026-03-12").stdout.contains("\n11   pregnancy check ")
    expect run_command("idle x --on 2026-03-12").stdout.contains(" 70  100.0%\n")

    write_file(
      "x",
      """
        date,sow,event,piglets
        2026-01-01,11,mating,
        2026-01-20,22,birth,10
        2026-01-10,33,removal,
        2026-02-01,44,entry,
        """,
    )
    expect run_command("overdue x --on 2026-05-01") == printed_lines("""
      Overdue, as of 2026-05-01, by the default ranges

      Sow  Overdue for      Days late  Due by      Since
      11   pregnancy check         85  2026-02-05  mated 2026-01-01
      22   weaning                 66  2026-02-24  litter began 2026-01-20
      44   mating                  29  2026-04-02  entered 2026-02-01
      """)
    expect run_command("overdue x --on 2026-05-02") == printed_lines("""
      Overdue, as of 2026-05-02, by the default ranges
      Not counted: 2 tags with a single record

      Sow  Overdue for  Days late  Due by      Since
      44   mating              30  2026-04-02  entered 2026-02-01
      """)
  })
}

// The report has one line that gives the number of strays, or no such line if there are none.
fn expect_not_counted(report: Str, strays: Int) {
  counted = "Not counted: {strays.with_noun("tag", "tags")} with a single record"
  expect report.lines().filter(line => line.starts_with("Not counted")).join("\n")
    == if strays == 0 { "" } else { counted }
}

test "once the records are old enough, the tags that one row names are counted and never overdue" (
  jumble: Jumble,
) with scenarios {
  with_tool(() => {
    rows = jumble.rows()
    so_far = rows.filter(row => row.day <= jumble.report_day())
    strays = Tag.all.filter(tag => {
      hers = so_far.filter(row => row.sow == tag.text or row.to == tag.text)
      [only] = hers else return false
      day = if only.kind is :removal { only.day } else { jumble.report_day() }
      only.kind is not :entry
        and rows.any(row => day - row.day > jumble.chosen.ranges().pregnancy.max)
    })

    for command in ["overdue", "idle"] {
      report = jumble.report(command, rows)
      expect_not_counted(report, strays.size)
      expect not strays.any(tag => report.contains("\n{tag.text} "))
    }
  })
}

// Only each tag's first row is kept, so that many have a single record.
test "overdue and idle leave out, and count, just the tags that problems flags for a single record" (
  drawn: Jumble,
) with scenarios {
  with_tool(() => {
    events = Tag.all.filter_map(tag => drawn.events.first_where(((each, _)) => each == tag))
    jumble = Jumble { ..drawn, events }
    rows = jumble.rows()
    problems = jumble.report("problems", rows).lines().map(line => "{line}")
    flagged = Tag.all.filter(tag => problems.any(line => {
      line.starts_with("{tag.text} ") and line.contains("is the only record under this tag")
    }))

    for command in ["overdue", "idle"] {
      expect_not_counted(jumble.report(command, rows), flagged.size)
    }

    herd = Herd(records.parse(to_csv(rows)), jumble.chosen.ranges(), jumble.report_day())
    late = jumble.report("overdue", rows)
    var days = 0
    for sow in herd.sows {
      is_counted = not flagged.any(tag => tag.text == sow.tag)
      animals = sow.history.animals
      is_late = animals.any(animal => overdue.find(animal, herd.farm) is not none)
      expect late.contains("\n{sow.tag} ") == (is_counted and is_late)
      if is_counted {
        days += animals.sum(animal => idle.spells(animal, herd.farm, none).sum(spell => spell.days))
      }
    }

    expect jumble.report("idle", rows).ends_with(
      if days == 0 { "There are no days to count.\n" } else { " {days.with_commas()}  100.0%\n" }
    )
  })
}

// Adds tags that no sow wears, with one record each, and returns how many. Some transfers are
// written as one to a stray and one from another, which leaves each real sow's story as it was.
// The first makes the records old enough for a single one to be doubted.
fn add_strays(edit barn: Barn) -> Int {
  barn.rows.push(BarnRow { day: -barn.ranges.pregnancy.max - 1, sow: "first", kind: :mating })
  var count = 1
  for at in 0..barn.rows.size {
    if barn.rows[at].kind is :moved_out and barn.roll(1, 2) == 1 {
      barn.rows.push(BarnRow { ..barn.rows[at], sow: "giver{at}" })
      barn.rows[at].to = "taker{at}"
      count += 2
    }
  }

  for kind in Kind.all {
    if kind is :entry | :moved_out | :moved_in { continue }
    day = barn.roll(0, barn.today)
    barn.rows.push(BarnRow { day, sow: "stray{count}", kind, piglets: 2 })
    count += 1
  }

  count
}

test "strays are all counted, and change nothing in the true overdue list or idle days" (
  draw: Draw,
  pick: u16,
  from_pick: u16,
) {
  var barn = barn_on(some_day(pick), draw)
  counted = "\nNot counted: {add_strays(edit barn)} tags with a single record\n"

  from = some_day(from_pick) % (barn.today + 1)
  days = tables.of_idle_days(barn.herd(), from)
  expect days.contains(counted)
  expect rows_of(days).map(row => without_share(row)).sorted()
    == true_idle_rows(barn, from).sorted()

  // If the work stops, every sow in the herd ends up overdue, and so would most strays.
  for day in [barn.today, long_after] {
    late = tables.of_overdue(Herd(records.parse(to_csv(barn.rows)), barn.ranges, day))
    expect late.contains(counted)
    expect rows_of(late) == true_overdue(barn, day)
  }
}
