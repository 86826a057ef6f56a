import server/scenarios { run_command, write_file }
import ./cycles { assemble, set_aside_in }
import ./helpers { AnyRanges, DrawnEvent, events, events_of, farm_on }
import ./main { printed_lines, with_tool }
import ./services

test "of two checks that disagree on one day, the pregnant one stands and the other is reported"
    with scenarios {
  with_tool(() => {
    write_file(
      "x",
      """
        date,sow,event,piglets
        2026-06-20,11,entry,
        2026-07-01,11,mating,
        2026-07-29,11,check-open,
        2026-07-29,11,check-pregnant,
        """,
    )
    expect run_command("history x --on 2026-09-01") == printed_lines("""
      Cycle histories, as of 2026-09-01, by the default ranges

      Sow 11
           2026-06-20  entered the herd (line 2)
        Cycle 1
           2026-07-01  mated (line 3)
           2026-07-29  checked pregnant (line 5)
                       = pregnant, 62 days after mating
        Idle for 11 days: 11 entry to first mating
        Problems
           2026-07-29  'checked not pregnant' was set aside: she was checked pregnant that day (lines 4, 5)
      """)
    expect run_command("overdue x --on 2026-09-01").stdout.ends_with("No sow is overdue.\n")
  })
}

test "an open check on the day of a pregnant one that stands is reported, and changes nothing" (
  drawn: List<DrawnEvent>,
  chosen: AnyRanges,
  wait: u8,
) {
  all = events_of(drawn)
  farm = farm_on((all.last()?.day else 0) + wait, chosen.ranges())
  without = assemble(all, farm)
  for check in all.filter(event => event.kind is :check_pregnant) {
    // Checks that are too soon after a mating are set aside for that.
    just_before =
      records.between(all, check.day - farm.ranges.pregnancy_check.min + 1, check.day - 1)
    if just_before.any(event => event.kind is :mating) { continue }

    // Two records after a removal show that she's still there, whatever they say.
    is_after_removal = all.any(event => event.kind is :removal and event.day < check.day)
    if is_after_removal or set_aside_in(without).has(check) { continue }

    open = Event { ..check, line: 0, kind: :check_open }
    var both = all + [open]
    records.sort_events(edit both)
    history = assemble(both, farm)
    expect set_aside_in(history).has(open)
    expect history.animals.map(animal => animal.cycles)
      == without.animals.map(animal => animal.cycles)

    // A finding may name either check as her last record, so the lines aren't compared.
    others =
      history.findings.filter(it => not (it.problem is :set_aside(event, _) and event == open))
    before = without.findings.filter(it => it.problem is not :stray(_))
    expect others.map(it => (it.day, it.problem)) == before.map(it => (it.day, it.problem))
  }
}

// The rest are the cases in which the three stages disagree about a check.

test "a mating that's set aside makes a check too soon by the records, but not in its service" {
  script = "0 mating; 21 mating; 28 check_pregnant; 115 birth"
  all = events(script)
  expect not shows_pregnancy(all[2], all, Ranges {})
  expect services.outcome(script) == ["0 birth [1, 3]", "while_pregnant [2]"]
}

test "a pregnant check that's set aside contradicts by the records, but not in a service" {
  script = "0 mating; 50 abortion; 60 check_pregnant; 60 check_open"
  all = events(script)
  expect not shows_loss(all[3], all, Ranges {})
  expect services.outcome(script) == ["0 aborted(50) [1, 2, 4]", "no_time_for_mating [3]"]
}

test "a pregnant check that's too late for a mating overrules by the records, but not in its service" {
  script = "0 mating; 110 check_open; 125 check_pregnant"
  all = events(script)
  expect not shows_loss(all[1], all, Ranges {})
  expect services.outcome(script)[0] == "0 checked_open(110) [1, 2]"
}

test "an open check that's too soon or is overruled still delays an estimated mating" {
  script = each("2 check_open; -15 mating; 115 birth", "2 check_open; 22 check_pregnant; 115 birth")
  all = events(script)
  expect not all.any(event => shows_loss(event, all, Ranges {}))
  expect services.outcome(script).has("unrecorded mating 3 [3]")
  expect services.outcome(script.trim_prefix("2 check_open;")).has("unrecorded mating 0 [2]")
}
