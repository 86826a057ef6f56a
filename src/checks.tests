import server/scenarios { run_command, write_file }
import ./cycles { assemble, set_aside_in }
import ./helpers { AnyRanges, DrawnEvent, events_of, farm_on }
import ./main { printed_lines, with_tool }

test "of two checks that disagree on one day, the pregnant one stands and the other is reported"
    with scenarios {
  with_tool(() => {
    write_file(
      "x",
      """
        date,sow,event,piglets
        2026-06-20,11,entry,
        2026-07-01,11,mating,
        2026-07-29,11,check-open,
        2026-07-29,11,check-pregnant,
        """,
    )
    expect run_command("history x --on 2026-09-01") == printed_lines("""
      Cycle histories, as of 2026-09-01, by the default ranges

      Sow 11
           2026-06-20  entered the herd (line 2)
        Cycle 1
           2026-07-01  mated (line 3)
           2026-07-29  checked pregnant (line 5)
                       = pregnant, 62 days after mating
        Idle for 11 days: 11 entry to first mating
        Problems
           2026-07-29  'checked not pregnant' was set aside: she was checked pregnant that day (lines 4, 5)
      """)
    expect run_command("overdue x --on 2026-09-01").stdout.ends_with("No sow is overdue.\n")
  })
}

test "an open check on the day of a pregnant one that stands is reported, and changes nothing" (
  drawn: List<DrawnEvent>,
  chosen: AnyRanges,
  wait: u8,
) {
  all = events_of(drawn)
  farm = farm_on((all.last()?.day else 0) + wait, chosen.ranges())
  without = assemble(all, farm)
  for check in all.filter(event => event.kind is :check_pregnant) {
    // Checks that are too soon after a mating are set aside for that.
    just_before =
      records.between(all, check.day - farm.ranges.pregnancy_check.min + 1, check.day - 1)
    if just_before.any(event => event.kind is :mating) { continue }

    // Two records after a removal show that she's still there, whatever they say.
    is_after_removal = all.any(event => event.kind is :removal and event.day < check.day)
    if is_after_removal or set_aside_in(without).has(check) { continue }

    open = Event { ..check, line: 0, kind: :check_open }
    var both = all + [open]
    records.sort_events(edit both)
    history = assemble(both, farm)
    expect set_aside_in(history).has(open)
    expect history.animals.map(animal => animal.cycles)
      == without.animals.map(animal => animal.cycles)

    // A finding may name either check as her last record, so the lines aren't compared.
    others =
      history.findings.filter(it => not (it.problem is :set_aside(event, _) and event == open))
    before = without.findings.filter(it => it.problem is not :lone_record(_))
    expect others.map(it => (it.day, it.problem)) == before.map(it => (it.day, it.problem))
  }
}
