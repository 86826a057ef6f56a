import server/scenarios { run_command, write_file }
import ./helpers { AnyRanges, DrawnEvent, events, events_of, farm_on }
import ./main { printed_lines, with_tool }
import ./ranges { own_ranges }

fn task_on(today: Day, script: Str) -> Task? {
  farm = farm_on(today)
  find(cycles.assemble(events(script), farm).animals[0], farm)?.task
}

fn is_late_after(script: Str, last_day: Day, task: Task) -> Bool {
  task_on(last_day, script) is none and task_on(last_day + 1, script) == task
}

test "each step is overdue from the day after the farm's limit" {
  expect is_late_after("0 entry", 60, :first_mating)
  expect is_late_after("0 mating; 2 mating", 37, :check)
  expect is_late_after("0 mating; 21 mating", 56, :check)
  expect is_late_after("0 mating; 28 check_pregnant", 120, :birth)
  expect is_late_after("0 mating; 28 check_open", 52, :mating_after_loss)
  expect is_late_after("0 mating; 50 abortion", 74, :mating_after_loss)
  expect is_late_after("0 birth 9", 35, :weaning)
  expect is_late_after("0 birth 9; 21 weaning 9", 31, :mating)
  expect is_late_after("0 birth 9; 21 weaning 9; 21 moved_in 8", 56, :weaning)
  expect is_late_after("0 birth 9; 2 moved_out 9", 12, :mating)
}

test "a check that was too soon doesn't count, and a missed check gives way to a missed birth" {
  expect is_late_after("0 mating; 10 check_pregnant", 35, :check)
  expect task_on(121, "0 mating") == :birth
}

test "a sow that's found pregnant soon after a second open check is waiting for a birth" {
  expect is_late_after("0 mating; 28 check_open; 45 check_open; 55 check_pregnant", 148, :birth)
}

test "no sow in the herd is forgotten for ever, and none that has left is listed" (
  drawn: List<DrawnEvent>,
  chosen: AnyRanges,
) {
  farm = farm_on(2_000_000, chosen.ranges())
  for animal in cycles.assemble(events_of(drawn), farm).animals {
    is_known = animal.life.entry is not none or not animal.cycles.is_empty()
    expect (find(animal, farm) is not none) == (is_known and animal.life.left is none)
  }
}

test "a sow in the herd is listed once her last record is older than the farm's longest limit" (
  drawn: List<DrawnEvent>,
  chosen: AnyRanges,
) {
  all = events_of(drawn)
  ranges = chosen.ranges()
  limits = [
    ranges.entry_to_mating,
    ranges.return_to_heat,
    ranges.pregnancy_check,
    ranges.pregnancy,
    ranges.nursing,
    ranges.weaning_to_mating,
  ]
  longest = limits.map(range => range.max).max() else panic("there are limits")
  farm = farm_on((all.last()?.day else 0) + longest + 1, ranges)
  for animal in cycles.assemble(all, farm).animals {
    is_known = animal.life.entry is not none or not animal.cycles.is_empty()
    if is_known and animal.life.left is none { expect find(animal, farm) is not none }
  }
}

test "overdue lists each kind of step by the farm's ranges, with the latest first" with scenarios {
  with_tool(() => {
    write_file("farm.csv", own_ranges)
    write_file(
      "x",
      """
        date,sow,event,piglets,to,boar
        2026-01-01,11,entry,,,
        2026-01-20,11,mating,,,
        2026-02-16,11,check-pregnant,,,
        2026-01-01,22,entry,,,
        2026-03-01,22,mating,,,
        2026-03-28,22,check-open,,,
        2026-01-01,33,entry,,,
        2026-04-20,33,mating,,,
        2026-04-21,33,mating,,,
        2026-01-05,44,mating,,,
        2026-04-30,44,birth,11,,
        2026-01-01,55,entry,,,
        2026-05-02,55,mating,,,
        """,
    )
    expect run_command("overdue x --on 2026-06-01 --ranges farm.csv") == printed_lines("""
      Overdue, as of 2026-06-01, by the farm's ranges

      Sow  Overdue for      Days late  Due by      Since
      22   mating                  43  2026-04-19  found not pregnant 2026-03-28
      11   birth                   14  2026-05-18  mated 2026-01-20
      33   pregnancy check         11  2026-05-21  mated 2026-04-21
      44   weaning                  4  2026-05-28  litter began 2026-04-30
      """)
  })
}
