import server/scenarios { run_command, write_file }
import ./helpers { brief, events }
import ./main { with_tool }

// Returns each service's day, outcome and lines, and then the findings. ~ marks an estimate.
pub fn outcome(
  script: Str,
  free_from: Day? = none,
  last_day: Day = 100,
  has_left: Bool = false,
) -> List<Text> {
  all = events(script)
  var found = List<Finding>()
  birth = births.find(all, none, Ranges {}, edit found).first()
  setting = Setting { free_from, birth, last_day, has_left }
  described = find(all, setting, Ranges {}, edit found).map(service => {
    mark = if service.estimate is none { "" } else { "~" }
    "{mark}{service.day} {service.outcome} {findings.lines_of(service.events)}"
  })

  described + brief(found)
}

test "the matings of one heat are one service" {
  expect outcome("0 mating; 1 mating; 3 mating; 28 check_pregnant; 116 birth")
    == ["0 birth [1, 2, 3, 4]"]
  expect outcome("0 mating; 3 mating; 4 mating") == ["0 returned(4) [1, 2]", "4 pending [3]"]
}

test "each way in which a mating fails" {
  expect outcome("0 mating; 21 mating; 136 birth") == ["0 returned(21) [1]", "21 birth [2]"]
  expect outcome("0 mating; 28 check_open; 30 check_open") == ["0 checked_open(28) [1, 2, 3]"]
  expect outcome("0 mating; 28 check_pregnant; 60 abortion") == ["0 aborted(60) [1, 2, 3]"]
  expect outcome("0 mating; 28 check_pregnant; 63 mating")
    == ["0 lost [1, 2]", "63 pending [3]", "unrecorded pregnancy_loss 63 [2, 3]"]
  expect outcome("0 mating", last_day: 120) == ["0 pending [1]"]
  expect outcome("0 mating", last_day: 121) == ["0 no_birth [1]"]
  expect outcome("0 mating; 121 mating", last_day: 121) == ["0 no_birth [1]", "121 pending [2]"]
  expect outcome("0 mating", has_left: true) == ["0 sow_left [1]"]
}

test "a checked pregnancy that ends with no record is a problem, however late that shows"
    with scenarios {
  with_tool(() => {
    checked = "date,sow,event\n2026-01-01,1,mating\n2026-01-29,1,check-pregnant\n"
    for later in ["2026-05-06,1,mating", "2026-06-20,1,mating", "2026-06-20,1,removal"] {
      write_file("x", "{checked}{later}\n")
      expect run_command("problems x --on 2026-07-01").stdout.contains(
        "unrecorded birth or loss of a checked pregnancy, between 2026-01-29 and 2026-05-01"
      )
    }
  })
}

test "a birth overrules what was recorded during its pregnancy" {
  expect outcome("0 mating; 21 mating; 28 check_open; 115 birth")
    == ["0 birth [1]", "while_pregnant [2]", "disproved_by_birth [3]"]
}

test "two heats that both fit a birth are flagged" {
  expect outcome("0 mating; 6 mating; 116 birth") == ["0 birth [1, 2]", "two matings [2, 1]"]
  expect outcome("0 mating; 6 mating; 120 birth")
    == ["0 returned(6) [1]", "6 birth [2]", "two matings [1, 2]"]
}

test "a birth with no mating in range gets an estimated one" {
  expect outcome("30 check_pregnant; 115 birth") == ["~0 birth [1]", "unrecorded mating 0 [2]"]
  expect outcome("0 mating; 136 birth")
    == ["0 returned(21) [1]", "~21 birth []", "unrecorded mating 21 [2]"]
  expect outcome("0 mating; 102 birth") == [
    "~-13 birth []",
    "unrecorded mating -13 [2]",
    "while_pregnant [1]",
    "nearest mating 102 [2, 1]",
  ]
  expect outcome("115 birth", free_from: 3)[0] == "~3 birth []"
}

test "a mating that misses the range by a week or less stands, with its whole heat" {
  expect outcome("0 mating; 108 birth") == ["0 birth [1]", "nearest mating 108 [2, 1]"]
  expect outcome("0 mating; 2 mating; 28 check_open; 124 check_pregnant; 129 birth")
    == ["0 birth [1, 2, 4]", "disproved_by_birth [3]", "nearest mating 127 [5, 2]"]
  expect outcome("0 mating; 1 mating; 123 birth", free_from: 9)
    == ["0 birth [1, 2]", "nearest mating 122 [3, 2]"]
}

test "of two heats that just miss the range, the nearer stands, and then the earlier" {
  expect outcome("0 mating; 18 mating; 125 birth")
    == ["0 returned(18) [1]", "18 birth [2]", "nearest mating 107 [3, 2]"]
  expect outcome("0 mating; 18 mating; 124 birth")
    == ["0 birth [1]", "while_pregnant [2]", "nearest mating 124 [3, 1]"]
}

test "a check with no mating shows one, if there was time for it" {
  expect outcome("33 check_pregnant", free_from: 0) == ["~5 pending [1]", "unrecorded mating 5 [1]"]
  expect outcome("28 check_pregnant", free_from: 0)[0] == "~3 pending [1]"
  expect outcome("20 check_pregnant", free_from: 0) == ["no_time_for_mating [1]"]
  expect outcome("0 mating; 28 check_open; 70 check_pregnant")
    == ["0 checked_open(28) [1, 2]", "~42 pending [3]", "unrecorded mating 42 [3]"]
}

test "an abortion shows a mating, if her last one can't be the pregnancy that she lost" {
  expect outcome("0 mating; 120 abortion") == ["0 aborted(120) [1, 2]"]
  expect outcome("0 mating; 121 abortion")
    == ["0 returned(93) [1]", "~93 aborted(121) [2]", "unrecorded mating 93 [2]"]
  expect outcome("0 mating; 28 check_open; 200 abortion")
    == ["0 checked_open(28) [1, 2]", "~172 aborted(200) [3]", "unrecorded mating 172 [3]"]
  expect outcome("0 mating; 40 abortion; 41 abortion") == ["0 aborted(40) [1, 2, 3]"]
  expect outcome("0 mating; 40 abortion; 110 abortion")
    == ["0 aborted(40) [1, 2]", "~82 aborted(110) [3]", "unrecorded mating 82 [3]"]
}

test "a second check may overrule the first, and one that's too soon counts for nothing" {
  expect outcome("0 mating; 24 check_open; 31 check_pregnant") == ["0 pending [1, 2, 3]"]
  expect outcome("0 mating; 20 check_open") == ["0 pending [1]", "too_soon_to_check [2, 1]"]
}

test "an open check on the day of a pregnant one is set aside, unless either already is" {
  expect outcome("0 mating; 28 check_open; 28 check_pregnant; 28 check_open")
    == ["0 pending [1, 3]", "checked_pregnant [2, 3]", "checked_pregnant [4, 3]"]
  expect outcome("0 mating; 28 check_pregnant; 29 check_open") == ["0 checked_open(29) [1, 2, 3]"]
  expect outcome("0 mating; 20 check_open; 20 check_pregnant")
    == ["0 pending [1]", "too_soon_to_check [3, 1]", "too_soon_to_check [2, 1]"]
  expect outcome("0 mating; 28 check_open; 28 check_pregnant; 115 birth")
    == ["0 birth [1, 3]", "disproved_by_birth [2]"]
  expect outcome("0 mating; 50 abortion; 60 check_open; 60 check_pregnant")
    == ["0 aborted(50) [1, 2, 3]", "no_time_for_mating [4]"]
}

test "a mating while she's nursing is set aside, unless a birth bears it out" {
  expect outcome("5 mating; 6 check_pregnant", free_from: 21)
    == ["while_nursing [1]", "while_nursing [2]"]
  expect outcome("5 mating; 120 birth", free_from: 21) == ["5 birth [1]"]
}

test "no run of open checks hides a pregnancy that's found after them" (gaps: List<u8>, last: u8) {
  var script = "0 mating", day = 21
  for gap in gaps {
    day += gap % 40
    script.add("; {day} check_open")
  }

  day += 1 + last % 40
  var found = List<Finding>()
  setting = Setting { free_from: none, birth: none, last_day: day, has_left: false }
  latest = find(events("{script}; {day} check_pregnant"), setting, Ranges {}, edit found).last()
  expect latest is some(service)
    and service.is_checked_pregnant()
    and service.outcome is :pending | :no_birth
}
