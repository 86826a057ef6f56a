import server/scenarios { run_command, write_file }
import ./helpers { brief, events }
import ./main { printed_lines, with_tool }

// Follows the script's first event, a birth. Returns each litter's end and the piglets that are
// still nursing, and then the findings.
fn outcome(script: Str, left: Day? = none) -> List<Text> {
  all = events(script)
  birth = Birth { day: all[0].day, source: :recorded(all[0]) }
  var found = List<Finding>(), ends = List<Text>()
  for litter in follow(
    Stretch { birth, events: all, next_birth: none, left },
    Ranges {},
    edit found,
  ) {
    if litter.difference_finding() is some(finding) { found.push(finding) }
    ends.push(match litter.end {
      :still_nursing => "nursing {litter.balance()?.nursing else panic("a recorded birth")}"
      :weaned(day) => "weaned {day}"
      :emptied(day) => "emptied {day}"
      :sow_left(day) => "left {day}"
      :unrecorded_weaning(when) => "weaned ~{when.day}"
    })
  }

  ends + brief(found)
}

test "a litter that adds up has no findings" {
  script = "0 birth 12; 1 moved_in 3; 1 moved_out 2; 2 piglet_death 1; 15 part_weaning 4"
  expect outcome(script) == ["nursing 8"]
  expect outcome("{script}; 21 weaning 5; 21 weaning 3") == ["weaned 21"]
}

test "too few piglets are flagged when the litter ends, and too many at once" {
  expect outcome("0 birth 12; 21 weaning 10") == ["weaned 21", "missing 2 [2, 1]"]
  expect outcome("0 birth 12; 21 weaning 13") == ["weaned 21", "missing -1 [2, 1]"]
  expect outcome("0 birth 2; 1 moved_out 3") == ["emptied 1", "missing -1 [2, 1]"]
}

test "a nurse sow's litters are balanced apart, so that one can't hide the other's difference" {
  expect outcome("0 birth 12; 21 weaning 12; 21 moved_in 9") == ["weaned 21", "nursing 9"]
  expect outcome("0 birth 12; 21 weaning 11; 22 moved_in 9; 40 weaning 10")
    == ["weaned 21", "weaned 40", "missing 1 [2, 1]", "missing -1 [3, 4]"]
}

test "a nurse sow may lose piglets on the day that she receives them" {
  nurse = "0 birth 9; 21 weaning 9; 22 moved_in 8"
  expect outcome("{nurse}; 22 piglet_death 1; 40 weaning 7") == ["weaned 21", "weaned 40"]
  expect outcome("{nurse}; 22 moved_out 2") == ["weaned 21", "nursing 6"]
  expect outcome("{nurse}; 22 weaning 1") == ["weaned 21", "nursing 8", "no_litter [4, 2]"]
}

test "piglet records after the weaning are set aside" {
  expect outcome("0 birth 9; 21 weaning 9; 22 piglet_death 1; 25 mating; 26 moved_in 3")
    == ["weaned 21", "no_litter [3, 2]", "no_litter [5, 2]"]
  expect outcome("0 birth 9; 21 weaning 9; 32 moved_in 3") == ["weaned 21", "no_litter [3, 2]"]
}

test "a mating or a check shows a weaning that wasn't recorded" {
  expect outcome("0 birth 9; 30 mating; 90 weaning 9")
    == ["weaned ~24", "no_litter [3]", "unrecorded weaning 24 [2, 1]", "missing 9 [1]"]
  expect outcome("0 birth 9; 55 check_pregnant")[0] == "weaned ~28"
}

test "a mating or a check that comes too soon for a weaning doesn't end the litter" {
  expect outcome("0 birth 9; 17 mating; 30 check_pregnant") == ["nursing 9"]
  expect outcome("0 birth 9; 20 mating; 28 weaning 9") == ["weaned 28"]
}

test "a litter ends when its last piglet goes, or its sow does" {
  expect outcome("0 birth 0") == ["emptied 0"]
  expect outcome("0 birth 9; 3 moved_out 9", left: 2) == ["emptied 3"]
  expect outcome("0 birth 9; 3 moved_out 7", left: 2) == ["left 2", "missing 2 [2, 1]"]
  expect outcome("0 birth 9", left: 60)
    == ["weaned ~26", "unrecorded weaning 26 [1]", "missing 9 [1]"]
}

test "a weaning outside the farm's range is flagged, unless she took in younger piglets" {
  expect outcome("0 birth 9; 17 weaning 9") == ["weaned 17", "nursing 17 [2, 1]"]
  expect outcome("0 birth 9; 18 weaning 9") == ["weaned 18"]
  expect outcome("0 birth 9; 35 weaning 9") == ["weaned 35"]
  expect outcome("0 birth 9; 36 weaning 9") == ["weaned 36", "nursing 36 [2, 1]"]
  expect outcome("0 birth 9; 20 moved_out 9; 20 moved_in 8; 42 weaning 8") == ["weaned 42"]
}

test "piglets that go missing are flagged though the litter's birth wasn't recorded"
    with scenarios {
  with_tool(() => {
    write_file(
      "x",
      """
        date,sow,event,piglets,to
        2026-01-01,55,birth,14
        2026-01-02,55,transfer,10,1
        2026-01-26,1,weaning,4
        """,
    )
    for command in ["problems", "litters", "history"] {
      expect run_command("{command} x --on 2026-01-31").stdout
        .contains("at least 6 piglets unaccounted for")
    }
  })
}

test "litters gives a nurse sow's litter its own row, and begins on the day of --from"
    with scenarios {
  with_tool(() => {
    write_file(
      "x",
      """
        date,sow,event,piglets,to,boar
        2026-01-01,11,mating,,,
        2026-04-26,11,birth,12,,
        2026-05-17,11,weaning,12,,
        2026-01-18,22,mating,,,
        2026-05-13,22,birth,16,,
        2026-05-18,22,transfer,8,11,
        2026-05-20,11,piglet-death,1,,
        2026-05-31,22,part-weaning,3,,
        2026-04-25,33,birth,10,,
        2026-05-19,33,weaning,10,,
        """,
    )
    expect run_command("litters x --on 2026-06-01 --from 2026-04-26") == printed_lines("""
      Litters from 2026-04-26, as of 2026-06-01, by the default ranges

      Sow       Began  Born  Received  Weaned  Moved  Dead  Nursing  Notes
      11   2026-04-26    12         0      12      0     0        0
      11   2026-05-18     0         8       0      0     1        7  8 from 22; nurse sow
      22   2026-05-13    16         0       3      8     0        5  8 to 11
      """)
  })
}
