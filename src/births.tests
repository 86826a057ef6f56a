import server/scenarios { run_command, write_file }
import ./helpers { brief, events }
import ./main { printed_lines, with_tool }

// Returns each birth's day and its mating's, and then the findings. ~ marks an inferred birth.
fn outcome(script: Str, ranges: Ranges = Ranges {}) -> List<Text> {
  var found = List<Finding>()
  links = find(events(script), none, ranges, edit found).map(birth => {
    mark = if birth.record() is none { "~" } else { "" }
    mated = birth.linked_mating().map(mating => "{mating.day}") else "none"
    "{mark}{birth.day} from {mated}"
  })

  links + brief(found)
}

test "both ends of the pregnancy range are allowed, and nothing beyond them" {
  expect outcome("0 mating; 109 birth") == ["109 from none"]
  expect outcome("0 mating; 110 birth") == ["110 from 0"]
  expect outcome("0 mating; 120 birth") == ["120 from 0"]
  expect outcome("0 mating; 121 birth") == ["121 from none"]
  expect outcome("0 mating; 121 birth", Ranges { pregnancy: Range { min: 121, max: 121 } })
    == ["121 from 0"]
}

test "the mating that fits is linked, whether or not it's the latest" {
  expect outcome("0 mating; 21 mating; 136 birth") == ["136 from 21"]
  expect outcome("0 mating; 21 mating; 115 birth") == ["115 from 0"]
}

test "of two matings that fit, one that no loss follows wins, then the typical, then the first" {
  expect outcome("0 mating; 5 mating; 116 birth") == ["116 from 0"]
  expect outcome("0 mating; 5 mating; 119 birth") == ["119 from 5"]
  expect outcome("0 mating; 6 mating; 118 birth") == ["118 from 0"]
  expect outcome("0 mating; 3 abortion; 5 mating; 116 birth") == ["116 from 5"]
}

test "a mating has one birth, however wide the range" {
  expect outcome("0 mating; 50 birth; 150 birth", Ranges { pregnancy: Range { min: 40, max: 200 } })
    == ["50 from 0", "150 from none"]
}

test "a mating on the day of one birth may lead to the next" {
  expect outcome("0 birth 9; 0 moved_out 9; 0 mating; 115 birth") == ["0 from none", "115 from 0"]
}

test "a misfiled birth doesn't displace the real one" {
  expect outcome("0 mating; 60 birth; 115 birth") == ["115 from 0", "near_another_birth [2, 3]"]
  expect outcome("60 birth; 115 birth; 136 weaning")
    == ["115 from none", "near_another_birth [1, 2]"]
}

test "piglets show a birth that wasn't recorded" {
  expect outcome("0 mating; 140 weaning 9") == ["~115 from 0"]
  expect outcome("0 mating; 2 mating; 111 piglet_death 1; 135 weaning 9") == ["~111 from 0"]
  expect outcome("140 weaning 9") == ["~114 from none"]
  expect outcome("0 mating; 28 check_open; 170 weaning 9") == ["~144 from none"]
}

test "piglets under the tag of a pregnant or an empty sow show no birth" {
  expect outcome("0 mating; 80 weaning 9").is_empty()
  expect outcome("0 mating; 21 mating; 130 weaning 9").is_empty()
  expect outcome("0 mating; 60 abortion; 140 weaning 9").is_empty()
}

test "a nurse sow's piglets show no birth, however long she goes on nursing" {
  nursed = "35 weaning 9; 45 moved_in 8; 80 weaning 8; 85 moved_in 7"
  expect outcome("0 birth 9; {nursed}; 111 piglet_death 1") == ["0 from none"]
  expect outcome("{nursed}; 120 weaning 7; 125 moved_in 6") == ["~9 from none"]
  expect outcome("0 birth 9; {nursed}; 121 piglet_death 1") == ["0 from none", "~121 from none"]

  organic = Ranges { nursing: Range { min: 42, max: 56 } }
  expect outcome("0 birth 9; 56 weaning 9; 57 moved_in 8; 110 piglet_death 1", organic)
    == ["0 from none"]
}

test "a misfiled birth doesn't hide the piglets that show a real one" {
  expect outcome("-115 mating; 0 birth; 25 weaning; 30 mating; 109 birth; 141 piglet_death 1")
    == ["0 from -115", "~141 from 30", "near_another_birth [5, 2]"]
}

test "a check that's overruled or too soon neither hides a birth nor shows one" {
  overruled = "0 mating; 24 check_open; 31 check_pregnant"
  expect outcome("{overruled}; 140 weaning 9") == ["~115 from 0"]
  expect outcome("{overruled}; 145 mating") == ["~115 from 0"]
  expect outcome("0 mating; 20 check_open; 140 weaning 9") == ["~115 from 0"]
  expect outcome("0 mating; 21 check_open; 140 weaning 9").is_empty()
  expect outcome("0 mating; 20 check_pregnant; 145 mating").is_empty()
  expect outcome("0 mating; 3 check_open; 5 mating; 116 birth") == ["116 from 0"]
}

test "an open check on the day of a pregnant one hides no birth" {
  expect outcome("0 mating; 28 check_open; 28 check_pregnant; 140 weaning 9") == ["~115 from 0"]
}

test "a mating a whole cycle after a checked pregnancy shows a birth" {
  expect outcome("0 mating; 28 check_pregnant; 145 mating") == ["~115 from 0"]
  expect outcome("0 mating; 145 mating").is_empty()
  expect outcome("0 mating; 28 check_pregnant; 125 mating").is_empty()
}

test "the farm's pregnancy range decides the link" with scenarios {
  with_tool(() => {
    write_file("farm.csv", "stage,min,max\npregnancy,110,114\n")
    text = run_command("history barn.csv 412 687 --on 2026-10-01 --ranges farm.csv").stdout
    expect text.contains("13 piglets born alive, 114 days after the mating of 2026-03-24")
    expect text.contains("11 piglets born alive, linked to no mating")
    expect text.contains("born 115 days after the nearest mating, outside 110 to 114 days")
  })
}

test "a birth that misses the range by a week or less is flagged, and gets no made-up mating"
    with scenarios {
  with_tool(() => {
    write_file(
      "x",
      """
        date,sow,event,piglets
        2026-01-01,11,entry,
        2026-01-31,11,mating,
        2026-05-13,11,birth,10
        2026-01-01,22,entry,
        2026-01-31,22,mating,
        2026-05-14,22,birth,10
        2026-01-01,33,entry,
        2026-01-31,33,mating,
        2026-06-07,33,birth,10
        2026-01-01,44,entry,
        2026-01-31,44,mating,
        2026-06-08,44,birth,10
        """,
    )
    expect run_command("problems x --on 2026-06-10") == printed_lines("""
      Problems in the records, as of 2026-06-10, by the default ranges

      Sow         Date  Problem
      11   ~2026-01-18  unrecorded mating, between 2026-01-13 and 2026-01-23 (line 4)
      11    2026-01-31  'mated' was set aside: she was already carrying the litter that was born next (line 3)
      11    2026-05-13  born 102 days after the nearest mating, outside 110 to 120 days (lines 3, 4)
      22    2026-05-14  born 103 days after the nearest mating, outside 110 to 120 days (lines 6, 7)
      33    2026-06-07  born 127 days after the nearest mating, outside 110 to 120 days (lines 9, 10)
      44   ~2026-02-13  unrecorded mating, between 2026-02-08 and 2026-02-18 (line 13)
      44    2026-06-08  born 128 days after the nearest mating, outside 110 to 120 days (lines 12, 13)
      """)
    expect run_command("history x 33 --on 2026-06-10").stdout.contains(
      "  2026-01-31  mated (line 9)\n     2026-06-07  10 piglets born alive, linked to no mating"
    )
  })
}

test "a sow whose birth is just outside the range is pregnant from her heat" with scenarios {
  with_tool(() => {
    write_file(
      "x",
      """
        date,sow,event,piglets
        2026-01-01,11,entry,
        2026-01-11,11,mating,
        2026-02-08,11,check-pregnant,
        2026-05-12,11,birth,10
        2026-01-01,22,entry,
        2026-01-11,22,mating,
        2026-01-12,22,mating,
        2026-02-08,22,check-pregnant,
        2026-04-30,22,birth,10
        """,
    )
    expect run_command("idle x --on 2026-05-20") == printed_lines("""
      Idle days, as of 2026-05-20, by the default ranges

      Cause                     Days   Share  Sows
      entry to first mating       20    7.2%     2

      idle in all                 20    7.2%
      pregnant, or presumed so   230   82.7%
      nursing                     28   10.1%
      in the herd                278  100.0%
      """)
  })
}
