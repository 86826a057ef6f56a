import server/scenarios { read_file_bytes, run_command, write_file }
import ./helpers { events }
import ./main { example, expected_history, printed, with_tool }
import ./ranges { Ranges }
import ./records { Record }

// Each sow is a tag and a script. A record of long ago makes every missing event count.
fn suggested(today: Day, sows: [(Str, Str)]) -> List<Text> {
  var all: List<Record> = [
    Record { sow: "FIRST", event: Event { line: 0, day: -900, kind: :entry } },
  ]
  for (tag, script) in sows {
    for event in events(script) {
      all.push(Record { sow: tag, event: Event { ..event, line: all.size } })
    }
  }

  suggest(Herd(all, Ranges {}, today)).map(it => {
    "{it.event.day} {it.event.kind.name}: {it.written} to {it.suggested}, {it.strength.name}"
  })
}

const mated = "0 mating; 28 check_pregnant"
const with_misfiled_birth = "{mated}; 115 birth 9; 136 weaning 9; 135 birth 12"

test "a birth that doesn't fit is suggested for the similar tag that lacks one" {
  due = "20 mating; 48 check_pregnant"
  expect suggested(142, [("412", with_misfiled_birth), ("421", due)])
    == ["135 birth: 412 to 421, likely"]
  expect suggested(138, [("412", with_misfiled_birth), ("421", due)])
    == ["135 birth: 412 to 421, possible"]
}

test "nothing is suggested for a tag that isn't similar, or that the event doesn't fit" {
  expect suggested(142, [("412", with_misfiled_birth), ("530", "20 mating; 48 check_pregnant")])
    .is_empty()
  expect suggested(142, [("412", with_misfiled_birth), ("421", "60 mating; 88 check_pregnant")])
    .is_empty()
}

test "every sow that fits equally well is named, unless none of them has a gap" {
  due = "20 mating; 48 check_pregnant"
  herd: [(Str, Str)] = [("412", with_misfiled_birth), ("413", due), ("421", due)]
  expect suggested(142, herd) == ["135 birth: 412 to 413, likely", "135 birth: 412 to 421, likely"]
  expect suggested(138, herd).is_empty()
}

test "a record that fits where it is stays there" {
  expect suggested(142, [("412", "{mated}; 115 birth 9; 136 weaning 9"), ("421", mated)]).is_empty()
}

test "a mating under a pregnant sow's tag, or under one that nobody has" {
  unmated = ("18", "40 entry; 88 check_pregnant")
  expect suggested(90, [("13", "{mated}; 60 mating"), unmated]) == ["60 mating: 13 to 18, likely"]
  expect suggested(90, [("81", "60 mating"), unmated]) == ["60 mating: 81 to 18, likely"]
}

test "of two weanings on one day, the one that balances both litters is suggested" {
  expect suggested(140, [
    ("13", "{mated}; 115 birth 9; 136 weaning 9; 136 weaning 11"),
    ("18", "{mated}; 114 birth 11; 140 mating"),
  ]) == ["136 weaning: 13 to 18, likely"]
}

test "the receiving sow of a transfer may be the wrong one" {
  expect suggested(140, [
    ("13", "{mated}; 115 birth 9; 116 moved_in 2; 136 weaning 9"),
    ("18", "{mated}; 114 birth 8; 136 weaning 10"),
  ]) == ["116 moved_in: 13 to 18, likely"]
}

test "a misfiled record that's just like one of her own is judged the same, whichever came first" {
  misfiled = ("13", "0 mating; 28 check_pregnant; 60 mating; 115 birth 9; 136 weaning 9")
  twice_mated = ("18", "60 mating; 66 mating; 90 check_pregnant; 176 birth 9")
  expect suggested(177, [misfiled, twice_mated]) == ["60 mating: 13 to 18, possible"]
  expect suggested(177, [twice_mated, misfiled]) == ["60 mating: 13 to 18, possible"]
}

test "a mistyped tag is suggested in the farm's first months of records too" with scenarios {
  with_tool(() => {
    write_file(
      "x",
      """
        date,sow,event,piglets
        2026-01-01,412,mating
        2026-01-29,412,check-pregnant
        2026-04-26,421,birth,9
        """,
    )
    expect run_command("problems x --on 2026-05-10").stdout.contains("412        likely")
  })
}

test "a suggestion changes nothing until the manager edits the line" with scenarios {
  with_tool(() => {
    expect run_command("problems barn.csv --on 2026-10-01").stdout.contains("412      421")
    expect read_file_bytes("barn.csv") == copy example
    expect run_command("history barn.csv --on 2026-10-01") == printed(expected_history)

    write_file("barn.csv", example.utf8_lossy().replace("2026-08-08,412", "2026-08-08,421"))
    text = run_command("problems barn.csv --on 2026-10-01").stdout
    expect not (text.contains("412") or text.contains("421") or text.contains("Suggested"))
  })
}
