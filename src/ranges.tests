import server/scenarios { run_command, write_file }
import ./main { printed_lines, with_tool }

test "a file changes the stages that it names, and no others" {
  expect parse("\u{feff}Max;Stage;Min\r\n118; Pregnancy ;112\r\n;;\r\n7;weaning to mating;4\r\n")
    == Ranges {
      pregnancy: Range { min: 112, max: 118 },
      weaning_to_mating: Range { min: 4, max: 7 },
    }
}

test "each stage's row sets that stage" {
  rows = "entry-to-mating,1,2\nheat,3,4\nreturn-to-heat,5,6\npregnancy-check,7,8\npregnancy,9,10"
  expect parse("stage,min,max\n{rows}\nnursing,11,12\nweaning-to-mating,13,14") == Ranges {
    entry_to_mating: Range { min: 1, max: 2 },
    heat: Range { min: 3, max: 4 },
    return_to_heat: Range { min: 5, max: 6 },
    pregnancy_check: Range { min: 7, max: 8 },
    pregnancy: Range { min: 9, max: 10 },
    nursing: Range { min: 11, max: 12 },
    weaning_to_mating: Range { min: 13, max: 14 },
  }
}

test "what is written reads back the same" (ranges: Ranges) {
  expect parse(ranges.to_csv()) == ranges
}

test "a pregnancy of no days is refused" (longest: u16) {
  expect faults("stage,min,max\npregnancy,0,{longest}") == ["2: a pregnancy takes at least a day"]
}

pub fn faults(text: Str) -> List<Text> {
  _ = parse(text) catch e { return e.lines.map(bad => "{bad.line}: {bad.reason}") }
  []
}

test "every bad row is reported" {
  expect faults("stage,min,max\nnursing,30,20\nnursing,1,2\nheat,-1,2\npregnancy,1\nheat,1,2,3")
    == [
      "2: min is above max",
      "3: nursing is given twice",
      "4: min has to be a whole number from 0 to 65535, not '-1'",
      "5: the column 'max' is blank",
      "6: the row has more cells than the header",
    ]
  expect faults("stage,min,max\nsleep,1,2")[0].starts_with("2: unknown stage 'sleep'")
}

test "a file that isn't a table of ranges is refused" {
  expect faults("") == ["1: the file has no header"]
  expect faults("stage,min\n") == ["1: the header has no column 'max'"]
  expect faults("stage,min,max,Min\n") == ["1: the header has the column 'min' twice"]
  expect faults("stage,min,max\n\"heat,1,2\n") == ["2: a quote isn't closed"]
}

test "ranges prints the farm's ranges over the defaults" with scenarios {
  with_tool(() => {
    expect run_command("ranges").stdout.contains("\npregnancy,110,120,")
    write_file("farm.csv", "stage,min,max\npregnancy,112,118\n")
    text = run_command("ranges --ranges farm.csv").stdout
    expect text.contains("\npregnancy,112,118,") and text.contains("\nnursing,18,35,")
  })
}

pub const own_ranges = """
  stage,min,max
  pregnancy,112,118
  nursing,21,28
  pregnancy-check,24,30
  return-to-heat,18,22
  """

test "ranges prints every stage, with its meaning" with scenarios {
  with_tool(() => {
    write_file("farm.csv", own_ranges)
    expect run_command("ranges --ranges farm.csv") == printed_lines("""
      stage,min,max,meaning
      entry-to-mating,0,60,from joining the herd to the first mating
      heat,0,3,matings up to max days after the first count as one
      return-to-heat,18,22,from a failed mating to the next heat
      pregnancy-check,24,30,from mating to the pregnancy check
      pregnancy,112,118,from mating to birth
      nursing,21,28,from birth to weaning
      weaning-to-mating,3,10,from weaning to the next mating
      """)
  })
}
