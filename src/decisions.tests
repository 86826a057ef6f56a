const one_sow = """
  date,sow,event,piglets,to,boar,note
  2026-01-01,A7,mating,,,Duke
  2026-04-26,A7,piglet-death,1,,,in the morning
  2026-04-26,A7,transfer,2,B9
  2026-04-26,a7,piglet-death,01,B9,Duke,at night
  """

fn decide(rows: [Str]) -> Decisions {
  header = "date,sow,event,piglets,to,boar,decision,tag,column"
  parse("{header}\n{rows.join("\n")}\n", records.parse(one_sow))
}

fn lines_named(rows: [Str]) -> List<Int?> { decide(rows).matches.map(it => it.line) }

const death = "2026-04-26,A7,piglet-death,1,,"

test "a decision names a record by all that its event uses, and by nothing else" {
  expect lines_named([
    "2026-01-01,a7,Mating,5,B9,Duke,void", "2026-04-26,A7,transfer,2,b9,Earl,void",
  ]) == [2, 4]
  for other in [
    "2026-01-02,A7,mating,,,Duke",
    "2026-01-01,A07,mating,,,Duke",
    "2026-01-01,A7,mating,,,duke",
    "2026-01-01,A7,mating,,,",
    "2026-04-26,A7,weaning,1,,",
    "2026-04-26,A7,piglet-death,2,,",
    "2026-04-26,A7,transfer,2,B8,",
    "2026-04-26,B9,transfer,2,A7,",
  ] {
    expect lines_named(["{other},void", "{other},void", "{other},reject,5"]) == [none, none, none]
  }
}

test "identical records are taken in turn, and a reject takes none" {
  reject = "{death},reject,5"
  expect lines_named([reject, "{death},accept,6", reject, "{death},void", reject])
    == [3, 3, 3, 5, 3]
}

test "a decision never names a record as another one corrected it" {
  expect lines_named(["{death},accept,6", "2026-04-26,6,piglet-death,1,,,void"]) == [3, none]
}

fn bad_lines(rows: [Str]) -> List<Int> {
  _ = decide(rows) catch e { return e.lines.map(bad => bad.line) }
  []
}

test "an accept or a void with no record left is listed among the other bad lines" {
  void = "{death},void"
  expect bad_lines(["{death},accept", void, void, "{death},accept,6", "{death},no", void])
    == [2, 5, 6, 7]
  transfer = "2026-04-26,A7,transfer,2,B9,"
  expect bad_lines(["{transfer},accept,5,sow", "{transfer},accept,6,to"]) == [3]
}
