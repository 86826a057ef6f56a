import ./records { Event }

pub const decisions_header = "date,sow,event,piglets,to,boar,column,tag,decision,note"

fn faults(text: Str) -> List<Text> { parse(text).1.map(bad => "{bad.line}: {bad.reason}") }

// Returns why a row of decisions is refused, or nothing if it's read.
pub fn fault(row: Str) -> Text {
  parse("{decisions_header}\n{row}\n").1.map(bad => bad.reason).join("; ")
}

test "a row is read like a record, in any order of columns and any case" {
  text = """
    Decision;Tag;Column;Date;Sow;Event;Piglets;To;Boar
    Accept; b9 ;;1970-01-02;a7;Mating;3;4;Duke
    REJECT;c1;To;1970-01-03;A7;transfer;2;b9;Duke
    void;A7;sow;1970-01-04;A7;entry
    """
  mating = Event { line: 2, day: 1, kind: :mating, other: "Duke" }
  transfer = Event { line: 3, day: 2, kind: :moved_out, piglets: 2, other: "B9" }
  (decided, bad) = parse(text)
  expect bad.is_empty()
  expect decided.map(it => (it.record, it.verdict)) == [
    (Record { sow: "A7", event: mating }, :accept(:sow, "B9")),
    (Record { sow: "A7", event: transfer }, :reject(:to, "C1")),
    (Record { sow: "A7", event: Event { line: 4, day: 3, kind: :entry } }, :void),
  ]
}

test "the file needs a date, a sow, an event and a decision, and no other column" {
  expect faults("date,sow,event,decision\n2026-01-01,1,entry,void\n").is_empty()
  expect faults("date,sow,event,tag\n") == ["1: the header has no column 'decision'"]
  expect faults("date,event,decision\n") == ["1: the header has no column 'sow'"]
  expect faults("") == ["1: the file has no header"]
}

test "a row with no decision is ignored, whatever else it says" {
  expect parse(
    "{decisions_header}\n2026-01-01,1,entry,,,,sow,2,,likely\nsoon,,nap,,,,boar,, ,ask\n"
  ) == ([], [])
}

test "a row that can't be used says why" {
  expect fault("2026-02-30,1,entry,,,,,,void") == "'2026-02-30' isn't a date, written as YYYY-MM-DD"
  expect fault("2026-02-01,1,birth,,,,,,void") == "the column 'piglets' is blank"
  expect fault("2026-02-01,1,entry,,,,,2,yes")
    == "unknown decision 'yes' (the decisions are accept, reject, void)"
  for decision in ["accept", "reject", "void"] {
    expect fault("2026-02-01,1,mating,,,Duke,boar,2,{decision}")
      == "unknown column 'boar' (the columns are sow, to)"
    expect fault("2026-02-01,1,birth,9,3,,to,2,{decision}") == "only a transfer has the column 'to'"
  }
}

test "an accept or a reject needs a tag that the record doesn't have" {
  decision = each("accept", "reject")
  expect fault("2026-02-01,1,entry,,,,,,{decision}") == "the column 'tag' is blank"
  expect fault("2026-02-01,1,entry,,,,,2\u{1b}3,{decision}")
    == "the column 'tag' has a control character"
  expect fault("2026-02-01,A,entry,,,,,a,{decision}") == "the record already has the tag A"
  tag = each("1", "2")
  expect fault("2026-02-01,1,transfer,3,2,,{each("sow", "to")},{tag},{decision}")
    == "the record already has the tag {tag}"

  // Neither a boar nor a cell that the event doesn't use is one of its tags.
  expect fault("2026-02-01,1,mating,,2,2,,2,{decision}") == ""
}

pub fn rewritten(text: Str) -> Text { to_csv(parse(text).0.map(decision => decision.cells)) }

test "decided rows are written back as they were typed, under the usual header" {
  text = "Note;Decision;who;Event;Sow;Date;piglets\n\"a, \"\"b\"\"\nc\";Void;me;Check open; a7 ;2026-01-01;3"
  expect rewritten(text)
    == "{decisions_header}\n2026-01-01,a7,Check open,3,,,,,Void,\"a, \"\"b\"\"\nc\"\n"
}
