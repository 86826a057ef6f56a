import ./helpers
import ./sheet { Unreadable }

const sample = """
  Date,Sow,Event,Piglets,To,Boar,Note
  1970-01-02, a7 ,Mating,,,Duke
  1970-04-27,A7,birth,12,,,"two stillborn, one mummy"

  1970-04-28,A7,transfer,2,b9
  """

test "a transfer is an event for both sows, and tags ignore case" {
  expect parse(sample) == [
    Record { sow: "A7", event: Event { line: 2, day: 1, kind: :mating, other: "Duke" } },
    Record { sow: "A7", event: Event { line: 3, day: 116, kind: :birth, piglets: 12 } },
    Record {
      sow: "B9",
      event: Event { line: 5, day: 117, kind: :moved_in, piglets: 2, other: "A7" },
    },
    Record {
      sow: "A7",
      event: Event { line: 5, day: 117, kind: :moved_out, piglets: 2, other: "B9" },
    },
  ]
}

fn fault(row: Str) -> Text {
  _ = parse("date,sow,event,piglets,to\n{row}\n") catch e { return e.lines[0].reason }
  ""
}

test "a row that can't be read says why" {
  expect fault("2026-02-30,1,mating") == "'2026-02-30' isn't a date, written as YYYY-MM-DD"
  expect fault("2026-02-01,,mating") == "the column 'sow' is blank"
  expect fault("2026-02-01,1\u{1b}2,mating") == "the column 'sow' has a control character"
  expect fault("2026-02-01,1,nap").starts_with("unknown event 'nap' (the events are entry, birth,")
  expect fault("2026-02-01,1,birth") == "the column 'piglets' is blank"
  expect fault("2026-02-01,1,weaning,65536").starts_with("piglets has to be a whole number")
  expect fault("2026-02-01,1,transfer,2") == "the column 'to' is blank"
  expect fault("2026-02-01,a,transfer,2,A") == "a transfer needs two different sows"
}

test "a damaged file is read or refused, and never crashes" (position: u16, new_byte: u8?) {
  var input = copy sample.bytes
  at = Int(position) % input.size
  if new_byte is some(byte) { input[at] = byte } else { input.truncate(at) }
  _ = parse(input.utf8_lossy()) catch Unreadable(e) {
    expect not e.lines.is_empty()
    return
  }
}

test "the events of one day are put in the order of a cycle" {
  expect helpers.events("5 mating; 5 moved_in 9; 5 weaning 10; 4 removal").map(event => event.kind)
    == [:removal, :weaning, :moved_in, :mating]
}

expect date_text(0) == "1970-01-01" and date_text(-800_000) == "(off the calendar)"
