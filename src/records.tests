import ./helpers
import ./sheet { Unreadable }

const sample = """
  Date,Sow,Event,Piglets,To,Boar,Note
  1970-01-02, a7 ,Mating,,,Duke
  1970-04-27,A7,birth,12,,,"two stillborn, one mummy"

  1970-04-28,A7,transfer,2,b9
  """

test "a transfer is an event for both sows, and tags ignore case" {
  expect parse(sample) == [
    Record { sow: "A7", event: Event { line: 2, day: 1, kind: :mating, other: "Duke" } },
    Record { sow: "A7", event: Event { line: 3, day: 116, kind: :birth, piglets: 12 } },
    Record {
      sow: "B9",
      event: Event { line: 5, day: 117, kind: :moved_in, piglets: 2, other: "A7" },
    },
    Record {
      sow: "A7",
      event: Event { line: 5, day: 117, kind: :moved_out, piglets: 2, other: "B9" },
    },
  ]
}

fn fault(row: Str) -> Text {
  _ = parse("date,sow,event,piglets,to\n{row}\n") catch e { return e.lines[0].reason }
  ""
}

test "a row that can't be read says why" {
  expect fault("2026-02-30,1,mating") == "'2026-02-30' isn't a date, written as YYYY-MM-DD"
  expect fault("2026-02-01,,mating") == "the column 'sow' is blank"
  expect fault("2026-02-01,1\u{1b}2,mating") == "the column 'sow' has a control character"
  expect fault("2026-02-01,1,nap").starts_with("unknown event 'nap' (the events are entry, birth,")
  expect fault("2026-02-01,1,birth") == "the column 'piglets' is blank"
  expect fault("2026-02-01,1,weaning,65536").starts_with("piglets has to be a whole number")
  expect fault("2026-02-01,1,transfer,2") == "the column 'to' is blank"
  expect fault("2026-02-01,a,transfer,2,A") == "a transfer needs two different sows"
}

test "a damaged file is read or refused, and never crashes" (position: u16, new_byte: u8?) {
  var input = copy sample.bytes
  at = Int(position) % input.size
  if new_byte is some(byte) { input[at] = byte } else { input.truncate(at) }
  _ = parse(input.utf8_lossy()) catch Unreadable(e) {
    expect not e.lines.is_empty()
    return
  }
}

table Note | text: Str                        | is_well_formed: Bool {
  blank    | ""                               | true
  plain    | "lame"                           | true
  long     | "\"lame,\n2026-01-05, a, b, c\"" | true
  ditto    | "\""                             | false
  opening  | "\"lame"                         | false
  inches   | "5\""                            | false
}

test "whatever is typed in the notes, every row is read or the file is refused" (
  notes: List<Note>,
  is_note_first: Bool,
) {
  var text = if is_note_first { "note,date,sow,event\n" } else { "date,sow,event,note\n" }
  for day, note in notes {
    row = "{date_text(day)},1,mating"
    text.add(if is_note_first { "{note.text},{row}\n" } else { "{row},{note.text}\n" })
  }

  found = parse(text) catch Unreadable(_) {
    expect not notes.all(note => note.is_well_formed)
    return
  }

  expect found.size == notes.size
}

table Separator | text: Str {
  comma         | ","
  semicolon     | ";"
  tab           | "\t"
  bar           | "|"
}

// How a file is laid out. `note_at` is the place of the notes among its columns.
data Layout { separator: Separator, note_at: u8, has_crlf: Bool }

fn Layout.line(self, cells: [Str], note: Str) -> Text {
  var all = cells.map(cell => "{cell}")
  all.insert(@note_at % (cells.size + 1), "{note}")
  text = "{all.join(@separator.text)}\n"
  if @has_crlf { text.replace("\n", "\r\n") } else { text }
}

fn Layout.header(self, note: Str = "note") -> Text {
  @line(["date", "weight", "sow", "event"], note)
}

table Slip    | date: Str    | sow: Str | event: Str {
  no_slip     | "2026-03-02" | "A7"     | "entry"
  short_date  | "2026-3-2"   | "A7"     | "entry"
  no_date     | ""           | "Bella"  | "entry"
  no_sow      | "2026-03-02" | ""       | "entry"
  wrong_event | "2026-03-02" | "A7"     | "entery"
  no_event    | "2026-03-02" | "A7"     | ""
  all_wrong   | "March 2"    | "?"      | ""
}

type Weight = blank | point | decimal_comma | quoted

fn Layout.row(self, weight: Weight, slip: Slip, note: Str) -> Text {
  typed = match weight {
    :blank => ""
    :point => "141.5"
    :decimal_comma if @separator is not :comma => "141,5"
    else => "\"141{@separator.text} or so\""
  }

  @line([slip.date, typed, slip.sow, slip.event], note)
}

// The quote marks make one row of two lines, so any file that's read has lost one.
test "stray quote marks lose no row that has at most one slip, and dittos lose none at all" (
  layout: Layout,
  weights: [Weight; 2],
  slips: [Slip; 2],
  is_in_header: Bool,
) {
  opening = each("\"", "\"lame")
  closing = each("\"", "5\"")
  are_dittos = opening == "\"" and closing == "\""
  if slips.has(:all_wrong) and not are_dittos { return }

  first = if is_in_header {
    layout.header(opening)
  } else {
    layout.header() + layout.row(weights[0], slips[0], opening)
  }

  expect parse(first + layout.row(weights[1], slips[1], closing)) fails Unreadable { .. }
}

// What people write on one line of a note. `_` stands for the file's separator.
table Remark | text: Str {
  blank      | ""
  word       | "lame"
  heading    | "Vaccines:"
  list       | "parvo_ ery_ flu_ worming"
  item       | "parvo_"
  commas     | "parvo, 1 Dec"
  semicolons | "left; hind"
  bars       | "left | hind"
  event      | "weaning"
  dated      | "2026-03-05 mating planned"
  weighed    | "2026-03-05_ 141"
  treated    | "2026-03-05_ vet_ 2 ml_ penicillin"
  inches     | "5\"\" cut"
}

test "a real note of several lines is read, wherever it is" (
  layout: Layout,
  rows: List<(Weight, List<Remark>)>,
) {
  var text = layout.header()
  for (weight, remarks) in rows {
    note = remarks.map(remark => remark.text.replace("_", layout.separator.text)).join("\n")
    text.add(layout.row(weight, :no_slip, "\"Note\n{note}\""))
  }

  expect parse(text).size == rows.size
}

test "the commas in a long note aren't taken for the separator of a short file" {
  note = "Vaccines:\nparvo, 1 Dec\nery, 8 Dec\nflu, 15 Dec"
  expect parse("date;sow;event;note\n2026-01-01;1;entry;\"{note}\"\n").size == 1
}

test "the events of one day are put in the order of a cycle" {
  expect helpers.events("5 mating; 5 moved_in 9; 5 weaning 10; 4 removal").map(event => event.kind)
    == [:removal, :weaning, :moved_in, :mating]
}

expect date_text(0) == "1970-01-01" and date_text(-800_000) == "(off the calendar)"
