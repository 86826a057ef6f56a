// Headers, separators, notes and quote marks, in each of the three kinds of file.
import server/scenarios { run_command, write_file }
import ./decision_file { decisions_header }
import ./main { printed_lines, refused, with_tool }
import ./ranges
import ./records { date_text }

test "the header is the first line that isn't blank, and its fault is named with any separator" {
  expect ranges.faults(";;\n \nstage;min;max\nheat;2;1\n") == ["4: min is above max"]
  expect ranges.faults(";;\nstage;min\nheat;2\n") == ["2: the header has no column 'max'"]
}

test "a row that ditto marks have made into a note isn't lost without a word" with scenarios {
  with_tool(() => {
    reason = "a quoted cell runs on over another row, so look for a stray quote mark"
    write_file("x", "date,sow,event,note\n2026-01-01,1,entry,\"\n2026-01-02,1,mating,\"\n")
    expect run_command("history x") == refused("sowcycles: x:2: {reason}\n")
    write_file("x", "stage,min,max,meaning\nheat,0,2,\"\npregnancy,112,118,\"\n")
    expect run_command("ranges --ranges x") == refused("sowcycles: x:2: {reason}\n")
    for slip in ["pregnacy,112,118", "pregnancy,112d,118"] {
      write_file("x", "stage,min,max,meaning\nheat,0,2,\"as usual\n{slip},Ann's\"\n")
      expect run_command("ranges --ranges x") == refused("sowcycles: x:2: {reason}\n")
    }
  })
}

test "ditto marks are noticed whatever else the two rows hold" with scenarios {
  with_tool(() => {
    weighed = "date;sow;weight;event;note\n2026-03-02;1;141,5;entry;bought"
    named = "date,who,sow,event,note\n2026-03-02,Ann,1,entry,bought"
    for rows in [
      "{weighed}\n2026-03-02;2;138,5;entry;\"\n2026-03-02;3;150,5;entry;\"\n",
      "{weighed}\n2026-03-02;2;138.5;entry;\"\n2026-3-2;3;150.5;entry;\"\n",
      "{weighed}\n2026-03-02;2;138.5;entry;\"\n2026-03-02,3,150.5,entry,\"\n",
      "{named}\n2026-03-02,\"Ann, Bob\",2,entry,\"\n2026-03-02,Ann,3,entry,\"\n",
    ] {
      write_file("x", rows)
      expect run_command("overdue x --on 2026-10-01") == refused("sowcycles: x:3: {runs_on}\n")
    }
  })
}

test "ditto marks can't swallow a decision, even from a row that's ignored" {
  first = each("2026-01-01,1,entry,,,,,,void,", "2026-01-01,1,entry,,,,,,,", ",,,,,,,,,")
  expect decision_file.fault("{first}\"\n2026-01-02,1,mating,,,,,,void,\"") == runs_on
  expect decision_file.fault("{first}\"a note\nof two lines\"") == ""
}

table Note | text: Str                        | is_well_formed: Bool {
  blank    | ""                               | true
  plain    | "lame"                           | true
  long     | "\"lame,\n2026-01-05, a, b, c\"" | true
  ditto    | "\""                             | false
  opening  | "\"lame"                         | false
  inches   | "5\""                            | false
}

test "whatever is typed in the notes, every row is read or the file is refused" (
  notes: List<Note>,
  is_note_first: Bool,
) {
  var text = if is_note_first { "note,date,sow,event\n" } else { "date,sow,event,note\n" }
  for day, note in notes {
    row = "{date_text(day)},1,mating"
    text.add(if is_note_first { "{note.text},{row}\n" } else { "{row},{note.text}\n" })
  }

  found = records.parse(text) catch Unreadable(_) {
    expect not notes.all(note => note.is_well_formed)
    return
  }

  expect found.size == notes.size
}

table Separator | text: Str {
  comma         | ","
  semicolon     | ";"
  tab           | "\t"
  bar           | "|"
}

// How a file is laid out. `note_at` is the place of the notes among its columns.
data Layout { separator: Separator, note_at: u8, has_crlf: Bool }

fn Layout.line(self, cells: [Str], note: Str) -> Text {
  var all = cells.map(cell => "{cell}")
  all.insert(@note_at % (cells.size + 1), "{note}")
  text = "{all.join(@separator.text)}\n"
  if @has_crlf { text.replace("\n", "\r\n") } else { text }
}

fn Layout.header(self, note: Str = "note") -> Text {
  @line(["date", "weight", "sow", "event"], note)
}

table Slip    | date: Str    | sow: Str | event: Str {
  no_slip     | "2026-03-02" | "A7"     | "entry"
  short_date  | "2026-3-2"   | "A7"     | "entry"
  no_date     | ""           | "Bella"  | "entry"
  no_sow      | "2026-03-02" | ""       | "entry"
  wrong_event | "2026-03-02" | "A7"     | "entery"
  no_event    | "2026-03-02" | "A7"     | ""
  all_wrong   | "March 2"    | "?"      | ""
}

type Weight = blank | point | decimal_comma | quoted

fn Layout.row(self, weight: Weight, slip: Slip, note: Str) -> Text {
  typed = match weight {
    :blank => ""
    :point => "141.5"
    :decimal_comma if @separator is not :comma => "141,5"
    else => "\"141{@separator.text} or so\""
  }

  @line([slip.date, typed, slip.sow, slip.event], note)
}

// The quote marks make one row of two lines, so any file that's read has lost one.
test "stray quote marks lose no row that has at most one slip, and dittos lose none at all" (
  layout: Layout,
  weights: [Weight; 2],
  slips: [Slip; 2],
  is_in_header: Bool,
) {
  opening = each("\"", "\"lame")
  closing = each("\"", "5\"")
  are_dittos = opening == "\"" and closing == "\""
  if slips.has(:all_wrong) and not are_dittos { return }

  first = if is_in_header {
    layout.header(opening)
  } else {
    layout.header() + layout.row(weights[0], slips[0], opening)
  }

  expect records.parse(first + layout.row(weights[1], slips[1], closing)) fails Unreadable { .. }
}

// What people write on one line of a note. `_` stands for the file's separator.
table Remark | text: Str {
  blank      | ""
  word       | "lame"
  heading    | "Vaccines:"
  list       | "parvo_ ery_ flu_ worming"
  item       | "parvo_"
  commas     | "parvo, 1 Dec"
  semicolons | "left; hind"
  bars       | "left | hind"
  event      | "weaning"
  dated      | "2026-03-05 mating planned"
  weighed    | "2026-03-05_ 141"
  treated    | "2026-03-05_ vet_ 2 ml_ penicillin"
  inches     | "5\"\" cut"
}

test "a real note of several lines is read, wherever it is" (
  layout: Layout,
  rows: List<(Weight, List<Remark>)>,
) {
  var text = layout.header()
  for (weight, remarks) in rows {
    note = remarks.map(remark => remark.text.replace("_", layout.separator.text)).join("\n")
    text.add(layout.row(weight, :no_slip, "\"Note\n{note}\""))
  }

  expect records.parse(text).size == rows.size
}

test "the commas in a long note aren't taken for the separator of a short file" {
  note = "Vaccines:\nparvo, 1 Dec\nery, 8 Dec\nflu, 15 Dec"
  expect records.parse("date;sow;event;note\n2026-01-01;1;entry;\"{note}\"\n").size == 1
}

test "the lines of a note count in the line numbers of the rows below it" with scenarios {
  with_tool(() => {
    write_file(
      "x",
      """
        Date;Sow;Event;Note
        2026-01-01;a7;Entry;"Vaccines:
        parvo, 1 Dec
        ery, 8 Dec
        flu, 15 Dec"
        2026-01-21;A7;mating;
        """,
    )
    expect run_command("history x a7 --on 2026-02-01") == printed_lines("""
      Cycle histories, as of 2026-02-01, by the default ranges

      Sow A7
           2026-01-01  entered the herd (line 2)
        Cycle 1
           2026-01-21  mated (line 6)
                       = not checked yet, 11 days after mating
        Idle for 20 days: 20 entry to first mating
      """)
  })
}

test "semicolons in a note aren't taken for the separator" {
  expect decision_file.fault("2026-01-01,1,entry,,,,,,void,\"{";;;;;;;;;;;;\n".repeat(3)}|\"") == ""
}

test "a note that would read as a row under the usual header is put on one line" {
  text = "sow,event,date,decision,note\n1,entry,2026-01-01,void,\"see\n2026-01-02,1,entry\""
  expect decision_file.rewritten(text)
    == "{decisions_header}\n2026-01-01,1,entry,,,,,,void,\"see 2026-01-02,1,entry\"\n"
}

table Scrap       | text: Str {
  word            | "lame"
  comma           | ","
  semicolons      | ";;;;;;;;;;;;"
  bar             | "|"
  tab             | "\t"
  quote           | "\""
  line_break      | "\n"
  carriage_return | "\r"
  row             | "2026-01-02,1,entry"
}

test "whatever the notes hold, the decisions that are written are read back" (
  notes: List<List<Scrap>>,
) {
  rows = notes.map(scraps => {
    note = scraps.map(scrap => scrap.text).join("")
    "2026-01-01,1,entry,,,,,,void".split(',').map(cell => "{cell}") + [note]
  })

  (decided, bad) = decision_file.parse(decision_file.to_csv(rows))
  expect bad.is_empty()
  expect decided.map(it => copy it.cells[..9]) == rows.map(row => copy row[..9])
}
