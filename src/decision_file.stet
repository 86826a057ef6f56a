// The file in which the manager accepts or rejects tags, and voids records.
import ./records { Record }
import ./sheet { BadLine, BadRow, Row }

// A column of the records that holds a tag.
pub type Column = sow | to

pub type Verdict = accept(Column, tag: Text) | reject(Column, tag: Text) | void

// `record` is the one that it names, with this file's line in place of its own.
// `cells` are its row as it was typed, in the order of `columns`.
pub data Decision { record: Record, verdict: Verdict, cells: List<Text> }

const columns: List<Text> = [
  "date", "sow", "event", "piglets", "to", "boar", "column", "tag", "decision", "note",
]

// A record can be accepted or voided once, but any number of tags can be rejected for it.
pub fn Decision.takes_record(self) -> Bool { @verdict is not :reject(_, _) }

fn read_column(row: Row, record: Record) -> Column {
  if row.cell("column").is_empty() { return :sow }
  word = row.keyword("column")
  column = Column.from_name(word)
    else fail BadRow { reason: "unknown column '{word}' (the columns are sow, to)" }
  if column is :to and not record.event.is_transfer() {
    fail BadRow { reason: "only a transfer has the column 'to'" }
  }

  column
}

fn read_new_tag(row: Row, record: Record) -> Text {
  tag = records.read_tag(row, "tag")
  if record.tags().has(tag) {
    fail BadRow { reason: "the record already has the tag {tag}" }
  }

  tag
}

fn read_decision(row: Row) -> Decision {
  record = records.read_record(row)
  column = read_column(row, record)
  word = row.keyword("decision")
  verdict: Verdict = match word {
    "accept" => :accept(column, read_new_tag(row, record))
    "reject" => :reject(column, read_new_tag(row, record))
    "void" => :void
    else => fail BadRow {
      reason: "unknown decision '{word}' (the decisions are accept, reject, void)",
    }
  }

  Decision { record, verdict, cells: columns.map(name => "{row.cell(name)}") }
}

// The bad lines are returned, so that they can be listed with those that only the records reveal.
pub fn parse(text: Str) -> (List<Decision>, List<BadLine>) {
  var decided = List<Decision>()
  sheet.each_row(
    text,
    ["date", "sow", "event", "decision"],
    ["piglets", "to", "boar", "column", "tag", "note"],
    records.looks_like_record,
    row => {
      if not row.cell("decision").is_empty() { decided.push(read_decision(row)) }
    },
  ) catch e {
    return (decided, e.lines)
  }

  (decided, [])
}

// Returns a row that proposes a tag in place of a record's sow, with the decision left blank.
pub fn proposal(record: Record, tag: Str, note: Str) -> List<Text> {
  is_to = record.event.kind is :moved_in
  Record { sow, event } = if is_to { record.other_half() } else { record }
  [
    records.date_text(event.day),
    sow,
    event.kind.word,
    if event.kind.counts_piglets { "{event.piglets}" } else { "" },
    if event.is_transfer() { event.other } else { "" },
    if event.kind is :mating { event.other } else { "" },
    if is_to { "to" } else { "sow" },
    tag,
    "",
    note,
  ]
}

// Writes a file that `parse` reads.
pub fn to_csv(rows: [List<Text>]) -> Text { sheet.to_csv(columns, rows, records.looks_like_record) }
