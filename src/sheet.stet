// Reads the CSV files that a farm keeps, as a spreadsheet saves them or a person types them.
import csv
import unicode

pub data BadLine { line: Int, reason: Text }

// Lists every line that can't be read, so that they can all be mended in one go.
pub data Unreadable { lines: List<BadLine> }

// The failure of one row.
pub data BadRow { reason: Text }

pub type Row { pub readonly line: Int, names: [Text], cells: [Text] }

// A column that the file doesn't have, or that the row leaves off, is blank.
pub fn Row.cell(self, column: Str) -> Str {
  at = @names.find_where(name => name == column) else return ""
  unicode.trim(@cells.get(at) else return "")
}

pub fn Row.required(self, column: Str) -> Str {
  text = @cell(column)
  if text.is_empty() { fail BadRow { reason: "the column '{column}' is blank" } }
  text
}

pub fn Row.number(self, column: Str) -> u16 {
  text = @required(column)
  if text.parse_digits(10) is some(digits) and u16.of(digits) is some(number) { return number }
  fail BadRow { reason: "{column} has to be a whole number from 0 to 65535, not '{text}'" }
}

// Reads a word such as "Part weaning" as "part-weaning".
pub fn Row.keyword(self, column: Str) -> Text {
  @required(column).lower_ascii().replace(" ", "-").replace("_", "-")
}

fn header_fault(names: [Text], required: [Str], optional: [Str]) -> Text? {
  for column in required {
    if not names.any(name => name == column) { return "the header has no column '{column}'" }
  }

  for name in names {
    is_used = required.has(name) or optional.has(name)
    if is_used and names.count(other => other == name) > 1 {
      return "the header has the column '{name}' twice"
    }
  }

  none
}

const separators = ascii_set(",;\t|")

pub const runs_on = "a quoted cell runs on over another row, so look for a stray quote mark"

// Two stray quote marks, such as dittos in the notes, make one cell of all that's between them. So
// if a cell has several lines, this counts the row's lines that read as rows by themselves.
pub fn Row.rows_within(self, is_row: fn(Row) -> Bool) -> Int {
  if not @cells.any(cell => cell.has('\n')) { return 0 }
  joined = @cells.join(",")
  joined.lines().count(text => {
    cells = text.split_in(separators).map(cell => "{cell}")
    is_row(Row { line: @line, names: @names, cells })
  })
}

// Passes on each row below the header that isn't blank. Columns may come in any order, and those
// that aren't named here are ignored. `is_row` tells a row from a line of someone's note.
pub fn each_row(
  text: Str,
  required: [Str],
  optional: [Str],
  is_row: fn(Row) -> Bool,
  handle: fn(Row) fails BadRow,
  separator: csv.Separator? = none,
) {
  var reader = csv.reader(text, separator else csv.guess_separator(text)), bad = List<BadLine>()
  var names = List<Text>()
  loop {
    has_row = reader.next() catch e {
      bad.push(BadLine { line: e.line, reason: "{e.kind.message()}" })
      break
    }

    if not has_row { break }
    if reader.row.all(cell => cell.is_blank()) { continue }
    line = reader.line
    if names.is_empty() {
      names = reader.row.map(name => unicode.trim(name).lower_ascii())
      reason = header_fault(names, required, optional) else continue
      fail Unreadable { lines: [BadLine { line, reason }] }
    }

    if reader.row.size > names.size and reader.row[names.size..].any(cell => not cell.is_blank()) {
      bad.push(BadLine { line, reason: "the row has more cells than the header" })
      continue
    }

    row = Row { line, names, cells: reader.row }
    if row.rows_within(is_row) > 1 {
      bad.push(BadLine { line, reason: runs_on })
      continue
    }

    handle(row) catch e { bad.push(BadLine { line, reason: e.reason }) }
  }

  if names.is_empty() and bad.is_empty() {
    bad.push(BadLine { line: 1, reason: "the file has no header" })
  }

  if not bad.is_empty() { fail Unreadable { lines: bad } }
}

// Writes rows that `each_row` reads back. It would refuse a note whose lines read as rows under
// this header, so those lines are joined.
pub fn to_csv(names: [Text], rows: [List<Text>], is_row: fn(Row) -> Bool) -> Text {
  var writer = csv.Writer.for_programs(',', line_ending: :lf)
  writer.write_row(names)
  for at, cells in rows {
    row = Row { line: at + 2, names, cells }
    if row.rows_within(is_row) > 1 {
      writer.write_row(cells.map(cell => cell.lines().join(" ")))
    } else {
      writer.write_row(cells)
    }
  }

  writer.take_text()
}
