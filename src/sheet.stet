// Reads the CSV files that a farm keeps, as a spreadsheet saves them or a person types them.
import csv
import unicode

pub data BadLine { line: Int, reason: Text }

// Lists every line that can't be read, so that they can all be mended in one go.
pub data Unreadable { lines: List<BadLine> }

// The failure of one row.
pub data BadRow { reason: Text }

pub type Row { pub readonly line: Int, names: [Text], cells: [Text] }

// A column that the file doesn't have, or that the row leaves off, is blank.
pub fn Row.cell(self, column: Str) -> Str {
  at = @names.find_where(name => name == column) else return ""
  unicode.trim(@cells.get(at) else return "")
}

// Whether the row has a cell in this column, even a blank one.
pub fn Row.reaches(self, column: Str) -> Bool {
  @names.first_items(@cells.size).any(name => name == column)
}

pub fn Row.required(self, column: Str) -> Str {
  text = @cell(column)
  if text.is_empty() { fail BadRow { reason: "the column '{column}' is blank" } }
  text
}

pub fn Row.number(self, column: Str) -> u16 {
  text = @required(column)
  if text.parse_digits(10) is some(digits) and u16.of(digits) is some(number) { return number }
  fail BadRow { reason: "{column} has to be a whole number from 0 to 65535, not '{text}'" }
}

// Reads a word such as "Part weaning" as "part-weaning".
pub fn Row.keyword(self, column: Str) -> Text {
  @required(column).lower_ascii().replace(" ", "-").replace("_", "-")
}

fn header_fault(names: [Text], required: [Str], optional: [Str]) -> Text? {
  for column in required {
    if not names.any(name => name == column) { return "the header has no column '{column}'" }
  }

  for name in names {
    is_used = required.has(name) or optional.has(name)
    if is_used and names.count(other => other == name) > 1 {
      return "the header has the column '{name}' twice"
    }
  }

  none
}

fn column_names(header: [Text]) -> List<Text> {
  header.map(name => unicode.trim(name).lower_ascii())
}

fn has_header(text: Str, separator: csv.Separator, required: [Str]) -> Bool {
  var reader = csv.reader(text, separator)
  while (reader.next() catch _ { false }) {
    if reader.row.all(cell => cell.is_blank()) { continue }
    return header_fault(column_names(reader.row), required, []) is none
  }

  false
}

const separators: [csv.Separator; 4] = [',', ';', '\t', '|']

// The header decides, since notes can mislead a guess. That's only used to say what a header lacks.
fn find_separator(text: Str, required: [Str]) -> csv.Separator {
  separators.first_where(separator => has_header(text, separator, required))
    else csv.guess_separator(text)
}

const padding = ascii_set(" \r")

pub const runs_on = "a quoted cell runs on over another row, so look for a stray quote mark"

// A ditto mark has a cell to itself, so the text between two of them has a separator at one end,
// and a separator or a line break at the other. One of the two rows may have the wrong separator.
fn is_between_dittos(cell: Str, separator: csv.Separator) -> Bool {
  [first, .., last] = cell.trim_chars(padding).bytes else return false
  cell.has('\n') and [(first, last), (last, first)].any(((one, other)) => {
    separators.any(each => each == one) and (other == separator or other == '\n')
  })
}

// Returns the cells that each of the row's lines would have, if no quote mark joined it to the
// next.
fn Row.cells_by_line(self, separator: csv.Separator) -> List<List<Text>> {
  var lines = List<List<Text>>(), line = List<Text>()
  for cell in @cells {
    if not cell.has('\n') {
      line.push(cell)
      continue
    }

    for at, text in cell.split('\n').list() {
      if at > 0 { lines.push(replace(edit line, [])) }
      line += text.split(separator).map(part => "{part}")
    }
  }

  lines + [line]
}

// Two stray quote marks, such as dittos in the notes, make one cell of all that's between them.
// Then more of a row's lines look like rows than the one that it is.
fn Row.hides_a_row(self, separator: csv.Separator, is_row: fn(Row) -> Bool) -> Bool {
  if not @cells.any(cell => cell.has('\n')) { return false }
  rows = @cells_by_line(separator).count(cells => is_row(Row { line: @line, names: @names, cells }))
  own = if is_row(self) { 1 } else { 0 }
  rows > own or @cells.any(cell => is_between_dittos(cell, separator))
}

// Passes on each row below the header that isn't blank. Columns may come in any order, and those
// that aren't named here are ignored. `is_row` tells a row, even one with a slip, from a line of
// someone's note.
pub fn each_row(
  text: Str,
  required: [Str],
  optional: [Str],
  is_row: fn(Row) -> Bool,
  handle: fn(Row) fails BadRow,
) {
  separator = find_separator(text, required)
  var reader = csv.reader(text, separator), bad = List<BadLine>()
  var names = List<Text>()
  loop {
    has_row = reader.next() catch e {
      bad.push(BadLine { line: e.line, reason: "{e.kind.message()}" })
      break
    }

    if not has_row { break }
    if reader.row.all(cell => cell.is_blank()) { continue }
    line = reader.line
    is_header = names.is_empty()
    if is_header {
      names = column_names(reader.row)
      if header_fault(names, required, optional) is some(reason) {
        fail Unreadable { lines: [BadLine { line, reason }] }
      }
    }

    if reader.row.size > names.size and reader.row[names.size..].any(cell => not cell.is_blank()) {
      bad.push(BadLine { line, reason: "the row has more cells than the header" })
      continue
    }

    row = Row { line, names, cells: reader.row }
    if row.hides_a_row(separator, is_row) {
      bad.push(BadLine { line, reason: runs_on })
    } else if not is_header {
      handle(row) catch e { bad.push(BadLine { line, reason: e.reason }) }
    }
  }

  if names.is_empty() and bad.is_empty() {
    bad.push(BadLine { line: 1, reason: "the file has no header" })
  }

  if not bad.is_empty() { fail Unreadable { lines: bad } }
}

// Writes rows that `each_row` reads back. It would refuse a note whose lines read as rows under
// this header, so those lines are joined.
pub fn to_csv(names: [Text], rows: [List<Text>], is_row: fn(Row) -> Bool) -> Text {
  var writer = csv.Writer.for_programs(',', line_ending: :lf)
  writer.write_row(names)
  for at, cells in rows {
    row = Row { line: at + 2, names, cells }
    if row.hides_a_row(',', is_row) {
      writer.write_row(cells.map(cell => cell.lines().join(" ")))
    } else {
      writer.write_row(cells)
    }
  }

  writer.take_text()
}
