// Reads the CSV files that a farm keeps, as a spreadsheet saves them or a person types them.
import csv
import unicode

pub data BadLine { line: Int, reason: Text }

// Lists every line that can't be read, so that they can all be mended in one go.
pub data Unreadable { lines: List<BadLine> }

// The failure of one row.
pub data BadRow { reason: Text }

pub type Row { pub readonly line: Int, names: [Text], cells: [Text] }

// A column that the file doesn't have, or that the row leaves off, is blank.
pub fn Row.cell(self, column: Str) -> Str {
  at = @names.find_where(name => name == column) else return ""
  unicode.trim(@cells.get(at) else return "")
}

// Whether the row has a cell in this column, even a blank one.
pub fn Row.reaches(self, column: Str) -> Bool {
  @names.first_items(@cells.size).any(name => name == column)
}

pub fn Row.required(self, column: Str) -> Str {
  text = @cell(column)
  if text.is_empty() { fail BadRow { reason: "the column '{column}' is blank" } }
  text
}

pub fn Row.number(self, column: Str) -> u16 {
  text = @required(column)
  if text.parse_digits(10) is some(digits) and u16.of(digits) is some(number) { return number }
  fail BadRow { reason: "{column} has to be a whole number from 0 to 65535, not '{text}'" }
}

// Reads a word such as "Part weaning" as "part-weaning".
pub fn as_keyword(text: Str) -> Text { text.lower_ascii().replace(" ", "-").replace("_", "-") }

pub fn Row.keyword(self, column: Str) -> Text { as_keyword(@required(column)) }

fn header_fault(names: [Text], required: [Str], optional: [Str]) -> Text? {
  for column in required {
    if not names.any(name => name == column) { return "the header has no column '{column}'" }
  }

  for name in names {
    is_used = required.has(name) or optional.has(name)
    if is_used and names.count(other => other == name) > 1 {
      return "the header has the column '{name}' twice"
    }
  }

  none
}

// A file whose header has been read. It's at the header until `advance` moves it to a row.
type Sheet { reader: csv.Reader, separator: csv.Separator, names: List<Text> = [] }

fn Sheet.new(text: Str, separator: csv.Separator) -> Sheet {
  var sheet = Sheet { reader: csv.reader(text, separator), separator }
  if not sheet.advance() { fail BadLine { line: 1, reason: "the file has no header" } }
  sheet.names = sheet.reader.row.map(name => unicode.trim(name).lower_ascii())
  sheet
}

// Moves to the next row that isn't blank, or returns false at the end of the file.
fn Sheet.advance(edit self) -> Bool {
  loop {
    has_row = @reader.next() catch e { fail BadLine { line: e.line, reason: "{e.kind.message()}" } }
    if not has_row { return false }
    if @reader.row.any(cell => not cell.is_blank()) { return true }
  }
}

fn Sheet.row(self) -> Row {
  Row { line: @reader.line, names: @names, cells: @reader.row }
}

fn Sheet.bad_line(self, reason: Str) -> BadLine { BadLine { line: @reader.line, reason } }

const separators: [csv.Separator; 4] = [',', ';', '\t', '|']

// Reads the header with the first separator that splits it into the required columns. The rows have
// no say in that, since their notes may be full of other separators.
fn read_header(text: Str, required: [Str]) -> Sheet {
  for separator in separators {
    sheet = Sheet(text, separator) catch _ { continue }
    if header_fault(sheet.names, required, []) is none { return sheet }
  }

  // The file will be refused. A guess at its separator lets the message name the right column.
  Sheet(text, csv.guess_separator(text))
}

const padding = ascii_set(" \r")

const runs_on = "a quoted cell runs on over another row, so look for a stray quote mark"

// A ditto mark has a cell to itself, so the text between two of them has a separator at one end,
// and a separator or a line break at the other. One of the two rows may have the wrong separator.
fn is_between_dittos(cell: Str, separator: csv.Separator) -> Bool {
  [first, .., last] = cell.trim_chars(padding).bytes else return false
  cell.has('\n') and [(first, last), (last, first)].any(((one, other)) => {
    separators.any(each => each == one) and (other == separator or other == '\n')
  })
}

// Returns the cells that each of the row's lines would have, if no quote mark joined it to the
// next.
fn Row.cells_by_line(self, separator: csv.Separator) -> List<List<Text>> {
  var lines = List<List<Text>>(), line = List<Text>()
  for cell in @cells {
    if not cell.has('\n') {
      line.push(cell)
      continue
    }

    for at, text in cell.split('\n').list() {
      if at > 0 { lines.push(replace(edit line, [])) }
      line += text.split(separator).map(part => "{part}")
    }
  }

  lines + [line]
}

// Two stray quote marks, such as dittos in the notes, make one cell of all that's between them.
// Then more of a row's lines look like rows than the one that it is.
fn Row.hides_a_row(self, separator: csv.Separator, is_row: fn(Row) -> Bool) -> Bool {
  if not @cells.any(cell => cell.has('\n')) { return false }
  rows = @cells_by_line(separator).count(cells => is_row(Row { line: @line, names: @names, cells }))
  own = if is_row(self) { 1 } else { 0 }
  rows > own or @cells.any(cell => is_between_dittos(cell, separator))
}

// Returns why the cells at hand can't be taken as one row of the header's columns, if they can't.
fn Sheet.layout_fault(self, is_row: fn(Row) -> Bool) -> BadLine? {
  row = @row()
  if row.cells.size > @names.size and row.cells[@names.size..].any(cell => not cell.is_blank()) {
    return @bad_line("the row has more cells than the header")
  }

  if row.hides_a_row(@separator, is_row) { @bad_line(runs_on) } else { none }
}

// Passes on each row below the header that isn't blank. Columns may come in any order, and those
// that aren't named here are ignored. `is_row` tells a row, even one with a slip, from a line of
// someone's note.
pub fn each_row(
  text: Str,
  required: [Str],
  optional: [Str],
  is_row: fn(Row) -> Bool,
  handle: fn(Row) fails BadRow,
) {
  var sheet = read_header(text, required) catch e { fail Unreadable { lines: [e] } }
  if header_fault(sheet.names, required, optional) is some(reason) {
    fail Unreadable { lines: [sheet.bad_line(reason)] }
  }

  // A quote mark in the header can hide a row too.
  var bad = List<BadLine>()
  if sheet.layout_fault(is_row) is some(fault) { bad.push(fault) }
  loop {
    has_row = sheet.advance() catch e {
      bad.push(e)
      break
    }

    if not has_row { break }
    if sheet.layout_fault(is_row) is some(fault) {
      bad.push(fault)
    } else {
      handle(sheet.row()) catch e { bad.push(sheet.bad_line(e.reason)) }
    }
  }

  if not bad.is_empty() { fail Unreadable { lines: bad } }
}

// Writes rows that `each_row` reads back. It would refuse a note whose lines read as rows under
// this header, so those lines are joined.
pub fn to_csv(names: [Text], rows: [List<Text>], is_row: fn(Row) -> Bool) -> Text {
  var writer = csv.Writer.for_programs(',', line_ending: :lf)
  writer.write_row(names)
  for at, cells in rows {
    row = Row { line: at + 2, names, cells }
    if row.hides_a_row(',', is_row) {
      writer.write_row(cells.map(cell => cell.lines().join(" ")))
    } else {
      writer.write_row(cells)
    }
  }

  writer.take_text()
}
