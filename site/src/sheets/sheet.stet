// What the two spreadsheets that an auditor loads have in common: rows, and ways to be wrong.
import csv
import unicode

pub type Sheet = page | log

pub type Fault =
  | no_rows
  | not_csv
  | missing_column(Text)
  | empty_cell(column: Text)
  | duplicate_id(Text)
  | unknown_role(Text)
  | unknown_element(Text)
  | not_a_container(Text)
  | bad_level
  | not_yes_or_no(Text)
  | not_seconds(Text)
  | time_goes_back
  | stops_before_start

pub data Problem { sheet: Sheet, line: Size, fault: Fault }

pub type Row { sheet: Sheet, line: Size, cells: Map<Text, Text> }

// A column that isn't there reads as empty.
pub fn Row.cell(self, column: Str) -> Text { @cells.get(column) else "" }

pub fn Row.required(self, column: Str) -> Text {
  text = @cell(column)
  if text.is_empty() { fail @problem(:empty_cell(column)) }
  text
}

pub fn Row.problem(self, take fault: Fault) -> Problem {
  Problem { sheet: @sheet, line: @line, fault }
}

pub fn read_rows(sheet: Sheet, text: Str, required: [Str]) -> List<Row> {
  (strict, separator) = as_strict_csv(text)
  var reader = csv.reader(strict, separator)
  if not advance(sheet, edit reader) { fail Problem { sheet, line: 1, fault: :no_rows } }
  columns = reader.row.map(column_name)
  for name in required {
    if not columns.has(name) {
      fail Problem { sheet, line: reader.line, fault: :missing_column(name) }
    }
  }

  var rows = List<Row>()
  while advance(sheet, edit reader) {
    var row = Row { sheet, line: reader.line, cells: Map() }
    for at, cell in reader.row {
      trimmed = unicode.trim(cell)
      if trimmed.is_empty() { continue }

      // A cell with no column is usually the rest of some speech that was split at a comma.
      column = columns.get(at) else fail row.problem(:not_csv)
      row.cells[column] = trimmed
    }

    if row.cells.size > 0 { rows.push(row) }
  }

  if rows.is_empty() { fail Problem { sheet, line: 1, fault: :no_rows } }
  rows
}

// A spreadsheet puts tabs between the cells that it copies, and may leave their quotation marks as
// they are. So if a mark is never closed, or would hold a tab inside a cell, they're all just text.
fn as_strict_csv(text: Str) -> (Text, csv.Separator) {
  // Such marks would also mislead a guess from any row but the first.
  (header, _) = unicode.trim(text).cut('\n')
  if csv.guess_separator(header) != '\t' { return (text, csv.guess_separator(text)) }
  quoted = csv.repair(text, '\t', csv.Leniency { quotes: :allow_stray })
  fits = (csv.rows(quoted, '\t').all(row => not row.any(cell => cell.has('\t')))) catch _ { false }
  (if fits { quoted } else { csv.repair(text, '\t', csv.Leniency { quotes: :off }) }, '\t')
}

fn advance(sheet: Sheet, edit reader: csv.Reader) -> Bool {
  reader.next() catch e { fail Problem { sheet, line: e.line, fault: :not_csv } }
}

fn column_name(cell: Text) -> Text { unicode.trim(cell).lower_ascii() }

// Tells from a file's first row which of the two sheets it is.
pub fn Sheet.recognize(text: Str) -> Sheet? {
  (strict, separator) = as_strict_csv(text)
  var reader = csv.reader(strict, separator)
  _ = reader.next() catch _ { return none }
  columns = reader.row.map(column_name)
  if columns.has("time") { :log } else if columns.has("role") { :page } else { none }
}

expect Sheet.recognize("ID;Role\na;link") == :page
expect Sheet.recognize("time,key\n") == :log
expect Sheet.recognize("\r\nid\trole\tnotes, if any\r\n") == :page
expect Sheet.recognize("id,\trole\na,\tlink") == :page
expect Sheet.recognize("") is none
