// What the two spreadsheets that an auditor loads have in common: rows, and ways to be wrong.
import csv
import unicode

// Auditors know the site's sheet as the element order.
pub table Sheet | columns: Str {
  site          | "page;id;role;name;level;inside;target;opens;focusable"
  log           | "time;key;page;element;speech;duration;stopped;ignore"
}

pub type Fault =
  | no_rows
  | not_csv
  | missing_column(Text)
  | repeated_column(Text)
  | empty_cell(column: Text)
  | duplicate_id(Text)
  | unknown_role(Text)
  | unknown_element(Text)
  | not_on_page(id: Text, page: Text)
  | unnamed_first_page
  | split_page(Text)
  | unknown_page(Text)
  | only_dialogs(page: Text)
  | dialog_opens
  | no_arrival(page: Text)
  | not_a_container(Text)
  | bad_level
  | not_yes_or_no(Text)
  | not_seconds(Text)
  | time_goes_back
  | stops_before_start
  | ignored_row_moves
  | ignored_before_start
  | all_ignored

pub data Problem { sheet: Sheet, line: Size, fault: Fault }

pub type Row { sheet: Sheet, line: Size, cells: Map<Text, Text> }

// A column that isn't there reads as empty.
pub fn Row.cell(self, column: Str) -> Text { @cells.get(column) else "" }

pub fn Row.required(self, column: Str) -> Text {
  text = @cell(column)
  if text.is_empty() { fail @problem(:empty_cell(column)) }
  text
}

pub fn Row.problem(self, take fault: Fault) -> Problem {
  Problem { sheet: @sheet, line: @line, fault }
}

pub fn read_rows(sheet: Sheet, text: Str, required: [Str]) -> List<Row> {
  (strict, separator) = as_strict_csv(text)
  var reader = csv.reader(strict, separator)
  if not advance(sheet, edit reader) { fail Problem { sheet, line: 1, fault: :no_rows } }
  columns = reader.row.map(column_name)
  var named = Set<Text>()
  for at, name in columns {
    if named.has(name) {
      fail Problem {
        sheet,
        line: reader.line,
        fault: :repeated_column(unicode.trim(reader.row[at])),
      }
    }

    if not name.is_empty() { named.add(name) }
  }

  for name in required {
    if not named.has(name) {
      fail Problem { sheet, line: reader.line, fault: :missing_column(name) }
    }
  }

  var rows = List<Row>()
  while advance(sheet, edit reader) {
    var row = Row { sheet, line: reader.line, cells: Map() }
    for at, cell in reader.row {
      trimmed = unicode.trim(cell)
      if trimmed.is_empty() { continue }

      // A cell with no column is usually the rest of some speech that was split at a comma.
      column = columns.get(at) else fail row.problem(:not_csv)
      if not column.is_empty() { row.cells[column] = trimmed }
    }

    if row.cells.size > 0 { rows.push(row) }
  }

  if rows.is_empty() { fail Problem { sheet, line: 1, fault: :no_rows } }
  rows
}

// A spreadsheet puts tabs between the cells that it copies, and may leave their quotation marks as
// they are. So if a mark is never closed, or would hold a tab inside a cell, they're all just text.
fn as_strict_csv(text: Str) -> (Text, csv.Separator) {
  // Such marks would also mislead a guess from any row but the first.
  (header, _) = unicode.trim(text).cut('\n')
  if csv.guess_separator(header) != '\t' { return (text, csv.guess_separator(text)) }
  quoted = csv.repair(text, '\t', csv.Leniency { quotes: :allow_stray })
  fits = (csv.rows(quoted, '\t').all(row => not row.any(cell => cell.has('\t')))) catch _ { false }
  (if fits { quoted } else { csv.repair(text, '\t', csv.Leniency { quotes: :off }) }, '\t')
}

fn advance(sheet: Sheet, edit reader: csv.Reader) -> Bool {
  reader.next() catch e { fail Problem { sheet, line: e.line, fault: :not_csv } }
}

fn column_name(cell: Text) -> Text { unicode.trim(cell).lower_ascii() }

// It's empty if the text isn't CSV.
fn first_row(text: Str) -> List<Text> {
  (strict, separator) = as_strict_csv(text)
  var reader = csv.reader(strict, separator)
  _ = reader.next() catch _ { return [] }
  reader.row.map(cell => Text(unicode.trim(cell)))
}

// The names that this sheet doesn't know, as they were written. They may be notes, or misspellings.
pub fn Sheet.unused_columns(self, text: Str) -> List<Text> {
  known = @columns.split(';').list()
  first_row(text).filter(cell => not cell.is_empty() and not known.has(column_name(cell)))
}

// Tells from a file's first row which of the two sheets it is.
pub fn Sheet.recognize(text: Str) -> Sheet? {
  columns = first_row(text).map(column_name)
  if columns.has("time") { :log } else if columns.has("role") { :site } else { none }
}

expect Sheet.recognize("ID;Role\na;link") == :site
expect Sheet.recognize("time,key\n") == :log
expect Sheet.recognize("\r\nid\trole\tnotes, if any\r\n") == :site
expect Sheet.recognize("id,\trole\na,\tlink") == :site
expect Sheet.recognize("") is none
