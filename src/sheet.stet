// Reads a CSV table as a spreadsheet saves it, with any separator and with blank rows.
import csv

pub data Mistake { message: Text }

// Why the caller refuses a row. The mistake then gives its line too.
pub data BadRow { reason: Text }

// Passes each row that isn't blank to `handle`, and returns the table's separator.
pub fn for_each_row<T: csv.Csv + Owned>(text: Str, handle: fn(T) fails BadRow) -> csv.Separator {
  if text.is_blank() {
    fail Mistake { message: "the file is empty, and needs at least its headings" }
  }

  rows = with_blank_rows_emptied(text)
  separator = separator_of(rows, csv.column_names<T>())
  read_rows<T>(rows, separator, handle) catch e {
    match e {
      Mistake(mistake) => fail mistake
      csv.ParseError(problem) => fail Mistake { message: "{problem}" }
      csv.RecordError(problem) => fail Mistake { message: "{problem}" }
    }
  }

  separator
}

fn read_rows<T: csv.Csv + Owned>(rows: Str, separator: csv.Separator, handle: fn(T) fails BadRow) {
  broken = first_broken_line(rows, separator)

  // The headings are first read as a row, since they can't have a line break either.
  var headings = csv.reader(rows, separator)
  _ = next_row(edit headings, broken)

  var reader = csv.named_reader(rows, separator)
  reader.rename_columns(column_name)
  for column in csv.column_names<T>() {
    if not reader.names.has(column) { fail Mistake { message: "there's no column {column}" } }
  }

  while next_row(edit reader, broken) {
    if reader.row.all(cell => cell.is_blank()) { continue }
    handle(reader.decode<T>(csv.RecordOptions { trim_cells: true })) catch BadRow { reason } {
      fail Mistake { message: "line {reader.line}: {reason}" }
    }
  }
}

// The `broken` line is refused only when it's reached, so that an earlier mistake is reported
// first.
fn next_row(edit reader: csv.Reader, broken: Int?) -> Bool {
  var malformed: csv.ParseError? = none
  has_row = reader.next() catch problem {
    if problem.kind == :unclosed_quote { fail problem }
    malformed = problem
    false
  }

  // A cell that takes in the next row often leaves its own malformed, but it's the cause.
  if broken is some(line) and line <= (malformed?.line else reader.line) {
    fail Mistake { message: "a cell runs over several lines, on line {line}" }
  }

  if malformed is some(problem) { fail problem }
  has_row
}

// The line on which the first row begins that has a line break in a cell. CSV allows those, so two
// stray quotes would make one cell of all the rows between them.
fn first_broken_line(rows: Str, separator: csv.Separator) -> Int? {
  rows.lines().find_where(line => has_broken_cell(line, separator)).map(index => index + 1)
}

// A quoted cell is still open at the end of this line, or has a lone carriage return.
fn has_broken_cell(line: Str, separator: csv.Separator) -> Bool {
  if line.count(`"`) % 2 == 0 and not line.has('\r') { return false }

  parsed = csv.rows(line, separator) catch problem { return problem.kind == :unclosed_quote }
  parsed.any(row => row.any(cell => cell.has('\r')))
}

fn column_name(heading: Str) -> Text { heading.trim().lower_ascii() }

// Takes any separator that a spreadsheet writes, since a Finnish one uses semicolons. An unused
// column can mislead the guess, so that gives way to one that finds more of the headings.
fn separator_of(text: Str, columns: [Text]) -> csv.Separator {
  separators: [csv.Separator; 5] = [csv.guess_separator(text), ',', ';', '\t', '|']
  separators.max_by(separator => columns_found(text, separator, columns))
    else panic("there are separators")
}

fn columns_found(text: Str, separator: csv.Separator, columns: [Text]) -> Int {
  var reader = csv.reader(text, separator)
  _ = reader.next() catch csv.ParseError(_) { return 0 }
  columns.count(column => reader.row.any(heading => column_name(heading) == column))
}

const spaces_and_separators = ascii_set(" \t\r,;|")

// The reader skips an empty line, but would take one that has spaces or separators for a row, or
// for the headings. Each line keeps its number.
fn with_blank_rows_emptied(text: Str) -> Text {
  var rows = ""
  for line in text.trim_prefix("\u{feff}").split('\n') {
    if not line.bytes.all(byte => spaces_and_separators.has(byte)) { rows.add(line) }
    rows.push('\n')
  }

  rows
}
