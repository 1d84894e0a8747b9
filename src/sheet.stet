// Reads the rows of any of the CSV files, and gives each mistake its file and line. It knows
// nothing of what the rows mean.
import csv
import ./quick_csv

pub type Sheet = stages | speakers | buildings | limits

pub fn Sheet.file_name(self) -> Text { "{@name}.csv" }

pub data Mistake { sheet: Sheet, line: Int, message: Text }

pub Mistake is Shown {
  fn text(self) -> Text { "{@sheet.file_name()}, line {@line}: {@message}" }
}

// Returns a file's text, or refuses the line that has the first byte that isn't UTF-8.
pub fn Sheet.decode(self, take bytes: List<u8>) -> Text {
  claim succeeds == is_utf8(old bytes)
  claim if succeeds { result.bytes == old bytes }

  if bytes.find_invalid_utf8() is some(at) {
    line = quick_csv.count_lines(bytes[..at])
    fail Mistake { sheet: self, line, message: "it isn't UTF-8 text; save the file as CSV UTF-8" }
  }

  bytes.into_text() else panic("every byte was checked")
}

// What's wrong with the current row. `each_row` adds the file and the line.
pub data BadRow { message: Text }

// Passes each row that isn't blank to `handle`, with its line number.
pub fn each_row<Row: csv.Csv + Owned>(sheet: Sheet, text: Str, handle: fn(Int, Row) fails BadRow) {
  lines = filled_lines(text)
  var line = lines.first() else Line { number: 1, text: "" }
  {
    // A `named_reader` would refuse some blank rows and other columns, which are to be ignored.
    header = Header(cells_in(line.text), csv.column_names<Row>())
    for at in 1..lines.size {
      line = lines[at]
      handle(line.number, header.decode<Row>(cells_in(line.text)))
    }
  } catch e {
    message = match e {
      csv.ParseError(bad) => "{bad.kind.message()}"
      csv.RecordError(bad) => describe_cell(bad)
      BadRow(bad) => bad.message
    }

    fail Mistake { sheet, line: line.number, message }
  }
}

data Line { number: Int, text: Str }

// How many lines aren't blank or the header.
pub spec fn rows_in(text: Str) -> Int {
  max(text.lines().count(line => not is_blank_row(line)) - 1, 0)
}

pub fn line_of_header(text: Str) -> Int { filled_lines(text)[0].number }

// `row` counts from 0, at the first row after the header.
pub fn line_of_row(text: Str, row: Size) -> Int { filled_lines(text)[1 + row].number }

// The header, and then the rows.
fn filled_lines(text: Str) -> List<Line> {
  claim result.size == text.lines().count(line => not is_blank_row(line))

  var filled = List<Line>()
  for index, line in text.lines() {
    if not is_blank_row(line) { filled.push(Line { number: index + 1, text: line }) }
  }

  filled
}

fn is_blank_row(line: Str) -> Bool {
  if line.bytes.any(byte => byte.is_digit()) { return false }  // This saves reading a row twice.
  cells_in(line).all(cell => cell.is_blank()) catch _ { false }
}

// The csv package is given one line at a time. Otherwise two stray quotes, such as ditto marks,
// would make one cell of all the rows between them. A CR by itself is a line break too.
fn cells_in(line: Str) -> List<Text> {
  (before_cr, after_cr) = line.cut('\r')
  var reader = csv.reader_with_blank_lines(before_cr, ',')
  _ = reader.next() catch csv.ParseError { kind: :unclosed_quote, .. } {
    fail BadRow { message: "a quote isn't closed on this line; each row must be on one line" }
  }

  if after_cr is not none { fail BadRow { message: "{csv.ErrorKind.bare_cr.message()}" } }
  reader.row
}

pub fn column_name(heading: Str) -> Text { heading.trim().lower_ascii() }

// How many cells a file's rows have, and where each of the columns that are needed is among them.
type Header { width: Size, places: List<Size> }

fn Header.new(headings: [Text], columns: [Text]) -> Header {
  names = headings.map(heading => column_name(heading))
  places: List<Size> = columns.map(column => {
    if names.count(name => name == column) > 1 {
      fail BadRow { message: "two columns are named \"{column}\"" }
    }

    names.find(column) else fail BadRow { message: "no column is named \"{column}\"" }
  })

  Header { width: names.size, places }
}

fn Header.decode<Row: csv.Csv + Owned>(self, cells: [Text]) -> Row {
  if cells.size != @width {
    fail BadRow { message: "a row has a different number of cells than the header" }
  }

  // The csv package decodes only what it has read, so it's given a tidy table of this one row.
  var writer = csv.Writer.for_programs(',')
  writer.write_row(csv.column_names<Row>())
  for place in @places { writer.write_cell(cells[place]) }
  writer.end_row()
  text = writer.take_text()
  var reader = csv.named_reader(text, ',')
  _ = reader.next()
  reader.decode<Row>(csv.RecordOptions { trim_cells: true })
}

fn describe_cell(bad: csv.RecordError) -> Text {
  hint = if bad.hint.is_empty() { "" } else { " ({bad.hint})" }
  "\"{bad.column}\" {bad.message}{hint}"
}
