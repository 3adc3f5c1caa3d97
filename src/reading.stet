// Reads the rows of a CSV file of points. The rules that hold between rows are in survey.stet.
import csv
import ./names { Name, tidy }
import ./plane { Coordinate, Point }
import ./refusal { Refusal }

data Cells { group: Name, islet: Name, point: Name, x: Coordinate, y: Coordinate }

Cells is csv.Csv

// A row of the file, with its names tidied.
pub data Row { line: Int, group: Text, islet: Text, point: Text, at: Point }

pub fn read_rows(text: Str) -> List<Row> {
  decode(text) catch e {
    fail if e is Refusal(refusal) { refusal } else { Refusal { reason: "{e}" } }
  }
}

fn decode(text: Str) -> List<Row> {
  refuse_joined_rows(text)
  changes = number_unused_headings(text) + pad_three_decimals(text)
  sheet = csv.with_changes(text, csv.Writer.for_programs(','), changes) catch csv.MissingRow(_) {
    panic("each row that's changed was just read")
  }

  var reader = csv.named_reader(sheet, ','), rows = List<Row>()
  reader.rename_columns(column_name)
  while reader.next() {
    cells = reader.decode<Cells>(csv.RecordOptions { trim_cells: true })
    rows.push(Row {
      line: reader.line,
      group: tidy(cells.group),
      islet: tidy(cells.islet),
      point: tidy(cells.point),
      at: Point { x: cells.x, y: cells.y },
    })
  }

  rows
}

// CSV makes one cell of all that's between two stray quotes, such as ditto marks. This is a pass of
// its own, so that it sees the heading too, and rows that are left with the wrong number of cells.
fn refuse_joined_rows(text: Str) {
  var reader = csv.reader(text, ',')
  if not text.has('"') or not reader.next() { return }

  columns = reader.row.size
  loop {
    if may_be_several_rows(reader.row, columns) {
      fail Refusal { reason: "a quote joins several rows into one, on line {reader.line}" }
    }

    if not reader.next() { return }
  }
}

// Whether a row runs over several lines, and has commas enough for two rows.
fn may_be_several_rows(cells: [Text], columns: Size) -> Bool {
  cells.any(cell => cell.has('\n')) and cells.join(",").count(",") >= 2 * (columns - 1)
}

fn column_name(heading: Str) -> Text { tidy(heading).lower_ascii() }

// The reader refuses any repeated heading, so this makes those of the unused columns differ.
fn number_unused_headings(text: Str) -> List<csv.Change> {
  var header = csv.reader(text, ','), changes = List<csv.Change>()
  if not header.next() { return [] }

  used = csv.column_names<Cells>()
  for column, heading in header.row {
    if used.has(column_name(heading)) { continue }
    changes.push(:set(header.row_number, column, "{heading} (column {column + 1})"))
  }

  changes
}

// The reader refuses 4000.000 but reads 4000.0000, so this adds a zero to each such coordinate,
// unless its point could mark thousands.
fn pad_three_decimals(text: Str) -> List<csv.Change> {
  var reader = csv.reader(text, ','), changes = List<csv.Change>()
  if not text.contains(".000") or not reader.next() { return [] }

  headings = reader.row.map(column_name)
  while reader.next() {
    for column, cell in reader.row {
      heading = headings.get(column) else break
      if heading is not "x" | "y" { continue }

      written = cell.trim_chars(ascii_set(" \t"))
      whole = written.strip_suffix(".000") else continue
      if whole.to_int() is some(number) and number is -999..=-1 | 1..=999 {
        fail Refusal {
          reason: "{heading}: {written} could mean {number} or {number}000, on line {reader.line}",
        }
      }

      changes.push(:set(reader.row_number, column, "{written}0"))
    }
  }

  changes
}
