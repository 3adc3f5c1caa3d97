// Reads the rows of a CSV file of points. The rules that hold between rows are in survey.stet.
import csv
import ./names { Name, tidy }
import ./plane { Coordinate, Point }
import ./refusal { Refusal }

// A row of the file, with its names tidied.
pub data Row { line: Int, group: Text, islet: Text, point: Text, at: Point }

// The columns that are used.
data Cells { group: Name, islet: Name, point: Name, x: Coordinate, y: Coordinate }

const coordinate_columns = ["x", "y"]

Cells is csv.Csv { x as coordinate_columns[0], y as coordinate_columns[1] }

pub fn read_rows(text: Str) -> List<Row> {
  decode(prepare(text)) catch e {
    fail if e is Refusal(refusal) { refusal } else { Refusal { reason: "{e}" } }
  }
}

// The CSV library decodes the cells. This first refuses what the library would misread, and
// rewrites what it would wrongly refuse. The steps' order decides which of two faults is reported.
fn prepare(text: Str) -> Text {
  sheet = Sheet.open(text) else return text
  sheet.refuse_joined_rows()

  var changes = sheet.number_unused_headings()
  sheet.each_coordinate_in_thousandths(cell => {
    cell.refuse_if_ambiguous()
    changes.push(cell.add_zero())
  })

  csv.with_changes(text, csv.Writer.for_programs(','), changes) catch csv.MissingRow(_) {
    panic("each row that's changed was just read")
  }
}

fn decode(text: Str) -> List<Row> {
  var reader = csv.named_reader(text, ','), rows = List<Row>()
  reader.rename_columns(column_name)
  while reader.next() {
    cells = reader.decode<Cells>(csv.RecordOptions { trim_cells: true })
    rows.push(Row {
      line: reader.line,
      group: tidy(cells.group),
      islet: tidy(cells.islet),
      point: tidy(cells.point),
      at: Point { x: cells.x, y: cells.y },
    })
  }

  rows
}

fn column_name(heading: Str) -> Text { tidy(heading).lower_ascii() }

// A file whose heading has been read. A search of its rows goes on from a copy of `at_heading`,
// which lets a row have any number of cells.
type Sheet { text: Str, at_heading: csv.Reader, columns: List<Text> }

// None if the file doesn't even have a heading.
fn Sheet.open(text: Str) -> Sheet? {
  var reader = csv.reader(text, ',')
  if not reader.next() { return none }
  Sheet { text, columns: reader.row.map(column_name), at_heading: reader }
}

// CSV makes one cell of all that's between two stray quotes, such as ditto marks. The heading may
// be joined to a row too.
fn Sheet.refuse_joined_rows(self) {
  if not @text.has('"') { return }

  var reader = copy @at_heading
  loop {
    if may_be_several_rows(reader.row, @columns.size) {
      fail Refusal { reason: "a quote joins several rows into one, on line {reader.line}" }
    }

    if not reader.next() { return }
  }
}

// Whether a row runs over several lines, and has commas enough for two rows.
fn may_be_several_rows(cells: [Text], columns: Size) -> Bool {
  cells.any(cell => cell.has('\n')) and cells.join(",").count(",") >= 2 * (columns - 1)
}

// The library refuses any repeated heading, so this makes those of the unused columns differ.
fn Sheet.number_unused_headings(self) -> List<csv.Change> {
  used = csv.column_names<Cells>()
  var changes = List<csv.Change>()
  for column, heading in @at_heading.row {
    if used.has(@columns[column]) { continue }
    changes.push(:set(@at_heading.row_number, column, "{heading} (column {column + 1})"))
  }

  changes
}

// A coordinate that's written as `whole` and then .000, and where it is in the file.
data Thousandths { whole: Str, column_name: Str, column: Size, row_number: Size, line: Size }

fn Sheet.each_coordinate_in_thousandths<E>(self, visit: fn(Thousandths) fails E) {
  if not @text.contains(".000") { return }

  is_coordinate = @columns.map(name => coordinate_columns.has(name))
  var reader = copy @at_heading
  while reader.next() {
    for column, cell in reader.row {
      if is_coordinate.get(column) != true { continue }
      visit(Thousandths {
        whole: cell.trim_chars(ascii_set(" \t")).strip_suffix(".000") else continue,
        column_name: @columns[column],
        column,
        row_number: reader.row_number,
        line: reader.line,
      })
    }
  }
}

// In 400.000, the point could mark thousands.
fn Thousandths.refuse_if_ambiguous(self) {
  if @whole.to_int() is some(number) and number is -999..=-1 | 1..=999 {
    fail Refusal {
      reason: "{@column_name}: {@whole}.000 could mean {number} or {number}000, on line {@line}",
    }
  }
}

// The library refuses 4000.000, but reads 4000.0000.
fn Thousandths.add_zero(self) -> csv.Change { :set(@row_number, @column, "{@whole}.0000") }
