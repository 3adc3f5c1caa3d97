// These tests read a file all the way to a Survey, as the program does.
import random
import ./plane { Group }
import ./samples { header, pick, point, sites_of }
import ./survey { CoastalPoint, Survey, refusal_of }

// Columns and cells

test "a spreadsheet's export is read, whatever the order and case of its columns" {
  survey = Survey.parse(
    "\u{feff}X, Y,Note,Point,Islet,Group\r\n1, -2,,p,\"Rø, N\",W\r\n\r\n3,4,dry,q,B, E\r\n"
  )
  expect (survey.name_of(:first), survey.name_of(:second)) == ("W", "E")
  expect survey.sites() == sites_of([(1, -2)], [(3, 4)])
  expect survey.points.map(each => each.label()) == ["Rø, N/p", "B/q"]
}

test "two unused columns may have the same heading" {
  survey = Survey.parse("group,islet,point,x,note,y,note\nW,A,p,1,dry,2,low\nE,B,q,3,,4,\n")
  expect survey.sites() == sites_of([(1, 2)], [(3, 4)])
}

test "an unused heading's line breaks count toward a bad cell's line" {
  expect refusal_of("\"a\nb\",\"a\nb\"," + header + ",,W,A,p,0,z\n")
    == "y: must be a whole number, on line 4"
}

test "added columns change nothing, unless one repeats a column that's used" (
  added: List<(u8, u8)>,
) {
  headings = ["note", "Note", " note", "id", "ID", "", "\"a,b\"", "xy", "X", "islet"]
  plain = header + "W,A,p,1,2\nE,B,q,3,4\n"
  var rows: List<List<Text>> = plain.lines().map(row => row.split(',').map(cell => copy cell))
  var is_ambiguous = false
  for (place, choice) in added {
    (column, heading) = (Int(place) % (rows[0].size + 1), headings[Int(choice) % headings.size])
    for index, edit row in rows {
      row.insert(column, if index == 0 { heading } else { "7" })
    }

    if heading is "X" | "islet" { is_ambiguous = true }
  }

  text = rows.map(row => row.join(",")).join("\n")
  if is_ambiguous {
    expect refusal_of(text) == "two columns have the same name, on line 1"
  } else {
    expect Survey.parse(text) == Survey.parse(plain)
  }
}

test "a missing column's message numbers an unused heading that's like it" {
  expect refusal_of("group,isle,point,x,y\nW,A,p,1,0\n")
    == "islet: there's no column with this name (no field matches 'isle (column 2)'), on line 2"
}

test "a bad cell is refused with its line and column" {
  expect refusal_of(header + "W,A,p,0.5,0\n") == "x: must be a whole number, on line 2"
  expect refusal_of(header + "W,A,p,0,1000000001\n")
    == "y: must be -1000000000 to 1000000000, on line 2"
  expect refusal_of(header + "W, ,p,0,0\n") == "islet: can't be blank, on line 2"
  expect refusal_of(header + "W,A,\"p\nLine 2\",0,0\n")
    == "point: can't hold a control character, on line 2"
  expect refusal_of(header + "W,A,p,0\n")
    == "a row has a different number of cells than the header, on line 2"
  expect refusal_of("group,point,x,y\nW,p,0,0\n")
    == "islet: there's no column with this name, on line 2"
}

// Stray quotes

// What may be typed in a column that isn't used: first whole cells, and then stray quotes.
const whole_notes: List<Text> = ["chart", "", `""`, `"1, 2"`]
const stray_notes: List<Text> = [`"`, `"`, `"`, `"see`, `5"`, `"""`, `"1, 2`]

// Each line is typed as a whole row, but some of its cells may have a stray quote.
test "every row that's typed on a line of its own counts, or the file is refused" (seed: u64) {
  var rng = random.new(seed)
  for _ in 0..20 {
    var order = List.filled_by(6 + rng.below(3), column => column)
    rng.shuffle(edit order)
    (count, ending) = (2 + rng.below(6), pick(["\n", "\r\n", "\n\n"], edit rng))
    var lines = List<Text>(), points = List<CoastalPoint>(), has_stray = false
    for index in 0..=count {
      var cells: List<Text> = ["group", "islet", "point", "x", "y"]
      if index > 0 {
        group = Group.all[(index - 1) % 2]
        cells = [group.name, "I{index}", "p", "{index}", "{-index}"]
        points.push(CoastalPoint { group, islet: "I{index}", name: "p", at: point(index, -index) })
      }

      // The last row has no stray quote, so it shows how many columns were typed. Otherwise a file
      // that's joined in pairs from its heading on may be a valid one with more columns.
      while cells.size < order.size {
        is_stray = index < count and rng.below(4) == 0
        cells.push(pick(if is_stray { stray_notes } else { whole_notes }, edit rng))
        if is_stray { has_stray = true }
      }

      lines.push(order.map(column => copy cells[column]).join(","))
    }

    text = lines.join(ending)
    if not has_stray or refusal_of(text) == "accepted" {
      expect Survey.parse(text).points == points
    }
  }
}

fn joined_on(line: Int) -> Text { "a quote joins several rows into one, on line {line}" }

test "a row is refused just when it has several lines and commas enough for two" {
  (columns, is_heading, line_break) = (each(6, 7, 9), each(false, true), each("\n", "\r\n", ""))
  for commas in columns - 1..3 * columns {
    // With seven columns or more, the commas and the line break are in different cells.
    var notes: List<Text> = List.filled(columns - 5, "")
    notes[0].add(",".repeat(commas - (columns - 1)))
    notes[columns - 6].add("a{line_break}b")
    (long, short) = (notes.map(note => ",\"{note}\"").join(""), ",".repeat(columns - 5))
    (in_heading, in_row) = if is_heading { (long, short) } else { (short, long) }
    text = "\ngroup,islet,point,x,y{in_heading}\nW,A,p,1,2{short}\n\nE,B,q,3,4{in_row}"
    if line_break != "" and commas >= 2 * (columns - 1) {
      expect refusal_of(text) == joined_on(if is_heading { 2 } else { 5 })
    } else {
      expect Survey.parse(text).sites() == sites_of([(1, 2)], [(3, 4)])
    }
  }
}

test "joined rows are refused as such, wherever the quotes are" {
  expect refusal_of("group,islet,point,x,y,\"\nW,A,p,0,0,\"\nW,A,q,1,0,\nE,B,r,5,5,\n")
    == joined_on(1)
  expect refusal_of(header + "W,A,p,0,0\nW,\",q,1,0\nW,\",r,2,0\nE,B,s,5,5\n") == joined_on(3)
  expect refusal_of(header + "W,A,p,0,\"\nW,\",q,1,0\nE,B,s,5,5\n") == joined_on(2)
  expect refusal_of("\"a\nb\"," + header + "\"c\nd\",W,A,p,0,0\n\",W,A,q,1,0\n\",E,B,s,5,5\n")
    == joined_on(5)
}

// Coordinates

// What a cell is read as in that column, or why it's refused.
fn read_as(cell: Str, column: Str) -> Text {
  position = if column == "x" { "\"{cell}\",7" } else { "7,\"{cell}\"" }
  survey = Survey.parse(header + "W,A,p,{position}\nE,B,q,8,8\n") catch e { return e.reason }
  at = survey.points[0].at
  "{if column == "x" { at.x } else { at.y }}"
}

test "a whole number is read as itself with any number of zeros, unless it could mean two" (
  seed: u64,
) {
  var rng = random.new(seed)
  drawn = List.filled_by(10, digits => rng.below(10.pow(digits + 1)))
  for size in drawn + [0, 1, 999, 1000, 1_000_000_000, 1_000_000_001] {
    (sign, column) = (pick(["", "+", "-"], edit rng), pick(["x", "y"], edit rng))
    number = if sign == "-" { -size } else { size }
    for places in 0..=6 {
      decimals = if places == 0 { "" } else { "." + "0".repeat(places) }
      written = sign + pick(["", "", "0", "000"], edit rng) + "{size}{decimals}"
      cell = pick(["", " ", "\t"], edit rng) + written + pick(["", " ", "\t"], edit rng)
      expect read_as(cell, column)
        == if size > 1_000_000_000 {
          "{column}: must be -1000000000 to 1000000000, on line 2"
        } else if places == 3 and 1 <= size <= 999 {
          "{column}: {written} could mean {number} or {number}000, on line 2"
        } else {
          "{number}"
        }
    }
  }
}

data PlainCell { x: Coordinate }

PlainCell is csv.Csv

// The library reads whole numbers in every form but that with three decimals.
fn library_reading(cell: Str) -> Text {
  options = csv.RecordOptions { trim_cells: true }
  rows = csv.decode<PlainCell>("x,y\n\"{cell}\",7\n", ',', options) catch e { return "{e}" }
  "{rows[0].x}"
}

test "a cell without three zeros for decimals is read or refused as the CSV library does it" {
  pieces = ["", "0", "4", "000", "9999999999", ".", "-", "+", " ", "e", ",", "\u{c}"]
  (first, second) = (each(pieces), each(pieces))
  for third in pieces {
    for fourth in pieces {
      cell = first + second + third + fourth
      if cell.trim_chars(ascii_set(" \t")).ends_with(".000") { continue }
      expect (cell, read_as(cell, "x")) == (cell, library_reading(cell))
    }
  }
}

test "nothing but a whole number may come before .000" {
  start =
    each("1.000", "4000.0", "4000.", "4000.5", "4,000", "4 000", "4000 ", "4e3", "--4000", "a")
  expect read_as("{start}.000", "x") == "x: must be a whole number, on line 2"
}

test "leading zeros and a missing 0 don't change what .000 means" {
  expect read_as(each(".000", "-.000", "-0.000", "000.000"), "x") == "0"
  expect read_as("0400.000", "x") == "x: 0400.000 could mean 400 or 400000, on line 2"
  expect read_as("-9223372036854775808.000", "x") == read_as("-9223372036854775808.00", "x")
}

test "a whole number with an exponent is read, as a script may write it" {
  expect read_as("4.000000e+03", "x") == "4000"
  expect read_as("4.000e+00", "x") == "4"
  expect read_as("0e+0", "x") == "0"
}

test "only a coordinate's .000 is a number's, wherever its column and its row are" {
  start =
    "\u{feff}\nNote, Y ,point,islet,group,X\r\n\"a\nb\",2000.000,1.000,4000.000,W,0.000\r\n\r\n"
  survey = Survey.parse(start + "5.000,-3000.000,q,B,E,1000.000")
  expect survey.sites() == sites_of([(0, 2000)], [(1000, -3000)])
  expect survey.points[0].label() == "4000.000/1.000"
  expect refusal_of(start + ",3.000,q,B,E,0") == "y: 3.000 could mean 3 or 3000, on line 6"
}

// Files with several faults

test "of several faults, joined rows are refused first, and then a point that could mark thousands" {
  (blank, thousands) = ("W,,p,0,0\n", "W,A,q,1.000,0\n")
  (lone_cr, ditto_marks) = ("E,B,r\r,2,0\n", "E,\",s,3,0\nE,\",t,4,0\n")
  expect refusal_of(header + blank + thousands + ditto_marks) == joined_on(4)
  expect refusal_of(header + blank + thousands + lone_cr)
    == "x: 1.000 could mean 1 or 1000, on line 3"
  expect refusal_of(header + blank + lone_cr + thousands)
    .starts_with("a CR isn't followed by an LF")

  // The search for joined rows reads all of a file that has a quote.
  expect refusal_of(header + "W,\"A\",p,0,0\n" + thousands + lone_cr)
    .starts_with("a CR isn't followed by an LF")
}

test "of a row's bad cells, the first in the file is refused" {
  expect refusal_of("y,x,group,islet,point\nz,z,,A,p\n") == "y: must be a whole number, on line 2"
  expect refusal_of("islet,x,y,group,point\n,z,z,,p\n") == "islet: can't be blank, on line 2"
}
