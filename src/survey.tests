import random
import unicode
import ./samples { csv_of, header, on_islets, pick, point, sites_of }

fn refusal(text: Str) -> Text {
  _ = Survey.parse(text) catch e { return e.reason }
  "accepted"
}

test "a spreadsheet's export is read, whatever the order and case of its columns" {
  survey = Survey.parse(
    "\u{feff}X, Y,Note,Point,Islet,Group\r\n1, -2,,p,\"Rø, N\",W\r\n\r\n3,4,dry,q,B, E\r\n"
  )
  expect (survey.name_of(:first), survey.name_of(:second)) == ("W", "E")
  expect survey.sites() == sites_of([(1, -2)], [(3, 4)])
  expect survey.points.map(each => each.label()) == ["Rø, N/p", "B/q"]
}

test "two unused columns may have the same heading" {
  survey = Survey.parse("group,islet,point,x,note,y,note\nW,A,p,1,dry,2,low\nE,B,q,3,,4,\n")
  expect survey.sites() == sites_of([(1, 2)], [(3, 4)])
}

test "an unused heading's line breaks count toward a bad cell's line" {
  expect refusal("\"a\nb\",\"a\nb\"," + header + ",,W,A,p,0,z\n")
    == "y: must be a whole number, on line 4"
}

test "added columns change nothing, unless one repeats a column that's used" (
  added: List<(u8, u8)>,
) {
  headings = ["note", "Note", " note", "id", "ID", "", "\"a,b\"", "xy", "X", "islet"]
  plain = header + "W,A,p,1,2\nE,B,q,3,4\n"
  var rows: List<List<Text>> = plain.lines().map(row => row.split(',').map(cell => copy cell))
  var is_ambiguous = false
  for (place, choice) in added {
    (column, heading) = (Int(place) % (rows[0].size + 1), headings[Int(choice) % headings.size])
    for index, edit row in rows {
      row.insert(column, if index == 0 { heading } else { "7" })
    }

    if heading is "X" | "islet" { is_ambiguous = true }
  }

  text = rows.map(row => row.join(",")).join("\n")
  if is_ambiguous {
    expect refusal(text) == "two columns have the same name, on line 1"
  } else {
    expect Survey.parse(text) == Survey.parse(plain)
  }
}

test "points at one position are one site that keeps all their names" {
  survey = Survey.parse(header + "W,A,p,0,0\nW,A,p,0,0\nW,C,r,0,0\nE,B,q,5,5\n")
  expect survey.sites() == sites_of([(0, 0)], [(5, 5)])
  expect survey.labels()[point(0, 0)] == ["A/p", "C/r"]
}

test "there have to be exactly two groups" {
  expect refusal("") == "expected the points of two groups, but found 0 groups"
  expect refusal(header + "W,A,p,0,0\n") == "expected the points of two groups, but found 1 group"
  expect refusal(header + "W,A,p,0,0\nE,B,q,1,1\nN,A,r,2,2\n")
    == "N is a third group, after W and E, on line 4"
  expect refusal(header + "W,A,p,0,0\nE,B,q,1,1\nw,A,r,2,2\n")
    == "w and W differ only in capitals, on line 4"
}

test "a position can't be in both groups, and a name can't be in two places" {
  expect refusal(header + "W,A,p,1,2\nE,B,q,1,2\n")
    == "both groups have a point at (1, 2), on line 3"
  expect refusal(header + "W,A,p,1,2\nE,A,p,5,5\nW,A,p,3,4\n")
    == "A/p is already the point at (1, 2), on line 4"
}

test "a bad cell is refused with its line and column" {
  expect refusal(header + "W,A,p,0.5,0\n") == "x: must be a whole number, on line 2"
  expect refusal(header + "W,A,p,0,1000000001\n")
    == "y: must be -1000000000 to 1000000000, on line 2"
  expect refusal(header + "W, ,p,0,0\n") == "islet: can't be blank, on line 2"
  expect refusal(header + "W,A,\"p\nLine 2\",0,0\n")
    == "point: can't hold a control character, on line 2"
  expect refusal(header + "W,A,p,0\n")
    == "a row has a different number of cells than the header, on line 2"
  expect refusal("group,point,x,y\nW,p,0,0\n")
    == "islet: there's no column with this name, on line 2"
}

test "points are refused just when the groups share a position, and otherwise all are kept" (
  marks: samples.Marks,
) {
  sites =
    sites_of([(9, 9)], [(-9, -9)]) + marks.map(((x, y, group)) => Site { at: point(x, y), group })
  text = csv_of(on_islets(sites, rocks: sites[..2]))
  if sites.any(one => sites.any(other => one.at == other.at and one.group != other.group)) {
    expect refusal(text).starts_with("both groups have a point at")
  } else {
    expect Survey.parse(text).points.map(kept => Site { at: kept.at, group: kept.group }) == sites
  }
}

// Every Unicode space that isn't a control character.
const spaces = " \u{a0}\u{1680}\u{2000}\u{2001}\u{2002}\u{2003}\u{2004}\u{2005}\u{2006}\u{2007}"
  + "\u{2008}\u{2009}\u{200a}\u{202f}\u{205f}\u{3000}"

const unseen = "\u{ad}\u{200b}\u{2060}\u{feff}"

// Writes a text in one of the ways that a reader couldn't tell from it.
fn disguised(text: Str, edit rng: random.Rng) -> Text {
  (gaps, marks) = (spaces.char_list(), unseen.char_list())
  var written = ""
  for c in " {text} ".chars {
    if c == ' ' {
      for _ in 0..1 + rng.below(2) { written.push_char(pick(gaps, edit rng)) }
    } else {
      written.add(if rng.below(2) == 0 { unicode.nfd("{c}") } else { "{c}" })
    }

    if rng.below(4) == 0 { written.push_char(pick(marks, edit rng)) }
  }

  written
}

test "differences that can't be seen don't change what a name means" (seed: u64) {
  rows = [
    (["group", "islet", "point"], "x,y"),
    (["Vest Å", "Lille Ö", "Pointe é"], "0,0"),
    (["Vest Å", "Lille Ö", "Näs"], "1,0"),
    (["Øst", "Lille Ö", "Näs"], "5,5"),
    (["Vest Å", "Lille O", "Näs"], "2,0"),
    (["Vest Å", "Lille Ö", "Pointe é"], "0,0"),
  ]
  var rng = random.new(seed), plain = "", pasted = ""
  for (names, position) in rows {
    plain.add("{names.join(",")},{position}\n")
    for name in names { pasted.add("{disguised(name, edit rng)},") }
    pasted.add("{position}\n")
  }

  survey = Survey.parse(pasted)
  expect survey == Survey.parse(plain) and survey.points.size == 4
  expect survey.find_islets([disguised("Vest Å/Lille Ö", edit rng)])
    == Islets { group: :first, names: Set.of(["Lille Ö"]) }
  expect refusal(header + "W,{disguised("", edit rng)},p,0,0\n")
    == "islet: can't be blank, on line 2"
}

// Each row has three letters that are easily taken for each other, as a small one and its capital.
const look_alikes: List<List<List<Text>>> = [
  [["o", "O"], ["ö", "Ö"], ["о", "О"]],
  [["s", "S"], ["ß", "ẞ"], ["ss", "SS"]],
  [["i", "I"], ["ı", "I"], ["i", "İ"]],
  [["ς", "Σ"], ["ẖ", "H\u{331}"], ["h", "H"]],
]

// A name of two letters, each of which is one of `letters`.
fn draw_name(letters: [List<Text>], edit rng: random.Rng) -> (Text, Text) {
  first = pick(pick(letters, edit rng), edit rng)
  (first, pick(pick(letters, edit rng), edit rng))
}

fn is_recased(one: (Text, Text), other: (Text, Text), letters: [List<Text>]) -> Bool {
  one != other
    and letters.any(forms => forms.has(one.0) and forms.has(other.0))
    and letters.any(forms => forms.has(one.1) and forms.has(other.1))
}

fn spelled(name: (Text, Text)) -> Text { "{name.0}-{name.1}" }

test "a file is refused just when two groups, or a group's islets, differ only in capitals" (
  seed: u64,
) {
  var rng = random.new(seed)
  letters = pick(look_alikes, edit rng)
  groups = [draw_name(letters, edit rng), draw_name(letters, edit rng)]
  if groups[0] == groups[1] { return }

  var rows = List.filled_by(2 + rng.below(8), i => (groups[i % 2], draw_name(letters, edit rng)))
  rng.shuffle(edit rows)

  var text = copy header, mistakes = List<Text>()
  for index, (group, islet) in rows {
    text.add("{disguised(spelled(group), edit rng)},{disguised(spelled(islet), edit rng)},")
    text.add("p{index},{index},0\n")
    earlier_groups = rows[..index].map(row => row.0)
    earlier_islets = rows[..index].filter(row => row.0 == group).map(row => row.1)
    for (name, earlier) in [(group, earlier_groups), (islet, earlier_islets)] {
      if earlier.has(name) { continue }
      for other in earlier.filter(other => is_recased(name, other, letters)) {
        mistakes.push(
          "{spelled(name)} and {spelled(other)} differ only in capitals, on line {index + 2}"
        )
      }
    }
  }

  if mistakes.is_empty() {
    expect Survey.parse(text).points.map(kept => kept.islet) == rows.map(row => spelled(row.1))
  } else {
    expect mistakes.has(refusal(text))
  }
}

// Tries the name on every islet. A full name wins if it fits just one.
fn islets_called(name: Str, islets: [(Text, Text)]) -> List<(Text, Text)> {
  in_full = islets.filter(((group, islet)) => "{group}/{islet}" == name)
  if in_full.size == 1 { in_full } else { islets.filter(((_, islet)) => islet == name) }
}

// What find_islets has to give: the group and its islets, or a refusal. `islets` are the file's.
fn plain_answer(typed: [Text], islets: [(Text, Text)]) -> Text {
  var found = List<(Text, Text)>()
  for name in typed {
    match islets_called(name, islets) {
      [] => return "no islet is named {name}"
      [islet] => found.push_unique(islet)
      [a, b, ..] => return "both groups have an islet {name}: write {a.0}/{a.1} or {b.0}/{b.1}"
    }
  }

  a = found[0]
  b = found.first_where(islet => islet.0 != a.0)
    else return "{a.0}: {found.map(islet => islet.1).join(", ")}"
  "the ignored islets have to be in one group, but {a.0}/{a.1} and {b.0}/{b.1} aren't"
}

test "islets are found as a plain search finds them, even with slashes in their names" (seed: u64) {
  var rng = random.new(seed), islets = List<(Text, Text)>()
  groups = ["W", pick(["E", "W/a"], edit rng)]
  for index in 0..2 + rng.below(8) {
    islets.push_unique((groups[index % 2], pick(["a", "b", "c", "a/b", "W/a", "E/b"], edit rng)))
  }

  rng.shuffle(edit islets)
  var text = copy header, names: List<Text> = ["z"]
  for index, (group, islet) in islets {
    text.add("{group},{islet},p,{index},0\n")
    names.extend([islet, "{group}/{islet}"])
  }

  survey = Survey.parse(text)
  for _ in 0..20 {
    typed = List.filled_by(1 + rng.below(4), _ => pick(names, edit rng))
    answer = {
      found = survey.find_islets(typed)
      "{survey.name_of(found.group)}: {found.names.keys().join(", ")}"
    } catch e {
      e.reason
    }

    expect answer == plain_answer(typed, islets)
  }
}

// What may be typed in a column that isn't used: first whole cells, and then stray quotes.
const whole_notes: List<Text> = ["chart", "", `""`, `"1, 2"`]
const stray_notes: List<Text> = [`"`, `"`, `"`, `"see`, `5"`, `"""`, `"1, 2`]

// Each line is typed as a whole row, but some of its cells may have a stray quote.
test "every row that's typed on a line of its own counts, or the file is refused" (seed: u64) {
  var rng = random.new(seed)
  for _ in 0..20 {
    var order = List.filled_by(6 + rng.below(3), column => column)
    rng.shuffle(edit order)
    (count, ending) = (2 + rng.below(6), pick(["\n", "\r\n", "\n\n"], edit rng))
    var lines = List<Text>(), points = List<CoastalPoint>(), has_stray = false
    for index in 0..=count {
      var cells: List<Text> = ["group", "islet", "point", "x", "y"]
      if index > 0 {
        group = Group.all[(index - 1) % 2]
        cells = [group.name, "I{index}", "p", "{index}", "{-index}"]
        points.push(CoastalPoint { group, islet: "I{index}", name: "p", at: point(index, -index) })
      }

      // The last row has no stray quote, so it shows how many columns were typed. Otherwise a file
      // that's joined in pairs from its heading on may be a valid one with more columns.
      while cells.size < order.size {
        is_stray = index < count and rng.below(4) == 0
        cells.push(pick(if is_stray { stray_notes } else { whole_notes }, edit rng))
        if is_stray { has_stray = true }
      }

      lines.push(order.map(column => copy cells[column]).join(","))
    }

    text = lines.join(ending)
    if not has_stray or refusal(text) == "accepted" { expect Survey.parse(text).points == points }
  }
}

fn joined_on(line: Int) -> Text { "a quote joins several rows into one, on line {line}" }

test "a row is refused just when it has several lines and commas enough for two" {
  (columns, is_heading, line_break) = (each(6, 7, 9), each(false, true), each("\n", "\r\n", ""))
  for commas in columns - 1..3 * columns {
    // With seven columns or more, the commas and the line break are in different cells.
    var notes: List<Text> = List.filled(columns - 5, "")
    notes[0].add(",".repeat(commas - (columns - 1)))
    notes[columns - 6].add("a{line_break}b")
    (long, short) = (notes.map(note => ",\"{note}\"").join(""), ",".repeat(columns - 5))
    (in_heading, in_row) = if is_heading { (long, short) } else { (short, long) }
    text = "\ngroup,islet,point,x,y{in_heading}\nW,A,p,1,2{short}\n\nE,B,q,3,4{in_row}"
    if line_break != "" and commas >= 2 * (columns - 1) {
      expect refusal(text) == joined_on(if is_heading { 2 } else { 5 })
    } else {
      expect Survey.parse(text).sites() == sites_of([(1, 2)], [(3, 4)])
    }
  }
}

test "joined rows are refused as such, wherever the quotes are" {
  expect refusal("group,islet,point,x,y,\"\nW,A,p,0,0,\"\nW,A,q,1,0,\nE,B,r,5,5,\n") == joined_on(1)
  expect refusal(header + "W,A,p,0,0\nW,\",q,1,0\nW,\",r,2,0\nE,B,s,5,5\n") == joined_on(3)
  expect refusal(header + "W,A,p,0,\"\nW,\",q,1,0\nE,B,s,5,5\n") == joined_on(2)
  expect refusal("\"a\nb\"," + header + "\"c\nd\",W,A,p,0,0\n\",W,A,q,1,0\n\",E,B,s,5,5\n")
    == joined_on(5)
}

// What a cell is read as in that column, or why it's refused.
fn reading(cell: Str, column: Str) -> Text {
  position = if column == "x" { "\"{cell}\",7" } else { "7,\"{cell}\"" }
  survey = Survey.parse(header + "W,A,p,{position}\nE,B,q,8,8\n") catch e { return e.reason }
  at = survey.points[0].at
  "{if column == "x" { at.x } else { at.y }}"
}

test "a whole number is read as itself with any number of zeros, unless it could mean two" (
  seed: u64,
) {
  var rng = random.new(seed)
  drawn = List.filled_by(10, digits => rng.below(10.pow(digits + 1)))
  for size in drawn + [0, 1, 999, 1000, 1_000_000_000, 1_000_000_001] {
    (sign, column) = (pick(["", "+", "-"], edit rng), pick(["x", "y"], edit rng))
    number = if sign == "-" { -size } else { size }
    for places in 0..=6 {
      decimals = if places == 0 { "" } else { "." + "0".repeat(places) }
      written = sign + pick(["", "", "0", "000"], edit rng) + "{size}{decimals}"
      cell = pick(["", " ", "\t"], edit rng) + written + pick(["", " ", "\t"], edit rng)
      expect reading(cell, column)
        == if size > 1_000_000_000 {
          "{column}: must be -1000000000 to 1000000000, on line 2"
        } else if places == 3 and 1 <= size <= 999 {
          "{column}: {written} could mean {number} or {number}000, on line 2"
        } else {
          "{number}"
        }
    }
  }
}

data PlainCell { x: Coordinate }

PlainCell is csv.Csv

// The library reads whole numbers in every form but that with three decimals.
fn library_reading(cell: Str) -> Text {
  options = csv.RecordOptions { trim_cells: true }
  rows = csv.decode<PlainCell>("x,y\n\"{cell}\",7\n", ',', options) catch e { return "{e}" }
  "{rows[0].x}"
}

test "a cell without three zeros for decimals is read or refused as the CSV library does it" {
  pieces = ["", "0", "4", "000", "9999999999", ".", "-", "+", " ", "e", ",", "\u{c}"]
  (first, second) = (each(pieces), each(pieces))
  for third in pieces {
    for fourth in pieces {
      cell = first + second + third + fourth
      if cell.trim_chars(ascii_set(" \t")).ends_with(".000") { continue }
      expect (cell, reading(cell, "x")) == (cell, library_reading(cell))
    }
  }
}

test "nothing but a whole number may come before .000" {
  start =
    each("1.000", "4000.0", "4000.", "4000.5", "4,000", "4 000", "4000 ", "4e3", "--4000", "a")
  expect reading("{start}.000", "x") == "x: must be a whole number, on line 2"
}

test "leading zeros and a missing 0 don't change what .000 means" {
  expect reading(each(".000", "-.000", "-0.000", "000.000"), "x") == "0"
  expect reading("0400.000", "x") == "x: 0400.000 could mean 400 or 400000, on line 2"
  expect reading("-9223372036854775808.000", "x") == reading("-9223372036854775808.00", "x")
}

test "a whole number with an exponent is read, as a script may write it" {
  expect reading("4.000000e+03", "x") == "4000"
  expect reading("4.000e+00", "x") == "4"
  expect reading("0e+0", "x") == "0"
}

test "only a coordinate's .000 is a number's, wherever its column and its row are" {
  start =
    "\u{feff}\nNote, Y ,point,islet,group,X\r\n\"a\nb\",2000.000,1.000,4000.000,W,0.000\r\n\r\n"
  survey = Survey.parse(start + "5.000,-3000.000,q,B,E,1000.000")
  expect survey.sites() == sites_of([(0, 2000)], [(1000, -3000)])
  expect survey.points[0].label() == "4000.000/1.000"
  expect refusal(start + ",3.000,q,B,E,0") == "y: 3.000 could mean 3 or 3000, on line 6"
}

test "a missing column's message numbers an unused heading that's like it" {
  expect refusal("group,isle,point,x,y\nW,A,p,1,0\n")
    == "islet: there's no column with this name (no field matches 'isle (column 2)'), on line 2"
}

test "of several faults, joined rows are refused first, and then a point that could mark thousands" {
  (blank, thousands) = ("W,,p,0,0\n", "W,A,q,1.000,0\n")
  (lone_cr, ditto_marks) = ("E,B,r\r,2,0\n", "E,\",s,3,0\nE,\",t,4,0\n")
  expect refusal(header + blank + thousands + ditto_marks) == joined_on(4)
  expect refusal(header + blank + thousands + lone_cr) == "x: 1.000 could mean 1 or 1000, on line 3"
  expect refusal(header + blank + lone_cr + thousands).starts_with("a CR isn't followed by an LF")

  // The search for joined rows reads all of a file that has a quote.
  expect refusal(header + "W,\"A\",p,0,0\n" + thousands + lone_cr)
    .starts_with("a CR isn't followed by an LF")
}
