// Writes the tables for a mapping program: CSV, with shapes in WKT.
import csv
import ./analysis { Division, Influence }
import ./figures { SquareKilometers, meters }
import ./stretch_search { Stretch }
import ./lines
import ./plane { Group, Position }
import ./shapes { Polygon, Shape }
import ./survey { Survey }

// A stretch, the report's number for its line, and its own number in that line.
data StretchRow { line: Int, number: Int, stretch: Stretch }

pub fn stretches_table(division: Division, influence: Influence?) -> Text {
  var sheet = new_sheet(["shows", "line", "stretch", "left", "right", "wkt"])
  add_stretches(edit sheet, "all", division)
  if influence is some(change) { add_stretches(edit sheet, "without", change.without) }
  sheet.take_text()
}

fn add_stretches(edit sheet: csv.Writer, shows: Str, division: Division) {
  for row in stretch_rows(division) {
    sheet.write_row([
      shows,
      "{row.line}",
      "{row.number}",
      division.names_at(row.stretch.controls.first),
      division.names_at(row.stretch.controls.second),
      "LINESTRING {path_text([row.stretch.start, row.stretch.end])}",
    ])
  }
}

// The overlapping loops get no rows, since their stretches are all on the other lines.
fn stretch_rows(division: Division) -> List<StretchRow> {
  claim every stretch: Stretch {
    result.count(row => row.stretch == stretch) == lines.times_listed(stretch, division.lines)
  }

  claim every row in result {
    division.lines.get(row.line - 1) is some(line)
      and line.stretches.get(row.number - 1) == row.stretch
  }

  var rows = List<StretchRow>()
  for i, line in division.lines {
    for j, stretch in line.stretches {
      rows.push(StretchRow { line: i + 1, number: j + 1, stretch })
    }
  }

  rows
}

pub fn waters_table(coasts: Survey, division: Division, influence: Influence?) -> Text {
  var sheet = new_sheet(["shows", "group", "km2", "wkt"])
  add_groups(edit sheet, "all", coasts, division)
  if influence is some(change) {
    add_groups(edit sheet, "without", coasts, change.without)
    loser = coasts.name_of(change.islets.group)
    sheet.write_row(
      waters_row("moved", loser, figures.moved_area(change), shapes.moved(division, change))
    )
  }

  sheet.take_text()
}

fn add_groups(edit sheet: csv.Writer, shows: Str, coasts: Survey, division: Division) {
  areas = figures.group_areas(division)
  for index, group in Group.all {
    shape = shapes.of_group(group, division)
    sheet.write_row(waters_row(shows, coasts.name_of(group), areas[index], shape))
  }
}

fn waters_row(shows: Str, group: Str, area: SquareKilometers, shape: Shape) -> List<Text> {
  [shows, group, "{area}", shape_text(shape)]
}

fn shape_text(shape: Shape) -> Text {
  if shape.is_empty() { return "MULTIPOLYGON EMPTY" }
  "MULTIPOLYGON ({shape.map(polygon_text).join(", ")})"
}

fn polygon_text(polygon: Polygon<Position>) -> Text {
  rings = [polygon.outer] + polygon.holes
  "({rings.map(ring => path_text(ring + [ring[0]])).join(", ")})"
}

fn new_sheet(headings: [Text]) -> csv.Writer {
  var sheet = csv.Writer.for_programs(',', line_ending: :lf)
  sheet.write_row(headings)
  sheet
}

fn path_text(places: [Position]) -> Text {
  "({places.map(place => "{meters(place.x)} {meters(place.y)}").join(", ")})"
}
