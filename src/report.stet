// Writes the report.
import unicode
import ./analysis { Division, Influence }
import ./figures { SquareKilometers, meters }
import ./lines { Line }
import ./plane { Group, Position, Rectangle }
import ./survey { Survey }

// With `shows_exact`, each area is also given as a fraction, which may be thousands of digits long.
pub data Report { coasts: read Survey, shows_exact: Bool }

pub fn Report.write(self, division: Division, influence: Influence?) -> Text {
  overview = @overview(division)
  change = influence else return overview
  "{overview}\n{@influence(change)}"
}

fn Report.overview(self, division: Division) -> Text {
  [
    @summary(division.area),
    @line_section("Halfway line", division),
    @area_section("Areas", division),
  ].join("\n")
}

fn Report.influence(self, influence: Influence) -> Text {
  names = listed(influence.islets.names.keys())
  sections = [
    @line_section("Halfway line without {names}", influence.without),
    @area_section("Areas without {names}", influence.without),
    @change_section(influence),
  ]
  sections.join("\n")
}

fn Report.summary(self, area: Rectangle) -> Text {
  var text = "Study area: x from {area.west} to {area.east} m, "
  text.add("y from {area.south} to {area.north} m, {area_text(figures.whole_area(area))}\n")
  for group in Group.all {
    islets = @coasts.points.filter(point => point.group == group).map(point => point.islet)
    text.add("{@coasts.name_of(group)}: {islets.size.with_noun("point")}")
    text.add(" on {Set.of(islets).size.with_noun("islet")}\n")
  }

  text
}

fn Report.line_section(self, title: Str, division: Division) -> Text {
  if division.lines.is_empty() { return "{title}: none in the study area\n" }

  var text = "{title}, with {@coasts.name_of(:first)} on the left\n"
  for index, line in division.lines + division.overlapping {
    remark = if index < division.lines.size { "" } else { " that are also listed above" }
    text.add("\nLine {index + 1}: {@kind_of(line)}, ")
    text.add("{line.stretches.size.with_noun("stretch", "stretches")}{remark}\n")
    text.add(@route(line, division))
  }

  text
}

fn Report.kind_of(self, line: Line) -> Text {
  group = line.enclosed_group() else return "from edge to edge"
  "closed loop with {@coasts.name_of(group)} inside"
}

// The turning points, and between each two of them the points that control that stretch.
fn Report.route(self, line: Line, division: Division) -> Text {
  var text = "  {position_text(line.start())}\n"
  for stretch in line.stretches {
    first = division.names_at(stretch.controls.first)
    second = division.names_at(stretch.controls.second)
    text.add("      between {first} ({@coasts.name_of(:first)})")
    text.add(" and {second} ({@coasts.name_of(:second)})\n")
    text.add("  {position_text(stretch.end)}\n")
  }

  text
}

fn position_text(place: Position) -> Text {
  if place.x.is_whole() and place.y.is_whole() { return "{place}" }
  "{place}, about ({meters(place.x)}, {meters(place.y)})"
}

fn Report.area_section(self, title: Str, division: Division) -> Text {
  (areas, percentages) = (figures.group_areas(division), figures.group_percentages(division))
  var rows = List<List<Text>>()
  for index, group in Group.all {
    rows.push(["  {@coasts.name_of(group)}", area_text(areas[index]), "{percentages[index]}%"])
  }

  rows.push(["  Total", area_text(figures.whole_area(division.area)), "100.00%"])
  var text = "{title}\n{unicode.format_table(rows, [:left, :right, :right])}"
  if @shows_exact {
    for group in Group.all {
      text.add("  {@coasts.name_of(group)} has exactly {division.shares.of(group)} m²\n")
    }
  }

  text
}

fn Report.change_section(self, influence: Influence) -> Text {
  islets = influence.islets
  verb = if islets.names.size == 1 { "is" } else { "are" }
  var text = "Area that changes sides if {listed(islets.names.keys())} {verb} ignored\n"
  text.add("  {area_text(figures.moved_area(influence))}, from {@coasts.name_of(islets.group)}")
  text.add(" to {@coasts.name_of(islets.group.other())}\n")
  if @shows_exact { text.add("  Exactly {influence.moved} m²\n") }
  text
}

// As in "Outer, Inner and Middle".
fn listed(names: [Text]) -> Text {
  last = names.size - 1
  if last == 0 { names[0] } else { "{names[..last].join(", ")} and {names[last]}" }
}

fn area_text(area: SquareKilometers) -> Text { "{area.text().with_commas()} km²" }
