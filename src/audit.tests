// Reads a printed report, and checks each of its rows against the model. It also says what the
// map's tables have to hold. It rounds and writes numbers by itself, so that it shares none of that
// with src/figures.stet or src/report.stet.
import ./fraction { Fraction }
import ./model { is_west_of }
import ./mosaic
import ./plane { Group, Point, Position, Rectangle, Site }
import ./samples { group_name }
import ./survey { CoastalPoint, Islet }

// What a report was asked for.
pub data Audit { points: List<CoastalPoint>, area: Rectangle, is_exact: Bool }

// One of the model's stretches.
data Side { first: Point, start: Position, end: Position }

// `ignored` has an islet for each --ignore, in their order. They're all one group's.
pub fn Audit.check_report(self, printed: Str, ignored: [Islet]) {
  var blocks: List<Text> = printed.split_text("\n\n").map(block => copy block)
  expect blocks.remove(0) == @summary()
  @check_division("", edit blocks)

  without = @without(ignored)
  (names, verb) = in_words(ignored)
  without.check_division(" without {names}", edit blocks)

  (loser, gainer) = (ignored[0].group, ignored[0].group.other())
  moved = without.area_of(gainer).sub(@area_of(gainer))
  var change = "Area that changes sides if {names} {verb} ignored\n"
  change.add("  {square_kilometers(nearest(moved))}, from {group_name(loser)}")
  change.add(" to {group_name(gainer)}\n")
  if @is_exact { change.add("  Exactly {fraction_text(moved)} m²\n") }
  expect blocks == [change]
}

// The islets' names as a heading has them, and the verb that goes with those.
fn in_words(ignored: [Islet]) -> (Text, Text) {
  var names = List<Text>()
  for islet in ignored { names.push_unique(islet.name) }
  match names {
    [a] => (a, "is")
    [a, b] => ("{a} and {b}", "are")
    [a, b, c] => ("{a}, {b} and {c}", "are")
    else => panic("the audited maps have three islets in a group")
  }
}

fn Audit.without(self, ignored: [Islet]) -> Audit {
  kept = @points.filter(point => not ignored.has(Islet { group: point.group, name: point.islet }))
  Audit { ..self, points: kept }
}

fn Audit.sites(self) -> List<Site> {
  Set.of(@points.map(point => Site { at: point.at, group: point.group })).keys()
}

fn Audit.area_of(self, group: Group) -> Fraction { model.area_of(group, @sites(), @area) }
fn Audit.whole(self) -> Int { (@area.east - @area.west) * (@area.north - @area.south) }

fn Audit.summary(self) -> Text {
  var text = "Study area: x from {@area.west} to {@area.east} m, "
  text.add("y from {@area.south} to {@area.north} m, {square_kilometers(@whole())}")
  for group in Group.all {
    own = @points.filter(point => point.group == group)
    islets = own.group_by(point => point.islet).size
    text.add("\n{group_name(group)}: {own.size.with_noun("point")} on {islets.with_noun("islet")}")
  }

  text
}

// Checks and removes the blocks of one halfway line and its table of areas.
fn Audit.check_division(self, suffix: Str, edit blocks: List<Text>) {
  var expected = Map<Text, Side>()
  for (first, second, start, end) in model.stretches(@sites(), @area) {
    row = "      between {@names_at(first)} (Westray) and {@names_at(second)} (Eastmark)"
    expected[row] = Side { first, start, end }
  }

  ending = if expected.is_empty() {
    ": none in the study area"
  } else {
    ", with Westray on the left"
  }

  expect blocks.remove(0) == "Halfway line{suffix}{ending}"

  // Open lines come first, then loops, and then the loops whose stretches were listed already.
  var starts = List<((Bool, Bool), Position)>(), unlisted = copy expected
  while blocks[0].starts_with("Line") {
    block = blocks.remove(0)
    is_repeat = unlisted.is_empty()
    sides = block.lines().filter_map(row => {
      if is_repeat { expected.get(row) } else { unlisted.swap_remove(row) }
    })

    expect is_loop(sides) or not is_repeat
    @check_line(block, starts.size + 1, sides, is_repeat)
    starts.push(((is_repeat, is_loop(sides)), sides[0].start))
  }

  expect unlisted.is_empty()
  for i in 1..starts.size {
    ((kind, earlier), (next_kind, later)) = (starts[i - 1], starts[i])
    expect if kind == next_kind { not is_west_of(later, earlier) } else { kind < next_kind }
  }

  // The fixed reports in end_to_end/ check how the columns line up.
  expect blocks.remove(0).lines().map(row => row.words().list().join(" ")) == @area_rows(suffix)
}

fn Audit.names_at(self, at: Point) -> Text {
  @points.filter(point => point.at == at).map(point => "{point.islet}/{point.name}").join(" = ")
}

fn Audit.check_line(self, block: Str, number: Int, sides: [Side], is_repeat: Bool) {
  var kind = "from edge to edge"
  if is_loop(sides) {
    has_first = model.encloses(sides.map(side => (side.start, side.end)), sides[0].first)
    kind = "closed loop with {group_name(if has_first { :first } else { :second })} inside"
    expect not sides.any(side => is_west_of(side.start, sides[0].start))
  }

  rows = block.lines()
  expect rows.size == 2 * sides.size + 2
  remark = if is_repeat { " that are also listed above" } else { "" }
  expect rows[0] == "Line {number}: {kind}, {sides.size.with_noun("stretch", "stretches")}{remark}"
  for index, side in sides {
    expect rows[2 * index + 1] == turning_point(side.start)
    expect rows[2 * index + 3] == turning_point(side.end)
  }
}

fn is_loop(sides: [Side]) -> Bool { sides[0].start == sides[sides.size - 1].end }

fn Audit.area_rows(self, suffix: Str) -> List<Text> {
  first = @area_of(:first)
  (rounded, share) = (nearest(first), nearest(first.mul(Fraction(10_000, @whole()))))
  var rows: List<Text> = [
    "Areas{suffix}",
    "Westray {square_kilometers(rounded)} {decimal(share, 2)}%",
    "Eastmark {square_kilometers(@whole() - rounded)} {decimal(10_000 - share, 2)}%",
    "Total {square_kilometers(@whole())} 100.00%",
  ]
  if @is_exact {
    rows.push("Westray has exactly {fraction_text(first)} m²")
    rows.push("Eastmark has exactly {fraction_text(@area_of(:second))} m²")
  }

  rows
}

fn turning_point(place: Position) -> Text {
  exact = "  ({fraction_text(place.x)}, {fraction_text(place.y)})"
  if not exact.contains("/") { return exact }
  "{exact}, about ({three_decimals(place.x)}, {three_decimals(place.y)})"
}

fn three_decimals(meters: Fraction) -> Text {
  decimal(nearest(meters.mul(Fraction.whole(1000))), 3)
}

fn fraction_text(value: Fraction) -> Text {
  "{value.numerator}/{value.denominator}".trim_suffix("/1")
}

// A half goes to the even neighbor.
fn nearest(value: Fraction) -> Int {
  division = value.numerator.div_rem_floor(value.denominator) else panic("a denominator isn't 0")
  below = division.quotient.to_int() else panic("the map's numbers fit in an Int")
  past_half = division.remainder.mul_int(2).compare(value.denominator)
  if past_half > 0 or (past_half == 0 and below % 2 != 0) { below + 1 } else { below }
}

fn decimal(units: Int, places: Int) -> Text {
  (sign, scale) = (if units < 0 { "-" } else { "" }, 10.pow(places))
  "{sign}{units.abs() / scale}.{(units.abs() % scale).zero_pad(places)}"
}

fn square_kilometers(square_meters: Int) -> Text {
  "{(square_meters / 1_000_000).with_commas()}.{(square_meters % 1_000_000).zero_pad(6)} km²"
}

// The table of stretches that an analyst would copy out of a report.
pub fn stretches_table(report: Str) -> Text {
  var text = "shows,line,stretch,left,right,wkt\n", shows = "all"
  for block in report.split_text("\n\n") {
    if block.starts_with("Halfway line without") { shows = "without" }
    rows = block.lines()
    heading = rows[0].strip_prefix("Line ") else continue
    if heading.ends_with("also listed above") { continue }

    for number in 1..rows.size / 2 {
      names = rows[2 * number].trim_prefix("      between ").trim_suffix(" (Eastmark)")
      text.add("{shows},{heading.cut(':').0},{number},{names.replace(" (Westray) and ", ",")},")
      text.add("\"LINESTRING ({copied(rows[2 * number - 1])}, {copied(rows[2 * number + 1])})\"\n")
    }
  }

  text
}

// A turning point's decimals, from its row in the report.
fn copied(row: Str) -> Text {
  pair = (row.cut_last('(').1 else panic("a turning point is in parentheses")).trim_suffix(")")
  pair.split_text(", ")
    .map(part => if part.contains(".") { "{part}" } else { "{part}.000" })
    .join(" ")
}

pub fn Audit.waters_table(self, ignored: [Islet]) -> Text {
  without = @without(ignored)
  (sites, kept) = (@sites(), without.sites())
  (before, after) = (model.landmarks(sites, @area), model.landmarks(kept, @area))
  moved = mosaic.polygons(model.moved_tiles(sites, kept, @area), before.union(after))
  "shows,group,km2,wkt\n"
    + @group_rows("all", before)
    + without.group_rows("without", after)
    + waters_row("moved", ignored[0].group, nearest(mosaic.area_of(moved)), moved)
}

fn Audit.group_rows(self, shows: Str, landmarks: Set<Position>) -> Text {
  first = mosaic.polygons(model.tiles_of(:first, @sites(), @area), landmarks)
  second = mosaic.polygons(model.tiles_of(:second, @sites(), @area), landmarks)
  rounded = nearest(mosaic.area_of(first))
  waters_row(shows, :first, rounded, first) + waters_row(shows, :second, @whole() - rounded, second)
}

fn waters_row(shows: Str, group: Group, square_meters: Int, polygons: [List<mosaic.Ring>]) -> Text {
  parts = polygons.map(rings => "({rings.map(ring_text).join(", ")})")
  shape = if parts.is_empty() {
    "MULTIPOLYGON EMPTY"
  } else {
    "\"MULTIPOLYGON ({parts.join(", ")})\""
  }

  "{shows},{group_name(group)},{decimal(square_meters, 6)},{shape}\n"
}

fn ring_text(ring: mosaic.Ring) -> Text {
  "({ring.map(place => "{three_decimals(place.x)} {three_decimals(place.y)}").join(", ")})"
}
