import ./fraction { Fraction }
import ./maps { Sketch, rectangle, sites_of }
import ./plane { Rectangle }

fn lines_between(first: [(Int, Int)], second: [(Int, Int)]) -> List<Line> {
  join(halfway.find_stretches(sites_of(first, second), rectangle(-20, -20, 20, 20)))
}

fn route(line: Line) -> Text {
  line.stretches.map(stretch => "{stretch.start} ").join("") + "{line.end()}"
}

fn cross(reach: Int) -> List<(Int, Int)> { [(reach, 0), (0, reach), (-reach, 0), (0, -reach)] }

test "an isolated islet of either group gets a closed loop" {
  [around_first] = lines_between([(0, 0)], cross(2)) else panic("expected one line")
  expect route(around_first) == "(-1, -1) (1, -1) (1, 1) (-1, 1) (-1, -1)"
  expect around_first.enclosed_group() == :first

  [around_second] = lines_between(cross(2), [(0, 0)]) else panic("expected one line")
  expect route(around_second) == "(-1, -1) (-1, 1) (1, 1) (1, -1) (-1, -1)"
  expect around_second.enclosed_group() == :second
}

test "a loop inside a loop is kept, and so is the open line beside them" {
  lines = lines_between(cross(2) + [(18, 0)], cross(8) + [(0, 0)])
  expect lines.map(line => line.enclosed_group()) == [none, :first, :second]
}

test "a loop that touches other lines stays a loop, whichever group is first" {
  // The center's square touches the waters of (2, 2) and of (-2, -2) at its corners.
  diagonal: List<(Int, Int)> = [(0, 0), (2, 2), (-2, -2)]
  for lines in [lines_between(diagonal, cross(2)), lines_between(cross(2), diagonal)] {
    expect lines.map(line => (line.is_closed(), line.stretches.size))
      == [(false, 2), (false, 2), (true, 4)]
  }
}

test "a loop that the area's edges cut becomes open lines" {
  stretches = halfway.find_stretches(sites_of([(0, 0)], cross(4)), rectangle(-1, -9, 1, 9))
  expect join(stretches).map(route) == ["(-1, -2) (1, -2)", "(1, 2) (-1, 2)"]
}

fn is_on_edge(place: Position, area: Rectangle) -> Bool {
  [area.west, area.east].any(x => place.x == Fraction.whole(x))
    or [area.south, area.north].any(y => place.y == Fraction.whole(y))
}

fn check_joining(stretches: [Stretch], area: Rectangle) {
  lines = join(stretches)
  joined = lines.flat_map(line => line.stretches)
  expect joined.size == stretches.size and Set.of(joined) == Set.of(stretches)
  expect join(stretches.reversed()) == lines

  for line in lines {
    expect line.is_closed() or (is_on_edge(line.start(), area) and is_on_edge(line.end(), area))
    expect Set.of(line.stretches.map(stretch => stretch.end)).size == line.stretches.size
    for i in 1..line.stretches.size { expect line.stretches[i - 1].end == line.stretches[i].start }
  }
}

test "each stretch is on one line, which closes or runs from edge to edge" (sketch: Sketch) {
  check_joining(halfway.find_stretches(sketch.sites(), sketch.area()), sketch.area())
}

test "the same holds on a full grid, where lines often cross" (
  groups: [Group; 25],
  edge: maps.Extent,
) {
  sites =
    List.filled_by(25, i => plane.Site { at: maps.point(i % 5 * 2, i / 5 * 2), group: groups[i] })
  area = rectangle(-1, -1, edge, 7)
  check_joining(halfway.find_stretches(sites, area), area)
}
