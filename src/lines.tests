import random
import ./fraction { Fraction }
import ./samples { Lagoon, Sketch, pick, rectangle, sites_of }
import ./model { Chart }
import ./plane { Rectangle, Site }

fn lines_between(first: [(Int, Int)], second: [(Int, Int)]) -> List<Line> {
  join(stretch_search.find_stretches(sites_of(first, second), rectangle(-20, -20, 20, 20)))
}

fn route(line: Line) -> Text {
  line.stretches.map(stretch => "{stretch.start} ").join("") + "{line.end()}"
}

fn cross(reach: Int) -> List<(Int, Int)> { [(reach, 0), (0, reach), (-reach, 0), (0, -reach)] }

test "an isolated islet of either group gets a closed loop" {
  [around_first] = lines_between([(0, 0)], cross(2)) else panic("expected one line")
  expect route(around_first) == "(-1, -1) (1, -1) (1, 1) (-1, 1) (-1, -1)"
  expect around_first.enclosed_group() == :first

  [around_second] = lines_between(cross(2), [(0, 0)]) else panic("expected one line")
  expect route(around_second) == "(-1, -1) (-1, 1) (1, 1) (1, -1) (-1, -1)"
  expect around_second.enclosed_group() == :second
}

test "a loop inside a loop is kept, and so is the open line beside them" {
  lines = lines_between(cross(2) + [(18, 0)], cross(8) + [(0, 0)])
  expect lines.map(line => line.enclosed_group()) == [none, :first, :second]
}

test "a loop that touches other lines stays a loop, whichever group is first" {
  // The center's square touches the waters of (2, 2) and of (-2, -2) at its corners.
  diagonal: List<(Int, Int)> = [(0, 0), (2, 2), (-2, -2)]
  for lines in [lines_between(diagonal, cross(2)), lines_between(cross(2), diagonal)] {
    expect lines.map(line => (line.is_closed(), line.stretches.size))
      == [(false, 2), (false, 2), (true, 4)]
  }
}

test "a line that leaves the area at a loop's corner doesn't break the loop" {
  first: List<(Int, Int)> = [(2, 2), (4, 0), (6, 0), (6, 2), (6, 4), (4, 4)]
  second: List<(Int, Int)> = [(4, 2), (2, 0), (0, 0), (0, 2), (0, 4), (2, 4)]
  lines = join(stretch_search.find_stretches(sites_of(first, second), rectangle(-1, 1, 7, 5)))
  expect lines.map(line => (route(line), line.enclosed_group())) == [
    ("(3, 5) (3, 3) (5, 3) (5, 1) (3, 1)", none),
    ("(1, 1) (3, 1) (3, 3) (1, 3) (1, 1)", :first),
  ]
}

test "a loop that the area's edges cut becomes open lines" {
  stretches = stretch_search.find_stretches(sites_of([(0, 0)], cross(4)), rectangle(-1, -9, 1, 9))
  expect join(stretches).map(route) == ["(-1, -2) (1, -2)", "(1, 2) (-1, 2)"]
}

test "a line doesn't run from edge to edge if either end stops short" {
  [line] = lines_between([(-1, 0)], [(1, 0)]) else panic("expected one line")
  expect line.runs_edge_to_edge(rectangle(-9, -20, 9, 20))
  expect not line.runs_edge_to_edge(rectangle(-9, -21, 9, 20))
  expect not line.runs_edge_to_edge(rectangle(-9, -20, 9, 21))
}

fn is_on_edge(place: Position, area: Rectangle) -> Bool {
  [area.west, area.east].any(x => place.x == Fraction.whole(x))
    or [area.south, area.north].any(y => place.y == Fraction.whole(y))
}

fn check_joining(stretches: [Stretch], area: Rectangle) {
  lines = join(stretches)
  joined = lines.flat_map(line => line.stretches)
  expect joined.size == stretches.size and Set.of(joined) == Set.of(stretches)
  expect join(stretches.reversed()) == lines

  for line in lines {
    expect line.is_closed() or (is_on_edge(line.start(), area) and is_on_edge(line.end(), area))
    expect Set.of(line.stretches.map(stretch => stretch.end)).size == line.stretches.size
    for i in 1..line.stretches.size { expect line.stretches[i - 1].end == line.stretches[i].start }
  }
}

test "each stretch is on one line, which closes or runs from edge to edge" (sketch: Sketch) {
  check_joining(stretch_search.find_stretches(sketch.sites(), sketch.area()), sketch.area())
}

test "the same holds on a full grid, where lines often cross" (
  groups: [Group; 25],
  edge: samples.Extent,
) {
  sites = samples.grid(groups, width: 5)
  area = rectangle(-1, -1, edge, 7)
  check_joining(stretch_search.find_stretches(sites, area), area)
}

// The model's bodies of water have their loops, and each loop names the group that it encloses.
fn check_loops(sites: [Site], area: Rectangle, chart: Chart) {
  joined = join(stretch_search.find_stretches(sites, area))
  overlapping = overlapping_loops(joined)
  loops = joined.filter(line => line.is_closed()) + overlapping
  found = loops.map(line => {
    facing = line.stretches.map(stretch => (stretch.controls.first, stretch.controls.second))
    (line.enclosed_group(), Set.of(facing))
  })

  for group in Group.all {
    for outline in chart.outlines(group, sites) { expect found.has((group, outline)) }
  }

  // No loop is listed twice, and stretches are only repeated for a body of water's sake.
  expect Set.of(loops).size == loops.size
  for (_, facing) in found.last_items(overlapping.size) {
    expect chart.outlines(:second, sites).has(facing)
  }

  for line in loops {
    sides = line.stretches.map(stretch => (stretch.start, stretch.end))
    for stretch in line.stretches {
      expect model.encloses(sides, stretch.controls.first) == (line.enclosed_group() == :first)
      expect model.encloses(sides, stretch.controls.second) == (line.enclosed_group() == :second)
    }
  }
}

test "each isolated islet gets its loop, with its group inside" (lagoon: Lagoon) {
  (sites, area) = (lagoon.sites(), lagoon.area())
  check_loops(sites, area, Chart(sites, area))
}

// Shares out the same points in many ways, since it's their chart that's slow to make.
fn check_random_groups(take sites: List<Site>, area: Rectangle) {
  chart = Chart(sites, area)
  var rng = random.new(1)
  for _ in 0..300 {
    for edit site in sites { site.group = pick(Group.all, edit rng) }
    check_loops(sites, area, chart)
    check_joining(stretch_search.find_stretches(sites, area), area)
  }
}

test "each isolated islet gets its loop on a full grid" {
  check_random_groups(
    samples.grid([Group.first; 36], width: 6),
    rectangle(-1, each(-1, 1, 2), 9, 11),
  )
}

test "each isolated islet gets its loop where twelve points tie, on the area's edge or inside it" {
  var sites = List<Site>()
  for scale in 1..=3 {
    for (x, y) in [(5 * scale, 0), (4 * scale, 3 * scale), (3 * scale, 4 * scale)] {
      sites.append(sites_of([(x, y), (-y, x), (-x, -y), (y, -x)], []))
    }
  }

  check_random_groups(sites, rectangle(each(-20, 0), each(-20, 0), 20, 20))
}

test "each isolated islet gets its loop, in every way to share out a small grid" {
  area = each(rectangle(-1, -1, 7, 5), rectangle(-1, 1, 7, 5), rectangle(1, 1, 5, 3))
  chart = Chart(samples.grid([Group.first; 12], width: 4), area)
  for choice in 0..1 << 12 {
    groups = List.filled_by(12, i => Group.all[(choice >> i) % 2])
    check_loops(samples.grid(groups, width: 4), area, chart)
  }
}
