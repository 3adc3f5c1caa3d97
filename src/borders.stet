// Finds the straight borders of a group's waters: the stretches, and its part of the area's edge.
import ./analysis { Division }
import ./bisector { Pair }
import ./stretch_search { Stretch }
import ./lines { Line }
import ./meaning { Place }
import ./plane { Group, Point, Position, Rectangle }

// An endless straight line, with a direction. It holds the places where
// 2 * (east * y - north * x) == level. These are whole numbers, so it's quick to compare with.
pub data Course { east: Int, north: Int, level: Int }

// A straight part of the boundary of some waters, which are on its left.
pub data Border { start: Position, end: Position, course: Course }

// The pair's bisector. On its left are just the places that are nearer to the first point.
pub fn Course.between(pair: Pair) -> Course {
  claim every place: Place {
    result.leftward(place) * place.scale
      == place.remoteness(pair.second) - place.remoteness(pair.first)
  }

  (east, north) = pair.heading()
  origin = Point { x: 0, y: 0 }
  level = pair.first.squared_distance(origin) - pair.second.squared_distance(origin)
  Course { east, north, level }
}

// The two corners have to be next to each other.
fn Course.along_edge(from: Point, to: Point) -> Course {
  (east, north) = ((to.x - from.x).sign(), (to.y - from.y).sign())
  Course { east, north, level: 2 * (east * from.y - north * from.x) }
}

pub fn Course.reversed(self) -> Course { Course { east: -@east, north: -@north, level: -@level } }

// How far to the left a place is, times some positive number.
pub spec fn Course.leftward(self, place: Place) -> Int {
  2 * (@east * place.y - @north * place.x) - @level * place.scale
}

// 1 if the place is on the left, -1 if it's on the right, and 0 if it's on the course.
pub fn Course.side_of(self, place: Position) -> Int {
  claim (result > 0) == (@leftward(Place.of(place)) > 0)
  claim (result < 0) == (@leftward(Place.of(place)) < 0)

  (x, y) = (place.x, place.y)
  northward = y.numerator.mul(x.denominator).mul_int(2 * @east)
  eastward = x.numerator.mul(y.denominator).mul_int(2 * @north)
  northward.sub(eastward).sub(x.denominator.mul(y.denominator).mul_int(@level)).sign()
}

// A stretch, as a border of the first group's waters.
fn Border.of(stretch: Stretch) -> Border {
  Border { start: stretch.start, end: stretch.end, course: Course.between(stretch.controls) }
}

fn Border.is_in_line_with(self, place: Position) -> Bool { @course.side_of(place) == 0 }

fn Border.runs_along(self, edge: Border) -> Bool {
  edge.is_in_line_with(@start) and edge.is_in_line_with(@end)
}

// The same border, as the waters on its other side have it.
pub fn Border.reversed(self) -> Border {
  Border { start: @end, end: @start, course: @course.reversed() }
}

// The whole boundary of a group's waters, in no particular order.
pub fn around(group: Group, division: Division) -> List<Border> {
  // A stretch along the area's edge has waters on only one side, so it's treated as edge.
  edges = edges_of(division.area)
  dividers = division.lines
    .flat_map(line => line.stretches.map(stretch => Border.of(stretch)))
    .filter(border => not edges.any(edge => border.runs_along(edge)))

  rim = share_of_edges(group, edges, dividers, division.corner_owner)
  rim + if group is :first { dividers } else { dividers.map(border => border.reversed()) }
}

pub spec fn is_corner(place: Position, area: Rectangle) -> Bool {
  (place.x.is_exactly(area.west) or place.x.is_exactly(area.east))
    and (place.y.is_exactly(area.south) or place.y.is_exactly(area.north))
}

pub spec fn is_turning_point(place: Position, traced: [Line]) -> Bool {
  any line in traced {
    any stretch in line.stretches { place == stretch.start or place == stretch.end }
  }
}

// The turning points and the area's corners, with repeats. Every border starts and ends at one.
pub fn landmarks(division: Division) -> List<Position> {
  claim every place in result {
    is_corner(place, division.area) or is_turning_point(place, division.lines)
  }

  var places = edges_of(division.area).map(edge => edge.start)
  for line in division.lines {
    places.push(line.start())
    for stretch in line.stretches { places.push(stretch.end) }
  }

  places
}

// Goes around the area from its southeast corner. The waters change owner at each divider's end.
fn share_of_edges(
  group: Group,
  edges: [Border],
  dividers: [Border],
  corner_owner: Group,
) -> List<Border> {
  var share = List<Border>(), owner = corner_owner
  for edge in edges {
    var start = edge.start
    for end in ends_on(edge, dividers) {
      if owner == group and start != end { share.push(Border { ..edge, start, end }) }
      start = end
      owner = owner.other()
    }

    if owner == group and start != edge.end { share.push(Border { ..edge, start }) }
  }

  share
}

// The dividers' ends, in order along an edge. Those at its start are left to the edge before it.
fn ends_on(edge: Border, dividers: [Border]) -> List<Position> {
  var ends = List<Position>()
  for divider in dividers {
    if edge.is_in_line_with(divider.start) { ends.push(divider.start) }
    if edge.is_in_line_with(divider.end) { ends.push(divider.end) }
  }

  ends.retain(end => end != edge.start)
  ends.sort_with((a, b) => a.is_before(b))
  if edge.end.is_before(edge.start) { ends.reverse() }
  ends
}

// Anticlockwise, from the southeast corner.
fn edges_of(area: Rectangle) -> List<Border> {
  corners = [
    Point { x: area.east, y: area.south },
    Point { x: area.east, y: area.north },
    Point { x: area.west, y: area.north },
    Point { x: area.west, y: area.south },
  ]
  List.filled_by(4, index => {
    (from, to) = (corners[index], corners[(index + 1) % 4])
    Border { start: from.position(), end: to.position(), course: Course.along_edge(from, to) }
  })
}
