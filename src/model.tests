// A slow, plain model for the tests. It cuts the study area down to each point's own waters, and
// reads the answers off those polygons. Only the arithmetic of fractions is shared with the code.
import ./fraction { Fraction }
import ./plane { Group, Point, Position, Rectangle, Site }

// Due south counts as west. This checks `Position.is_before`, and so doesn't call it.
pub fn is_west_of(a: Position, b: Position) -> Bool {
  a.x.is_below(b.x) or (a.x == b.x and a.y.is_below(b.y))
}

// The places where a * x + b * y <= c.
data HalfPlane { a: i128, b: i128, c: i128 }

fn HalfPlane.has(self, place: Position) -> Bool {
  not Fraction(@c, 1).is_below(place.x.mul(Fraction(@a, 1)).add(place.y.mul(Fraction(@b, 1))))
}

// Where the edges of two half-planes cross, if the turn from one to the other is to the left.
fn HalfPlane.corner(self, next: HalfPlane) -> Position? {
  turn = @a * next.b - @b * next.a
  if turn <= 0 { return none }
  Position {
    x: Fraction(@c * next.b - @b * next.c, turn),
    y: Fraction(@a * next.c - @c * next.a, turn),
  }
}

fn at_least_as_near(own: Point, rival: Point) -> HalfPlane {
  HalfPlane {
    a: 2 * (rival.x - own.x),
    b: 2 * (rival.y - own.y),
    c: rival.x * rival.x + rival.y * rival.y - own.x * own.x - own.y * own.y,
  }
}

// The sides of the polygon in which no site is nearer than `own`.
fn waters(own: Point, sites: [Site], area: Rectangle) -> List<HalfPlane> {
  var sides = sites.map(site => at_least_as_near(own, site.at))
  sides.push(HalfPlane { a: -1, b: 0, c: -area.west })
  sides.push(HalfPlane { a: 0, b: -1, c: -area.south })
  sides.push(HalfPlane { a: 1, b: 0, c: area.east })
  sides.push(HalfPlane { a: 0, b: 1, c: area.north })
  sides
}

// The ends of the polygon's edge on one side, counterclockwise, if it has any length.
fn edge(side: HalfPlane, sides: [HalfPlane]) -> (Position, Position)? {
  start = try first_inside(sides.filter_map(other => other.corner(side)), sides)
  end = try first_inside(sides.filter_map(other => side.corner(other)), sides)
  if start == end { none } else { (start, end) }
}

fn first_inside(places: [Position], sides: [HalfPlane]) -> Position? {
  places.first_where(place => sides.all(side => side.has(place)))
}

// Each edge of a first point's waters that faces a second point, with those two points.
pub fn stretches(sites: [Site], area: Rectangle) -> Set<(Point, Point, Position, Position)> {
  var found = Set<(Point, Point, Position, Position)>()
  for own in sites.filter(site => site.group is :first) {
    sides = waters(own.at, sites, area)
    for other in sites.filter(site => site.group is :second) {
      (start, end) = edge(at_least_as_near(own.at, other.at), sides) else continue
      found.add((own.at, other.at, start, end))
    }
  }

  found
}

// Adds up the waters of a group's points by the shoelace formula.
pub fn area_of(group: Group, sites: [Site], area: Rectangle) -> Fraction {
  var twice = Fraction.whole(0)
  for own in sites.filter(site => site.group == group) {
    sides = waters(own.at, sites, area)
    for (a, b) in Set.of(sides.filter_map(side => edge(side, sides))) {
      twice = twice.add(a.x.mul(b.y)).sub(b.x.mul(a.y))
    }
  }

  twice.mul(Fraction(1, 2))
}

// The edges of a convex piece of water, counterclockwise but in no particular order.
pub type Tile = Set<(Position, Position)>

// None if the polygon has no area.
fn tile(sides: [HalfPlane]) -> Tile? {
  edges = Set.of(sides.filter_map(side => edge(side, sides)))
  if edges.size < 3 { none } else { edges }
}

pub fn tiles_of(group: Group, sites: [Site], area: Rectangle) -> List<Tile> {
  sites.filter(site => site.group == group).filter_map(own => tile(waters(own.at, sites, area)))
}

// The waters that were an ignored point's, and that the other group's points then have.
pub fn moved_tiles(sites: [Site], kept: [Site], area: Rectangle) -> List<Tile> {
  var tiles = List<Tile>(), gained = List<List<HalfPlane>>()
  lost = sites.filter(site => not kept.has(site))
  for site in kept.filter(site => lost.any(gone => gone.group != site.group)) {
    gained.push(needed(waters(site.at, kept, area)) else continue)
  }

  for site in lost {
    had = needed(waters(site.at, sites, area)) else continue
    tiles.append(gained.filter_map(sides => tile(had + sides)))
  }

  tiles
}

// The sides that a polygon has an edge on, if it has any area.
fn needed(sides: [HalfPlane]) -> List<HalfPlane>? {
  if tile(sides) is none { none } else { sides.filter(side => edge(side, sides) is not none) }
}

// The turning points and the area's corners.
pub fn landmarks(sites: [Site], area: Rectangle) -> Set<Position> {
  var places = Set<Position>()
  for (_, _, start, end) in stretches(sites, area) { places.extend([start, end]) }
  for x in [area.west, area.east] {
    for y in [area.south, area.north] {
      places.add(Position { x: Fraction.whole(x), y: Fraction.whole(y) })
    }
  }

  places
}

// Whose waters share an edge with each point's, and whose reach outside the study area. This
// doesn't depend on the points' groups.
pub data Chart { neighbors: Map<Point, List<Point>>, reaching_out: List<Point> }

pub fn Chart.new(sites: [Site], area: Rectangle) -> Chart {
  wider = Rectangle {
    west: area.west - 1,
    south: area.south - 1,
    east: area.east + 1,
    north: area.north + 1,
  }

  var chart = Chart { neighbors: Map(), reaching_out: [] }
  for own in sites {
    (sides, inner_sides) = (waters(own.at, sites, wider), waters(own.at, [], area))
    chart.neighbors[own.at] = sites
      .map(other => other.at)
      .filter(other => edge(at_least_as_near(own.at, other), sides) is not none)

    corners = sides.filter_map(side => edge(side, sides)).map(ends => ends.0)
    if corners.is_empty() or corners.any(place => inner_sides.any(side => not side.has(place))) {
      chart.reaching_out.push(own.at)
    }
  }

  chart
}

// The outer boundary of each connected body of a group's waters that's wholly in the study area.
// It's given as the first and second points that face each other across it.
pub fn Chart.outlines(self, group: Group, sites: [Site]) -> List<Set<(Point, Point)>> {
  own = sites.filter(site => site.group == group).map(site => site.at)
  var outlines = List<Set<(Point, Point)>>()
  for start in own.filter(at => not @reaching_out.has(at)) {
    body = @flood([start], at => own.has(at))
    if body.any(at => @reaching_out.has(at)) { continue }

    outside = @flood(@reaching_out, at => not body.has(at))
    var outline = Set<(Point, Point)>()
    for inner in body {
      for outer in @neighbors[inner].filter(at => outside.has(at)) {
        outline.add(if group is :first { (inner, outer) } else { (outer, inner) })
      }
    }

    outlines.push_unique(outline)
  }

  outlines
}

fn Chart.flood(self, from: [Point], may_enter: fn(Point) -> Bool) -> Set<Point> {
  var reached = Set<Point>(), waiting = copy from
  while waiting.pop() is some(at) {
    if reached.has(at) or not may_enter(at) { continue }
    reached.add(at)
    waiting.extend(@neighbors[at])
  }

  reached
}

// Whether a polygon's sides cross the ray that goes east from a point an odd number of times.
pub fn encloses(sides: [(Position, Position)], point: Point) -> Bool {
  (x, y) = (Fraction.whole(point.x), Fraction.whole(point.y))
  crossings = sides.count(((a, b)) => {
    (low, high) = if a.y.is_below(b.y) { (a, b) } else { (b, a) }
    not y.is_below(low.y)
      and y.is_below(high.y)
      and x.sub(low.x).mul(high.y.sub(low.y)).is_below(y.sub(low.y).mul(high.x.sub(low.x)))
  })

  crossings % 2 == 1
}
