// A slow, plain model for the tests. It cuts the study area down to each point's own waters, and
// reads the answers off those polygons. Only the arithmetic of fractions is shared with the code.
import ./fraction { Fraction }
import ./plane { Group, Point, Position, Rectangle, Site }

// The places where a * x + b * y <= c.
data HalfPlane { a: i128, b: i128, c: i128 }

fn HalfPlane.has(self, place: Position) -> Bool {
  not Fraction(@c, 1).is_below(place.x.mul(Fraction(@a, 1)).add(place.y.mul(Fraction(@b, 1))))
}

// Where the edges of two half-planes cross, if the turn from one to the other is to the left.
fn HalfPlane.corner(self, next: HalfPlane) -> Position? {
  turn = @a * next.b - @b * next.a
  if turn <= 0 { return none }
  Position {
    x: Fraction(@c * next.b - @b * next.c, turn),
    y: Fraction(@a * next.c - @c * next.a, turn),
  }
}

fn at_least_as_near(own: Point, rival: Point) -> HalfPlane {
  HalfPlane {
    a: 2 * (rival.x - own.x),
    b: 2 * (rival.y - own.y),
    c: rival.x * rival.x + rival.y * rival.y - own.x * own.x - own.y * own.y,
  }
}

// The sides of the polygon in which no site is nearer than `own`.
fn waters(own: Point, sites: [Site], area: Rectangle) -> List<HalfPlane> {
  var sides = sites.map(site => at_least_as_near(own, site.at))
  sides.push(HalfPlane { a: -1, b: 0, c: -area.west })
  sides.push(HalfPlane { a: 0, b: -1, c: -area.south })
  sides.push(HalfPlane { a: 1, b: 0, c: area.east })
  sides.push(HalfPlane { a: 0, b: 1, c: area.north })
  sides
}

// The ends of the polygon's edge on one side, counterclockwise, if it has any length.
fn edge(side: HalfPlane, sides: [HalfPlane]) -> (Position, Position)? {
  start = try first_inside(sides.filter_map(other => other.corner(side)), sides)
  end = try first_inside(sides.filter_map(other => side.corner(other)), sides)
  if start == end { none } else { (start, end) }
}

fn first_inside(places: [Position], sides: [HalfPlane]) -> Position? {
  places.first_where(place => sides.all(side => side.has(place)))
}

// Each edge of a first point's waters that faces a second point, with those two points.
pub fn stretches(sites: [Site], area: Rectangle) -> Set<(Point, Point, Position, Position)> {
  var found = Set<(Point, Point, Position, Position)>()
  for own in sites.filter(site => site.group is :first) {
    sides = waters(own.at, sites, area)
    for other in sites.filter(site => site.group is :second) {
      (start, end) = edge(at_least_as_near(own.at, other.at), sides) else continue
      found.add((own.at, other.at, start, end))
    }
  }

  found
}

// Adds up the waters of a group's points by the shoelace formula.
pub fn area_of(group: Group, sites: [Site], area: Rectangle) -> Fraction {
  var twice = Fraction.whole(0)
  for own in sites.filter(site => site.group == group) {
    sides = waters(own.at, sites, area)
    for (a, b) in Set.of(sides.filter_map(side => edge(side, sides))) {
      twice = twice.add(a.x.mul(b.y)).sub(b.x.mul(a.y))
    }
  }

  twice.mul(Fraction(1, 2))
}
