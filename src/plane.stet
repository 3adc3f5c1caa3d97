// The flat map. x grows to the east and y to the north, both in meters.
import ./fraction { Fraction }

// Within this range, a sum of two products of coordinate differences fits in an Int.
pub const max_coordinate = 1_000_000_000

pub type Coordinate = Int where -max_coordinate <= it <= max_coordinate

// A place in whole meters, as the input gives it.
pub data Point { x: Coordinate, y: Coordinate }

pub Point is Shown {
  fn text(self) -> Text { "({@x}, {@y})" }
}

pub fn Point.squared_distance(self, other: Point) -> Int {
  (@x - other.x) * (@x - other.x) + (@y - other.y) * (@y - other.y)
}

// A place in fractions of a meter, such as a turning point.
pub data Position { x: Fraction, y: Fraction }

pub fn Point.position(self) -> Position {
  Position { x: Fraction.whole(@x), y: Fraction.whole(@y) }
}

pub Position is Shown {
  fn text(self) -> Text { "({@x}, {@y})" }
}

// Orders places from west to east, and then from south to north.
pub fn Position.is_before(self, other: Position) -> Bool {
  if @x == other.x { @y.is_below(other.y) } else { @x.is_below(other.x) }
}

// A rectangle includes its edges.
pub data Rectangle { west: Coordinate, south: Coordinate, east: Coordinate, north: Coordinate }
  where west < east, south < north

pub fn Rectangle.width(self) -> Int { @east - @west }
pub fn Rectangle.height(self) -> Int { @north - @south }
pub fn Rectangle.square_meters(self) -> Int { @width() * @height() }

// Whether a place in the rectangle is on its edge.
pub fn Rectangle.has_on_edge(self, place: Position) -> Bool {
  [@west, @east].any(x => place.x.is_exactly(x)) or [@south, @north].any(y => place.y.is_exactly(y))
}

// Rounded to the south and west.
pub fn Rectangle.center(self) -> Point {
  Point { x: @west + @width() / 2, y: @south + @height() / 2 }
}

// One of the two island groups.
pub type Group = first | second

pub fn Group.other(self) -> Group {
  if self is :first { :second } else { :first }
}

// Each group's area is measured on its own view of the map. The second group's has x and y swapped,
// which puts its waters on the line's left too, and makes the north edge its east one.
pub fn Point.seen_by(self, group: Group) -> Point {
  if group is :first { self } else { Point { x: @y, y: @x } }
}

pub fn Position.seen_by(self, group: Group) -> Position {
  if group is :first { self } else { Position { x: @y, y: @x } }
}

pub fn Rectangle.seen_by(self, group: Group) -> Rectangle {
  if group is :first { return self }
  Rectangle { west: @south, south: @west, east: @north, north: @east }
}

// A coastal point, with only what the geometry needs of it.
pub data Site { at: Point, group: Group }

pub spec fn are_apart(sites: [Site]) -> Bool {
  every j in 0..sites.size {
    every i in 0..j { sites[i].at != sites[j].at }
  }
}
