// Finds the part of the halfway line that one pair of coastal points controls. It lies on their
// perpendicular bisector, which each edge of the area and each other point cuts short on one side.
import ./fraction { Fraction }
import ./meaning { Place }
import ./plane { Point, Position, Rectangle, Site, max_coordinate }
import ./ratio { Ratio }

part proofs/bisector

// A point of the first group and a point of the second.
pub data Pair { first: Point, second: Point } where first != second

// A place on a pair's bisector: the midpoint, plus this many halves of the pair's heading. It isn't
// a Fraction because the search compares millions of them.
pub data Offset { numerator: Int, denominator: Int } where denominator > 0

// The part of a bisector between two offsets, including both.
pub type Span { pub readonly low: Offset, pub readonly high: Offset }
  claim @low.ratio().is_at_most(@high.ratio())

// Allows the offsets t for which slope * t <= bound.
data Limit { slope: Int, bound: Int }

// Any bisector has left the map at both ends of this span.
const whole_map = Span {
  low: Offset { numerator: -4 * max_coordinate, denominator: 1 },
  high: Offset { numerator: 4 * max_coordinate, denominator: 1 },
}

pub spec fn Offset.ratio(self) -> Ratio {
  Ratio { numerator: @numerator, denominator: @denominator }
}

pub spec fn Span.has(self, t: Ratio) -> Bool {
  @low.ratio().is_at_most(t) and t.is_at_most(@high.ratio())
}

pub spec fn Pair.place(self, t: Ratio) -> Place {
  opaque
  Place {
    x: (@first.x + @second.x) * t.denominator + (@first.y - @second.y) * t.numerator,
    y: (@first.y + @second.y) * t.denominator + (@second.x - @first.x) * t.numerator,
    scale: 2 * t.denominator,
  }
}

// The direction along the bisector that has the first point on its left.
pub fn Pair.heading(self) -> (Int, Int) { (@first.y - @second.y, @second.x - @first.x) }

pub fn Pair.position(self, offset: Offset) -> Position {
  claim Place.of(result).is_same(@place(offset.ratio()))

  (east, north) = @heading()
  (steps, scale) = (i128(offset.numerator), i128(offset.denominator))
  Position {
    x: Fraction((@first.x + @second.x) * scale + east * steps, 2 * scale),
    y: Fraction((@first.y + @second.y) * scale + north * steps, 2 * scale),
  }
}

// Returns the part of the bisector inside `area` where no site is nearer than the pair. That may be
// a single place.
pub fn Pair.controlled_span(self, sites: [Site], area: Rectangle) -> Span? {
  claim every t: Ratio {
    (result is some(found) and found.has(t))
      == (@place(t).is_in(area) and @place(t).has_none_nearer(@first, sites))
  }

  var span = try @span_inside(area)
  for index, site in sites {
    invariant every t: Ratio {
      span.has(t) == (@place(t).is_in(area) and @place(t).has_none_nearer(@first, sites[..index]))
    }

    span = try span.cut(@limit_from(site.at))
  }

  span
}

fn Pair.span_inside(self, area: Rectangle) -> Span? {
  claim every t: Ratio {
    (result is some(found) and found.has(t)) == @place(t).is_in(area)
  } by {
    whole_map_is_enough(self, area, t)
  }

  (east, north) = @heading()
  (twice_x, twice_y) = (@first.x + @second.x, @first.y + @second.y)
  var span = try whole_map.cut(Limit { slope: east, bound: 2 * area.east - twice_x })
  span = try span.cut(Limit { slope: -east, bound: twice_x - 2 * area.west })
  span = try span.cut(Limit { slope: north, bound: 2 * area.north - twice_y })
  span.cut(Limit { slope: -north, bound: twice_y - 2 * area.south })
}

// Allows the offsets at which `rival` is no nearer than the pair.
fn Pair.limit_from(self, rival: Point) -> Limit {
  claim every t: Ratio {
    result.admits(t) == (@place(t).remoteness(@first) <= @place(t).remoteness(rival))
  }

  (east, north) = @heading()
  (dx, dy) = (rival.x - @first.x, rival.y - @first.y)
  Limit {
    slope: east * dx + north * dy,
    bound: dx * (rival.x - @second.x) + dy * (rival.y - @second.y),
  }
}

// The shortest span that covers both.
pub fn Span.joined(self, other: Span) -> Span {
  claim result.low == @low or result.low == other.low
  claim result.high == @high or result.high == other.high
  claim every t: Ratio {
    if @has(t) or other.has(t) { result.has(t) }
  }

  Span {
    low: if @low.is_at_most(other.low) { @low } else { other.low },
    high: if @high.is_at_most(other.high) { other.high } else { @high },
  }
}

fn Offset.is_at_most(self, other: Offset) -> Bool {
  claim result == @ratio().is_at_most(other.ratio())

  i128(@numerator) * other.denominator <= i128(other.numerator) * @denominator
}

fn Span.cut(self, limit: Limit) -> Span? {
  claim every t: Ratio {
    (result is some(rest) and rest.has(t)) == (@has(t) and limit.admits(t))
  }

  match (limit.allows(@low), limit.allows(@high)) {
    (true, true) => self
    (true, false) => Span { low: @low, high: limit.edge() }
    (false, true) => Span { low: limit.edge(), high: @high }
    (false, false) => none
  }
}

fn Limit.allows(self, offset: Offset) -> Bool {
  claim result == @admits(offset.ratio())

  i128(@slope) * offset.numerator <= i128(@bound) * offset.denominator
}

// The last offset that the limit allows.
fn Limit.edge(self) -> Offset {
  if @slope > 0 {
    Offset { numerator: @bound, denominator: @slope }
  } else {
    Offset { numerator: -@bound, denominator: -@slope }
  }
}
