// What "halfway" means. The other modules' claims are stated in these terms, and none of this runs.
import ./bisector { Pair }
import ./plane { Group, Point, Position, Rectangle, Site }

// Any place whose coordinates are fractions: (x / scale, y / scale), with numbers of any size.
pub spec data Place { x: Int, y: Int, scale: Int } where scale > 0

// The squared distance to a point, times the square of the scale.
pub spec fn Place.remoteness(self, point: Point) -> Int {
  opaque
  (dx, dy) = (@x - point.x * @scale, @y - point.y * @scale)
  dx * dx + dy * dy
}

pub spec fn Place.is_in(self, area: Rectangle) -> Bool {
  opaque
  area.west * @scale <= @x <= area.east * @scale
    and area.south * @scale <= @y <= area.north * @scale
}

pub spec fn Place.has_none_nearer(self, point: Point, sites: [Site]) -> Bool {
  every site in sites { @remoteness(point) <= @remoteness(site.at) }
}

// The pair is a point of each group, they're equally far from this place, and no point is nearer.
pub spec fn Place.is_halfway(self, pair: Pair, sites: [Site]) -> Bool {
  sites.has(Site { at: pair.first, group: :first })
    and sites.has(Site { at: pair.second, group: :second })
    and @remoteness(pair.first) == @remoteness(pair.second)
    and @has_none_nearer(pair.first, sites)
}

// Whether a group has a point that's at least as near to this place as all of the other group's.
pub spec fn Place.belongs_to(self, group: Group, sites: [Site]) -> Bool {
  opaque
  any own in sites {
    own.group == group and every rival in sites {
      rival.group == group or @remoteness(own.at) <= @remoteness(rival.at)
    }
  }
}

pub spec fn Place.of(position: Position) -> Place {
  opaque
  (x, y) = (position.x, position.y)
  Place {
    x: x.numerator.value() * y.denominator.value(),
    y: y.numerator.value() * x.denominator.value(),
    scale: x.denominator.value() * y.denominator.value(),
  }
}

pub spec fn Place.is_same(self, other: Place) -> Bool {
  opaque
  @x * other.scale == other.x * @scale and @y * other.scale == other.y * @scale
}

// Whether this place comes no later than the other, going between the pair with its first point on
// the left.
pub spec fn Place.precedes(self, other: Place, pair: Pair) -> Bool {
  opaque
  (east, north) = (pair.first.y - pair.second.y, pair.second.x - pair.first.x)
  (east * @x + north * @y) * other.scale <= (east * other.x + north * other.y) * @scale
}
