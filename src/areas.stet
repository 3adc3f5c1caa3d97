// Measures, exactly, how the halfway line shares out the study area.
import ./fraction { Fraction }
import ./halfway { Stretch }
import ./lines { Line }
import ./plane { Group, Point, Position, Rectangle, Site }

// Square meters for each group.
pub data Shares { first: Fraction, second: Fraction }
  where not first.numerator.negative, not second.numerator.negative

pub fn Shares.of(self, group: Group) -> Fraction {
  match group {
    :first => @first
    :second => @second
  }
}

pub spec fn Shares.add_up_to(self, area: Rectangle) -> Bool {
  Fraction.whole((area.east - area.west) * (area.north - area.south)).is_sum(@first, @second)
}

// The two shares to the nearest part, if the study area has `parts` equal parts. Only the first is
// rounded, so that they still add up if both end in a half.
pub fn Shares.in_parts(self, parts: Int, area: Rectangle) -> [Int; 2] {
  claim result[0] + result[1] == parts
  claim @first.rounds_to(result[0], parts, area.square_meters())
  claim if @add_up_to(area) { @second.rounds_to(result[1], parts, area.square_meters()) } by {
    fraction.rest_is_rounded(@first, @second, area.square_meters(), parts, result[0])
  }

  first = @first.round(times: parts, per: area.square_meters())
  [first, parts - first]
}

// `traced` has to be the whole halfway line of these sites in this area.
pub fn measure(traced: [Line], sites: [Site], area: Rectangle) -> Shares {
  claim result.add_up_to(area)

  whole = Fraction.whole(area.square_meters())

  // Taken in the order of the line, much of each term's denominator cancels with the next one's.
  var first = if southeast_owner(sites, area) is :first { whole } else { Fraction.whole(0) }
  for line in traced {
    for stretch in line.stretches { first = first.add(correction(stretch, area)) }
  }

  Shares { first, second: whole.sub(first) }
}

// The group that has the east edge's southern end. On a tie, that's the one that's nearer just
// north of the corner, and then just west of there.
fn southeast_owner(sites: [Site], area: Rectangle) -> Group {
  corner = Point { x: area.east, y: area.south }
  nearest = sites.min_by(site => (site.at.squared_distance(corner), -site.at.y, site.at.x))
    else panic("a survey always has a point")
  nearest.group
}

// By Green's theorem, the first group's area is the integral of (x - west) dy around its waters.
// Of the study area's edges only the east one adds to that, and `measure` starts as if it had one
// owner. This is a stretch's own part of the integral, plus the change of owner that it makes
// there.
fn correction(stretch: Stretch, area: Rectangle) -> Fraction {
  (start, end) = (stretch.start, stretch.end)
  if is_on_east_edge(start, area) and is_on_east_edge(end, area) { return Fraction.whole(0) }

  mean_x = start.x.add(end.x).mul(Fraction(1, 2)).sub(Fraction.whole(area.west))
  mean_x.mul(end.y.sub(start.y)).add(handed_over(end, area)).sub(handed_over(start, area))
}

// Where the line meets the east edge, the edge's part of the integral from there northward.
fn handed_over(place: Position, area: Rectangle) -> Fraction {
  if is_on_east_edge(place, area) and place.y != Fraction.whole(area.south) {
    Fraction.whole(area.north).sub(place.y).mul(Fraction.whole(area.width()))
  } else {
    Fraction.whole(0)
  }
}

fn is_on_east_edge(place: Position, area: Rectangle) -> Bool {
  place.x == Fraction.whole(area.east)
}
