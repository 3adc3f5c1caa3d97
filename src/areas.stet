// Measures, exactly, how the halfway line shares out the study area.
import ./fraction { Fraction }
import ./stretch_search { Stretch }
import ./lines { Line }
import ./plane { Group, Point, Position, Rectangle, Site }
import ./ratio { Ratio }
import ./area_formula

// Square meters for each group.
pub data Shares { first: Fraction, second: Fraction }
  where not first.numerator.negative, not second.numerator.negative

pub fn Shares.of(self, group: Group) -> Fraction {
  match group {
    :first => @first
    :second => @second
  }
}

pub spec fn Shares.add_up_to(self, area: Rectangle) -> Bool {
  Fraction.whole((area.east - area.west) * (area.north - area.south)).is_sum(@first, @second)
}

// The two shares to the nearest part, if the study area has `parts` equal parts. Only the first is
// rounded, so that they still add up if both end in a half.
pub fn Shares.in_parts(self, parts: Int, area: Rectangle) -> [Int; 2] {
  claim result[0] + result[1] == parts
  claim @first.rounds_to(result[0], parts, area.square_meters())
  claim if @add_up_to(area) { @second.rounds_to(result[1], parts, area.square_meters()) } by {
    fraction.rest_is_rounded(@first, @second, area.square_meters(), parts, result[0])
  }

  first = @first.round(times: parts, per: area.square_meters())
  [first, parts - first]
}

// `traced` has to be the whole halfway line of these sites in this area. Each group's area is
// worked out from its own corner and edge, and the two have to fill the study area.
pub fn measure(traced: [Line], sites: [Site], area: Rectangle) -> Shares {
  proved require plane.are_apart(sites)
  claim result.add_up_to(area)
  claim every group: Group {
    result.of(group).equals(area_formula.area_of(group, traced, sites, area))
  }

  var first = starting_area(:first, sites, area)
  var both = first.add(starting_area(:second, sites, area))

  // Taken in the order of the line, much of each term's denominator cancels with the next one's.
  // In `both` all of it does, so that's far quicker to keep than the second group's own sum.
  for i, line in traced {
    spec own = area_formula.area_of(:first, traced[..i], sites, area)
    spec other = area_formula.area_of(:second, traced[..i], sites, area)

    invariant first.equals(own) and both.equals(own.plus(other))

    for j, stretch in line.stretches {
      spec own_so_far = area_formula.along(line.stretches[..j], own, :first, area)
      spec other_so_far = area_formula.along(line.stretches[..j], other, :second, area)

      invariant first.equals(own_so_far) and both.equals(own_so_far.plus(other_so_far))

      proof ratio.sums_regroup(
        own_so_far,
        other_so_far,
        area_formula.added_by(stretch, :first, area),
        area_formula.added_by(stretch, :second, area),
      )
      term = correction(:first, stretch, area)
      first = first.add(term)
      both = both.add(term.add(correction(:second, stretch, area)))
    }
  }

  if not both.is_exactly(area.square_meters()) { panic("the groups' waters fill the study area") }
  second = Fraction.whole(area.square_meters()).sub(first)
  proof fraction.rest_is_other_part(
    both,
    first,
    second,
    area.square_meters(),
    area_formula.area_of(:first, traced, sites, area),
    area_formula.area_of(:second, traced, sites, area),
  )
  Shares { first, second }
}

// All of the area if the group has the southern end of its east edge, and otherwise none.
fn starting_area(group: Group, sites: [Site], area: Rectangle) -> Fraction {
  proved require plane.are_apart(sites)
  claim result.equals(area_formula.area_of(group, [], sites, area))

  Fraction.whole(if corner_owner(group, sites, area) == group { area.square_meters() } else { 0 })
}

// Who has the southern end of the east edge, on a group's view of the map. A tie goes to the point
// that's nearer just north of that corner, and then just west of there.
pub fn corner_owner(viewer: Group, sites: [Site], area: Rectangle) -> Group {
  proved require plane.are_apart(sites)
  claim (result == viewer) == area_formula.has_corner(viewer, sites, area)

  view = area.seen_by(viewer)
  nearest = sites.min_by(site => rank_at_corner(site.at.seen_by(viewer), view))
    else panic("a survey always has a point")

  nearest.group
}

fn rank_at_corner(point: Point, view: Rectangle) -> (Int, Int, Int) {
  (point.squared_distance(Point { x: view.east, y: view.south }), -point.y, point.x)
}

// By Green's theorem, a group's area is the integral of (x - west) dy around its waters. Of the
// study area's edges only the east one adds to that, and `measure` starts as if it had one owner.
// This is a stretch's own part of the integral, plus the change of owner that it makes there.
fn correction(group: Group, stretch: Stretch, area: Rectangle) -> Fraction {
  claim result.equals(area_formula.added_by(stretch, group, area))

  (start, end, view) =
    (stretch.start.seen_by(group), stretch.end.seen_by(group), area.seen_by(group))
  if start.x.is_exactly(view.east) and end.x.is_exactly(view.east) { return Fraction.whole(0) }

  mean_x = start.x.add(end.x).mul(Fraction(1, 2)).sub(Fraction.whole(view.west))
  mean_x.mul(end.y.sub(start.y)).add(handed_over(end, view)).sub(handed_over(start, view))
}

// Where the line meets the east edge, the edge's part of the integral from there northward.
fn handed_over(place: Position, view: Rectangle) -> Fraction {
  claim result.equals(area_formula.band_north_of(place, view))

  if place.x.is_exactly(view.east) and not place.y.is_exactly(view.south) {
    Fraction.whole(view.north).sub(place.y).mul(Fraction.whole(view.width()))
  } else {
    Fraction.whole(0)
  }
}
