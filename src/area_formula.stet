// What "a group's area" means: the integral of (x - west) dy around its waters, on its own view of
// the map. That this is their area is Green's theorem, which isn't proved here. None of this runs.
import ./stretch_search { Stretch }
import ./lines { Line }
import ./plane { Group, Point, Position, Rectangle, Site }
import ./ratio { Ratio }

// The area on a group's side of the lines.
pub spec fn area_of(group: Group, traced: [Line], sites: [Site], area: Rectangle) -> Ratio {
  last = traced.last() else return Ratio.whole(
    if has_corner(group, sites, area) {
      (area.east - area.west) * (area.north - area.south)
    } else {
      0
    }
  )
  along(last.stretches, area_of(group, traced[..traced.size - 1], sites, area), group, area)
}

// The integral after these stretches, if it was `before` at their start.
pub spec fn along(stretches: [Stretch], before: Ratio, group: Group, area: Rectangle) -> Ratio {
  last = stretches.last() else return before
  along(stretches[..stretches.size - 1], before, group, area).plus(added_by(last, group, area))
}

// The trapezoid to a stretch's west, and the change of owner where it meets the east edge. One
// that runs along that edge has no waters beyond it, and so divides nothing.
pub spec fn added_by(stretch: Stretch, group: Group, area: Rectangle) -> Ratio {
  opaque
  (start, end) = (stretch.start.seen_by(group), stretch.end.seen_by(group))
  view = area.seen_by(group)
  east = Ratio.whole(view.east)
  if start.x.equals(east) and end.x.equals(east) { return Ratio.whole(0) }

  middle = start.x.ratio().plus(end.x.ratio()).times(Ratio { numerator: 1, denominator: 2 })
  trapezoid = middle.minus(Ratio.whole(view.west)).times(end.y.ratio().minus(start.y.ratio()))
  trapezoid.plus(band_north_of(end, view)).minus(band_north_of(start, view))
}

// The part of the study area that's north of a place on its east edge. The edge's southern end is
// left to `has_corner`.
pub spec fn band_north_of(place: Position, view: Rectangle) -> Ratio {
  opaque
  if place.x.equals(Ratio.whole(view.east)) and not place.y.equals(Ratio.whole(view.south)) {
    Ratio.whole(view.north).minus(place.y.ratio()).times(Ratio.whole(view.east - view.west))
  } else {
    Ratio.whole(0)
  }
}

// Whether a group has the point that's nearest to the southern end of its east edge.
pub spec fn has_corner(group: Group, sites: [Site], area: Rectangle) -> Bool {
  opaque
  any own in sites {
    own.group == group and every rival in sites {
      not wins_corner(rival.at.seen_by(group), own.at.seen_by(group), area.seen_by(group))
    }
  }
}

// A tie goes to the point that's nearer just north of the corner, and then just west of there.
pub spec fn wins_corner(one: Point, other: Point, view: Rectangle) -> Bool {
  corner = Point { x: view.east, y: view.south }
  lead = other.squared_distance(corner) - one.squared_distance(corner)
  if lead != 0 { lead > 0 } else if one.y != other.y { one.y > other.y } else { one.x < other.x }
}
