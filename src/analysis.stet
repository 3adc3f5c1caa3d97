// Puts the steps together: from a survey to its halfway line and the groups' areas.
import ./areas { Shares }
import ./bisector { Pair }
import ./fraction { Fraction }
import ./stretch_search { Stretch }
import ./lines { Line }
import ./meaning { Place }
import ./plane { Group, Point, Rectangle }
import ./survey { Islets, Survey }
import ./area_formula

// `lines` has each stretch once, and `overlapping` has the further loops that those stretches make.
// `labels` names the coastal points that the division was drawn from.
// `corner_owner` has the waters along the east edge, just north of the southeast corner.
pub type Division {
  pub readonly area: Rectangle,
  pub readonly lines: List<Line>,
  pub readonly overlapping: List<Line>,
  pub readonly shares: Shares,
  pub readonly corner_owner: Group,
  pub readonly labels: Map<Point, List<Text>>,
} where every line in lines { line.is_closed() or line.runs_edge_to_edge(area) }
  claim @shares.add_up_to(@area)

// As in "Calf/b = Holm/d", where two points share a position.
pub fn Division.names_at(self, at: Point) -> Text { @labels[at].join(" = ") }

pub fn divide(coasts: Survey, area: Rectangle) -> Division {
  claim result.area == area and result.shares.add_up_to(area)
  claim every group: Group {
    result.shares.of(group).equals(area_formula.area_of(group, result.lines, coasts.sites(), area))
  }

  // All that's on a line is halfway, and all that's halfway is on a line.
  claim every line in result.lines {
    every stretch in line.stretches { stretch.is_exact(coasts.sites(), area) }
  }

  claim every pair: Pair {
    if stretch_search.needs_stretch(pair, coasts.sites(), area) {
      any line in result.lines {
        any stretch in line.stretches { stretch.controls == pair }
      }
    }
  }

  // No stretch is listed twice, and no pair of points has two.
  claim every one: Stretch, other: Stretch {
    if lines.times_listed(one, result.lines) > 0 and other.controls == one.controls {
      lines.times_listed(other, result.lines) == Int(other == one)
    }
  }

  // A part of the line that has no loose end is reported as closed loops.
  claim every line in result.lines {
    line.closes_unless_loose(result.lines.flat_map(each => each.stretches))
  }

  // A further loop adds nothing to the line.
  claim every ring in result.overlapping {
    ring.is_closed()
      and every stretch in ring.stretches { lines.times_listed(stretch, result.lines) > 0 }
  }

  claim (result.corner_owner == :first) == area_formula.has_corner(:first, coasts.sites(), area)
  claim identical(result.labels, coasts.labels())

  sites = coasts.sites()
  stretches = stretch_search.find_stretches(sites, area)
  traced = lines.join(stretches)
  proof lines.joining_leaves_loose_ends_alone(traced, stretches)
  Division {
    area,
    lines: traced,
    overlapping: lines.overlapping_loops(traced),
    shares: areas.measure(traced, sites, area),
    corner_owner: areas.corner_owner(:first, sites, area),
    labels: coasts.labels(),
  }
}

// What becomes of the division if islets are ignored. `moved` is the area that changes sides.
pub data Influence { islets: Islets, without: Division, moved: Fraction }
  where not moved.numerator.negative

// Ignoring islets brings their group nearer to no place. So area only changes sides one way, and
// the group's net loss is all of it.
pub fn influence(islets: Islets, coasts: Survey, before: Division) -> Influence {
  spec loser = islets.group
  spec gainer = islets.group.other()
  claim result.islets == islets and result.without == divide(coasts.without(islets), before.area)

  // The area that changes sides is both what the one group loses and what the other gains.
  claim before.shares.of(loser).is_sum(result.moved, result.without.shares.of(loser))
  claim result.without.shares.of(gainer).is_sum(result.moved, before.shares.of(gainer))

  without = divide(coasts.without(islets), before.area)
  moved = before.shares.of(islets.group).sub(without.shares.of(islets.group))
  proof fraction.loss_is_gain(
    before.area.square_meters(),
    moved,
    before.shares.of(loser),
    before.shares.of(gainer),
    without.shares.of(loser),
    without.shares.of(gainer),
  )
  Influence { islets, without, moved }
}

// No place goes over to the ignored islets' group, and none leaves the other.
pub proof fn waters_move_one_way(islets: Islets, coasts: Survey, place: Place) {
  spec all = coasts.sites()
  spec kept = coasts.without(islets).sites()
  claim if place.belongs_to(islets.group, kept) { place.belongs_to(islets.group, all) }
  claim if place.belongs_to(islets.group.other(), all) {
    place.belongs_to(islets.group.other(), kept)
  }

  prove every site in kept { all.has(site) }
  prove every site in all { site.group == islets.group or kept.has(site) }
}
