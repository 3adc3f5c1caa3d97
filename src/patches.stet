// Divides the study area into patches that each have only a few points worth comparing, so that the
// search needn't try every pair. It never follows the line, and so has no way to miss a loop.
import ./bisector { Pair }
import ./meaning { Place }
import ./plane { Group, Point, Rectangle, Site }

part proofs/patches

// A part of the study area, and the sites that may be the nearest somewhere in it.
pub data Patch { area: Rectangle, sites: List<Site> }

pub spec fn Patch.holds(self, place: Place, pair: Pair) -> Bool {
  opaque
  place.is_in(@area) and place.is_halfway(pair, @sites)
}

pub fn Patch.points_of(self, group: Group) -> List<Point> {
  claim every at: Point { result.has(at) == @sites.has(Site { at, group }) }

  @sites.filter(site => site.group == group).map(site => site.at)
}

// Returns patches that together hold all of the line that's in this one. A patch isn't divided once
// it has `few_sites` or fewer.
pub fn Patch.divide(take self, few_sites: Int) -> List<Patch> {
  claim every place: Place, pair: Pair {
    (old self).holds(place, pair) == any part in result { part.holds(place, pair) }
  }

  budget = @search_cost()
  @divide_within(budget, few_sites)
}

// Halving doesn't always help: where many points are nearly tied, both halves keep all of them.
// So it may only take `budget` steps, at most what a search would take, and is undone if it didn't
// pay. Neither choice affects the line that's found.
fn Patch.divide_within(take self, budget: Int, few_sites: Int) -> List<Patch> {
  claim every place: Place, pair: Pair {
    (old self).holds(place, pair) == any part in result { part.holds(place, pair) }
  }

  cost = @search_cost()
  if cost == 0 { return [] }

  spare = min(budget, cost) - @sites.size
  if @sites.size <= few_sites or spare < 0 { return [self] }
  (low_area, high_area) = halves(@area) else return [self]

  (low, high) = (@narrowed_to(low_area), @narrowed_to(high_area))
  low_budget = share(spare, low.search_cost(), high.search_cost())
  parts =
    low.divide_within(low_budget, few_sites) + high.divide_within(spare - low_budget, few_sites)
  if parts.sum(part => part.search_cost()) < cost { parts } else { [self] }
}

// Roughly the steps that it takes to try every pair. A patch that lacks a group has no line in it.
fn Patch.search_cost(self) -> Int {
  if @has(:first) and @has(:second) { @sites.size * @sites.size } else { 0 }
}

fn Patch.has(self, group: Group) -> Bool { @sites.any(site => site.group == group) }

fn share(amount: Int, own_weight: Int, other_weight: Int) -> Int {
  if own_weight == 0 { 0 } else { Int(i128(amount) * own_weight / (own_weight + other_weight)) }
}

// Cuts across the longer side. A single square meter has no halves.
fn halves(area: Rectangle) -> (Rectangle, Rectangle)? {
  claim if result is some((low, high)) {
    every place: Place { place.is_in(area) == (place.is_in(low) or place.is_in(high)) }
  }

  middle = area.center()
  if area.width() > area.height() {
    (Rectangle { ..area, east: middle.x }, Rectangle { ..area, west: middle.x })
  } else if area.height() > 1 {
    (Rectangle { ..area, north: middle.y }, Rectangle { ..area, south: middle.y })
  } else {
    none
  }
}

fn Patch.narrowed_to(self, area: Rectangle) -> Patch {
  claim every place: Place, pair: Pair {
    result.holds(place, pair) == (place.is_in(area) and place.is_halfway(pair, @sites))
  }

  Patch { area, sites: unbeaten(unbeaten(@sites, :first, area), :second, area) }
}

// Leaves out the sites that the group's most central site beats throughout the area.
fn unbeaten(sites: [Site], group: Group, area: Rectangle) -> List<Site> {
  claim every place: Place, pair: Pair {
    if place.is_in(area) {
      place.is_halfway(pair, result) == place.is_halfway(pair, sites)
    }
  }

  center = area.center()
  champion =
    sites.min_by(site => (site.group != group, site.at.squared_distance(center))) else return []
  sites.filter(site => not is_nearer_throughout(champion.at, site.at, area))
}

// It's enough to look at the corner that most favors the rival.
fn is_nearer_throughout(champion: Point, rival: Point, area: Rectangle) -> Bool {
  claim every place: Place {
    if result and place.is_in(area) { place.remoteness(champion) < place.remoteness(rival) }
  } by {
    corner_decides(champion, rival, area, place)
  }

  corner = Point {
    x: if rival.x > champion.x { area.east } else { area.west },
    y: if rival.y > champion.y { area.north } else { area.south },
  }

  champion.squared_distance(corner) < rival.squared_distance(corner)
}
