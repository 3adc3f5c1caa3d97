// Finds the straight stretches that make up the halfway line.
import ./bisector { Pair }
import ./plane { Position, Rectangle, Site }

// A straight part of the line, and the two points that are nearest all along it. The first group
// is on the left on the way from `start` to `end`, which are never the same place.
pub data Stretch { controls: Pair, start: Position, end: Position }

// Returns the stretches inside `area`, in no particular order. No two sites may be at one place.
pub fn find_stretches(sites: [Site], area: Rectangle) -> List<Stretch> {
  var stretches = List<Stretch>()
  seconds = sites.filter(site => site.group is :second)
  for first in sites.filter(site => site.group is :first) {
    for second in seconds {
      pair = Pair { first: first.at, second: second.at }
      span = pair.controlled_span(sites, area) else continue
      (start, end) = (pair.position(span.low), pair.position(span.high))
      if start != end { stretches.push(Stretch { controls: pair, start, end }) }
    }
  }

  stretches
}
