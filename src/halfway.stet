// Finds the straight stretches that make up the halfway line.
import random
import ./bisector { Pair, Span }
import ./patches { Patch }
import ./plane { Position, Rectangle, Site }

// A straight part of the line, and the two points that are nearest all along it. The first group
// is on the left on the way from `start` to `end`, which are never the same place.
pub data Stretch { controls: Pair, start: Position, end: Position }

// Returns the stretches inside `area`, in no particular order. No two sites may be at one place.
// `few_sites` only affects the speed.
pub fn find_stretches(sites: [Site], area: Rectangle, few_sites: Int = 12) -> List<Stretch> {
  var stretches = List<Stretch>()
  for pair, span in find_spans(sites, area, few_sites) {
    (start, end) = (pair.position(span.low), pair.position(span.high))
    if start != end { stretches.push(Stretch { controls: pair, start, end }) }
  }

  stretches
}

fn find_spans(sites: [Site], area: Rectangle, few_sites: Int) -> Map<Pair, Span> {
  // In a random order, the first few sites rule out most pairs. In a coast's own order they don't.
  var shuffled = copy sites, rng = random.new(0)
  rng.shuffle(edit shuffled)

  var spans = Map<Pair, Span>()
  whole = Patch { area, sites: shuffled }
  for patch in whole.divide(few_sites) { search(patch, edit spans) }
  spans
}

fn search(patch: Patch, edit spans: Map<Pair, Span>) {
  seconds = patch.sites.filter(site => site.group is :second)
  for first in patch.sites.filter(site => site.group is :first) {
    for second in seconds {
      add_span(Pair { first: first.at, second: second.at }, patch, edit spans)
    }
  }
}

// A pair's span may cross several patches, each of which adds its piece.
fn add_span(pair: Pair, patch: Patch, edit spans: Map<Pair, Span>) {
  piece = pair.controlled_span(patch.sites, patch.area) else return
  spans[pair] = if spans.get(pair) is some(known) { known.joined(piece) } else { piece }
}
