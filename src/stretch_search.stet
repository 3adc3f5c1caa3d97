// Finds the straight stretches that make up the halfway line.
import random
import ./bisector { Pair, Span }
import ./meaning { Place }
import ./patches { Patch }
import ./plane { Point, Position, Rectangle, Site }
import ./ratio { Ratio }
import ./walks { Step }

part proofs/stretch_search

// A straight part of the line, and the two points that are nearest all along it. The first group
// is on the left on the way from `start` to `end`, which are never the same place.
pub data Stretch { controls: Pair, start: Position, end: Position }

pub Stretch is Step {
  Place = Position
  fn origin(self) -> read Position { @start }
  fn destination(self) -> read Position { @end }
  fn starts_west_of(self, other: Stretch) -> Bool { @start.is_before(other.start) }
}

// The part of a pair's span that's in one patch.
data Piece { pair: Pair, span: Span }

// Whether a place is on the pair's bisector, between the stretch's ends.
pub spec fn Stretch.covers(self, place: Place) -> Bool {
  place.remoteness(@controls.first) == place.remoteness(@controls.second)
    and Place.of(@start).precedes(place, @controls)
    and place.precedes(Place.of(@end), @controls)
}

// Both ends are halfway, and the stretch covers exactly the places in the area that its points
// control.
pub spec fn Stretch.is_exact(self, sites: [Site], area: Rectangle) -> Bool {
  opaque
  @covers(Place.of(@start)) and @covers(Place.of(@end)) and every place: Place {
    @covers(place) == (place.is_in(area) and place.is_halfway(@controls, sites))
  }
}

// Whether a pair controls more than a single place in the area.
pub spec fn needs_stretch(pair: Pair, sites: [Site], area: Rectangle) -> Bool {
  opaque
  any one: Place, other: Place {
    not one.precedes(other, pair)
      and one.is_in(area)
      and one.is_halfway(pair, sites)
      and other.is_in(area)
      and other.is_halfway(pair, sites)
  }
}

// Returns the stretches inside `area`, in no particular order. `few_sites` only affects the speed.
pub fn find_stretches(sites: [Site], area: Rectangle, few_sites: Int = 12) -> List<Stretch> {
  proved require plane.are_apart(sites)
  claim every stretch in result { stretch.is_exact(sites, area) }
  claim result.all_distinct(stretch => stretch.controls)
  claim every pair: Pair {
    if needs_stretch(pair, sites, area) {
      any stretch in result { stretch.controls == pair }
    }
  }

  spans = find_spans(sites, area, few_sites)
  var stretches = List<Stretch>()
  for pair, span in spans {
    invariant every stretch in stretches { not _rest.has(stretch.controls) }

    stretch = Stretch {
      controls: pair,
      start: pair.position(span.low),
      end: pair.position(span.high),
    }

    proof stretch_of_span(stretch, span, sites, area)
    if stretch.start != stretch.end { stretches.push(stretch) }
  }

  stretches
}

fn find_spans(sites: [Site], area: Rectangle, few_sites: Int) -> Map<Pair, Span> {
  claim every pair, span in result { is_whole_span(pair, span, sites, area) }
  claim every pair: Pair {
    if needs_stretch(pair, sites, area) { result.has(pair) }
  }

  pieces = find_pieces(sites, area, few_sites)
  spans = merge(pieces)
  proof merged_spans_are_whole(pieces, spans, sites, area)
  spans
}

fn find_pieces(sites: [Site], area: Rectangle, few_sites: Int) -> List<Piece> {
  claim every pair: Pair, t: Ratio {
    some_piece_has(result, pair, t) == controls(pair, t, sites, area)
  }

  whole = Patch { area, sites: shuffled(sites) }
  var pieces = List<Piece>()
  parts = whole.divide(few_sites)
  for index, patch in parts {
    invariant every pair: Pair, t: Ratio {
      some_piece_has(pieces, pair, t)
        == any done in parts[..index] { done.holds(pair.place(t), pair) }
    }

    search(patch, edit pieces)
  }

  pieces
}

// In a random order, the first few sites rule out most pairs. In a coast's own order they don't.
fn shuffled(sites: [Site]) -> List<Site> {
  claim every place: Place, pair: Pair {
    place.is_halfway(pair, result) == place.is_halfway(pair, sites)
  }

  var mixed = copy sites, rng = random.new(0)
  rng.shuffle(edit mixed)
  mixed
}

// Adds the piece of each pair that has one in this patch.
fn search(patch: Patch, edit pieces: List<Piece>) {
  claim every pair: Pair, t: Ratio {
    some_piece_has(pieces, pair, t)
      == (some_piece_has(old pieces, pair, t) or patch.holds(pair.place(t), pair))
  }

  (firsts, seconds) = (patch.points_of(:first), patch.points_of(:second))
  for i, first in firsts {
    invariant every pair: Pair, t: Ratio {
      some_piece_has(pieces, pair, t)
        == (some_piece_has(old pieces, pair, t)
          or (patch.holds(pair.place(t), pair) and firsts[..i].has(pair.first)))
    }

    spec earlier = pieces
    for j, second in seconds {
      invariant every pair: Pair, t: Ratio {
        some_piece_has(pieces, pair, t)
          == (some_piece_has(earlier, pair, t)
            or (patch.holds(pair.place(t), pair)
              and pair.first == first
              and seconds[..j].has(pair.second)))
      }

      pair = Pair { first, second }
      if pair.controlled_span(patch.sites, patch.area) is some(span) {
        pieces.push(Piece { pair, span })
      }
    }
  }
}

// A pair's span may cross several patches. This puts its pieces back together.
fn merge(pieces: [Piece]) -> Map<Pair, Span> {
  claim are_merged(pieces, result)

  var spans = Map<Pair, Span>()
  for index, piece in pieces {
    invariant are_merged(pieces[..index], spans)

    spans[piece.pair] = piece.span.joined(spans.get(piece.pair) else piece.span)
  }

  spans
}
