part of stretch_search

spec fn controls(pair: Pair, t: Ratio, sites: [Site], area: Rectangle) -> Bool {
  opaque
  pair.place(t).is_in(area) and pair.place(t).is_halfway(pair, sites)
}

spec fn is_whole_span(pair: Pair, span: Span, sites: [Site], area: Rectangle) -> Bool {
  opaque
  every t: Ratio { span.has(t) == controls(pair, t, sites, area) }
}

spec fn some_piece_has(pieces: [Piece], pair: Pair, t: Ratio) -> Bool {
  any piece in pieces { piece.pair == pair and piece.span.has(t) }
}

// Each span covers its pair's pieces, and reaches no further than they do.
spec fn are_merged(pieces: [Piece], spans: Map<Pair, Span>) -> Bool {
  covers_all = every pair: Pair, t: Ratio {
    if some_piece_has(pieces, pair, t) { spans.get(pair) is some(span) and span.has(t) }
  }

  covers_all and every pair, span in spans {
    some_piece_has(pieces, pair, span.low.ratio())
      and some_piece_has(pieces, pair, span.high.ratio())
  }
}

// A pair that controls both ends of a span controls all of it.
proof fn controls_between(pair: Pair, span: Span, t: Ratio, sites: [Site], area: Rectangle) {
  require controls(pair, span.low.ratio(), sites, area),
    controls(pair, span.high.ratio(), sites, area)
  claim if span.has(t) { controls(pair, t, sites, area) }

  if span.has(t) {
    bisector.inside_between(pair, span, t, area)
    prove every site in sites { pair.holds_off(site.at, t) } by {
      bisector.no_nearer_between(pair, span, t, site.at)
    }
  }
}

proof fn merged_spans_are_whole(
  pieces: [Piece],
  spans: Map<Pair, Span>,
  sites: [Site],
  area: Rectangle,
) {
  require are_merged(pieces, spans)
  require every pair: Pair, t: Ratio {
    some_piece_has(pieces, pair, t) == controls(pair, t, sites, area)
  }

  claim every pair, span in spans { is_whole_span(pair, span, sites, area) }
  claim every pair: Pair {
    if needs_stretch(pair, sites, area) { spans.has(pair) }
  }

  prove every pair, span in spans { is_whole_span(pair, span, sites, area) } by {
    prove every t: Ratio { span.has(t) == controls(pair, t, sites, area) } by {
      controls_between(pair, span, t, sites, area)
    }
  }

  prove every pair: Pair, place: Place {
    if place.is_in(area) and place.is_halfway(pair, sites) { spans.has(pair) }
  } by {
    equidistant_is_on_bisector(place, pair)
    place_at_offset(place, pair, offset_of(place, pair), sites, area)
  }
}

// The offset of a place on a pair's bisector.
spec fn offset_of(place: Place, pair: Pair) -> Ratio {
  opaque
  (east, north) = (pair.first.y - pair.second.y, pair.second.x - pair.first.x)
  (dx, dy) = (place.x - pair.first.x * place.scale, place.y - pair.first.y * place.scale)
  Ratio {
    numerator: 2 * (east * dx + north * dy),
    denominator: (east * east + north * north) * place.scale,
  }
}

proof fn equidistant_is_on_bisector(place: Place, pair: Pair) {
  claim if place.remoteness(pair.first) == place.remoteness(pair.second) {
    place.is_same(pair.place(offset_of(place, pair)))
  }
}

proof fn same_place_has_same_distance(p: Place, q: Place, point: Point) {
  require p.is_same(q)
  claim p.remoteness(point) * (q.scale * q.scale) == q.remoteness(point) * (p.scale * p.scale)
}

proof fn same_place_has_same_order(p: Place, q: Place, a: Point, b: Point) {
  require p.is_same(q)
  claim (p.remoteness(a) <= p.remoteness(b)) == (q.remoteness(a) <= q.remoteness(b))

  same_place_has_same_distance(p, q, a)
  same_place_has_same_distance(p, q, b)  // Both distances are scaled by the same factor.
}

proof fn same_place_is_in_same_area(p: Place, q: Place, area: Rectangle) {
  require p.is_same(q)
  claim p.is_in(area) == q.is_in(area)
}

// All that matters about a place can be read from its offset.
proof fn place_at_offset(place: Place, pair: Pair, t: Ratio, sites: [Site], area: Rectangle) {
  require place.is_same(pair.place(t))
  claim place.remoteness(pair.first) == place.remoteness(pair.second)
  claim (place.is_in(area) and place.is_halfway(pair, sites)) == controls(pair, t, sites, area)

  other = pair.place(t)
  same_place_is_in_same_area(place, other, area)
  prove every a: Point, b: Point {
    (place.remoteness(a) <= place.remoteness(b)) == (other.remoteness(a) <= other.remoteness(b))
  } by {
    same_place_has_same_order(place, other, a, b)
  }
}

proof fn places_follow_offsets(pair: Pair, p: Place, t: Ratio, q: Place, u: Ratio) {
  require p.is_same(pair.place(t)), q.is_same(pair.place(u))
  claim p.precedes(q, pair) == t.is_at_most(u)

  same_place_has_same_progress(p, pair.place(t), pair)
  same_place_has_same_progress(q, pair.place(u), pair)
  progress_follows_offsets(pair, t, u)
  prove p.precedes(q, pair) == progress(p, pair).is_at_most(progress(q, pair))
}

spec fn progress(place: Place, pair: Pair) -> Ratio {
  opaque
  (east, north) = (pair.first.y - pair.second.y, pair.second.x - pair.first.x)
  Ratio { numerator: east * place.x + north * place.y, denominator: place.scale }
}

proof fn same_place_has_same_progress(p: Place, q: Place, pair: Pair) {
  require p.is_same(q)
  claim progress(p, pair).is_at_most(progress(q, pair))
  claim progress(q, pair).is_at_most(progress(p, pair))
}

proof fn progress_follows_offsets(pair: Pair, t: Ratio, u: Ratio) {
  claim progress(pair.place(t), pair).is_at_most(progress(pair.place(u), pair)) == t.is_at_most(u)

  (east, north) = (pair.first.y - pair.second.y, pair.second.x - pair.first.x)
  prove east * east + north * north > 0
  scaling_keeps_order(
    t.numerator * u.denominator,
    u.numerator * t.denominator,
    east * east + north * north,
  )
}

spec fn Stretch.has_ends_of(self, span: Span) -> Bool {
  Place.of(@start).is_same(@controls.place(span.low.ratio()))
    and Place.of(@end).is_same(@controls.place(span.high.ratio()))
}

proof fn covered_is_halfway(
  stretch: Stretch,
  span: Span,
  place: Place,
  sites: [Site],
  area: Rectangle,
) {
  require stretch.has_ends_of(span), is_whole_span(stretch.controls, span, sites, area)
  claim stretch.covers(place) == (place.is_in(area) and place.is_halfway(stretch.controls, sites))

  pair = stretch.controls
  t = offset_of(place, pair)
  equidistant_is_on_bisector(place, pair)
  if place.is_same(pair.place(t)) {
    place_at_offset(place, pair, t, sites, area)
    places_follow_offsets(pair, Place.of(stretch.start), span.low.ratio(), place, t)

    // With both ends, the place is between them just when its offset is in the span.
    places_follow_offsets(pair, place, t, Place.of(stretch.end), span.high.ratio())
  }
}

proof fn stretch_of_span(stretch: Stretch, span: Span, sites: [Site], area: Rectangle) {
  require stretch.has_ends_of(span), is_whole_span(stretch.controls, span, sites, area)
  claim stretch.is_exact(sites, area)
  claim if stretch.start == stretch.end { not needs_stretch(stretch.controls, sites, area) }

  (pair, start, end) = (stretch.controls, Place.of(stretch.start), Place.of(stretch.end))
  prove every place: Place {
    stretch.covers(place) == (place.is_in(area) and place.is_halfway(pair, sites))
  } by {
    covered_is_halfway(stretch, span, place, sites, area)
  }

  place_at_offset(start, pair, span.low.ratio(), sites, area)
  place_at_offset(end, pair, span.high.ratio(), sites, area)
  prove every p: Place, q: Place {
    p.precedes(q, pair) == progress(p, pair).is_at_most(progress(q, pair))
  }
}
