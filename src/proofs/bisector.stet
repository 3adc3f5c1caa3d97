part of bisector

spec fn Limit.admits(self, t: Ratio) -> Bool {
  opaque
  @slope * t.numerator <= @bound * t.denominator
}

// A limit admits the offsets on one side of its edge, or else all or none of them.
proof fn limit_is_one_sided(limit: Limit, t: Ratio) {
  about limit.admits(t)
  claim if limit.slope > 0 {
    limit.admits(t) == t.is_at_most(Ratio { numerator: limit.bound, denominator: limit.slope })
  }

  claim if limit.slope < 0 {
    limit.admits(t) == Ratio { numerator: -limit.bound, denominator: -limit.slope }.is_at_most(t)
  }

  claim if limit.slope == 0 { limit.admits(t) == (limit.bound >= 0) }
}

pub proof fn bisector_is_equidistant(pair: Pair, t: Ratio) {
  about pair.place(t)
  claim pair.place(t).remoteness(pair.first) == pair.place(t).remoteness(pair.second)
}

// A heading is at least a meter long, so an offset beyond `whole_map` is off the map.
proof fn whole_map_is_enough(pair: Pair, area: Rectangle, t: Ratio) {
  claim if pair.place(t).is_in(area) { whole_map.has(t) }

  reach = 4 * max_coordinate * t.denominator
  if pair.place(t).is_in(area) {
    prove -reach <= (pair.first.y - pair.second.y) * t.numerator <= reach
    prove -reach <= (pair.second.x - pair.first.x) * t.numerator <= reach
  }
}

proof fn linear_bound_holds_between(slope: Int, bound: Int, span: Span, t: Ratio) {
  require span.has(t)
  claim if slope * span.low.numerator <= bound * span.low.denominator
      and slope * span.high.numerator <= bound * span.high.denominator {
    slope * t.numerator <= bound * t.denominator
  }
}

pub proof fn inside_between(pair: Pair, span: Span, t: Ratio, area: Rectangle) {
  require span.has(t)
  require pair.place(span.low.ratio()).is_in(area), pair.place(span.high.ratio()).is_in(area)
  claim pair.place(t).is_in(area)

  (a, b) = (pair.first, pair.second)
  linear_bound_holds_between(a.y - b.y, 2 * area.east - a.x - b.x, span, t)
  linear_bound_holds_between(b.y - a.y, a.x + b.x - 2 * area.west, span, t)
  linear_bound_holds_between(b.x - a.x, 2 * area.north - a.y - b.y, span, t)
  linear_bound_holds_between(a.x - b.x, a.y + b.y - 2 * area.south, span, t)
}

pub spec fn Pair.holds_off(self, rival: Point, t: Ratio) -> Bool {
  @place(t).remoteness(@first) <= @place(t).remoteness(rival)
}

pub proof fn no_nearer_between(pair: Pair, span: Span, t: Ratio, rival: Point) {
  require span.has(t)
  require pair.holds_off(rival, span.low.ratio()), pair.holds_off(rival, span.high.ratio())
  claim pair.holds_off(rival, t)

  limit = pair.limit_from(rival)
  prove limit.admits(span.low.ratio()) and limit.admits(span.high.ratio())
  prove limit.admits(t)
}
