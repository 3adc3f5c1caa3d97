// Sorts borders into connected bodies of water, by sweeping a line across the map from west to
// east. Due south counts as west here, so a border that runs due north has its west side above it.
import graph { UnionFind }
import ./borders { Border, Course }
import ./plane { Position }
import ./walks { Step }

// A border that has no place between its ends. Both are indexes into the list of places.
pub data Link { from: Int, to: Int }

// The places are sorted from west to east, so their indexes compare as they do.
pub Link is Step {
  Place = Int
  fn origin(self) -> read Int { @from }
  fn destination(self) -> read Int { @to }
  fn starts_west_of(self, other: Link) -> Bool { @from < other.from }
}

// A body of water's links. The first is the southernmost of those at its westernmost place.
pub data Body { links: List<Link> }

// A border as the sweep meets it. The course leads from the place `west` to the place `east`.
data Segment { west: Int, east: Int, course: Course, has_water_above: Bool }

type Sweep {
  waiting: List<List<Segment>>,  // the segments that start at each place still to come
  reached: List<Segment> = [],   // those that have started, in that order
  crossing: List<Size> = [],     // which of those the sweep line crosses, from south to north
  bodies: UnionFind = UnionFind.new(),
}

// Borders are cut at every place that's on them, and parts that run opposite ways cancel out.
// `places` has to be sorted, and to have every place where a border ends or crosses another.
pub fn find(borders: [Border], places: [Position]) -> List<Body> {
  var sweep = Sweep.new(borders, places)
  for index, place in places { sweep.pass(index, place) }

  var links = Map<Size, List<Link>>()
  for index, body in sweep.bodies.labels(sweep.reached.size) {
    links.get_or_insert(body, []).push(sweep.reached[index].link())
  }

  links.values().map(own => Body { links: own })
}

fn Sweep.new(borders: [Border], places: [Position]) -> Sweep {
  var indexes = Map<Position, Int>(), waiting = List.filled(places.size, List<Segment>())
  for index, place in places { indexes[place] = index }
  for border in borders {
    (from, to) = (indexes[border.start], indexes[border.end])
    segment = Segment {
      west: min(from, to),
      east: max(from, to),
      course: if from < to { border.course } else { border.course.reversed() },
      has_water_above: from < to,
    }

    waiting[segment.west].push(segment)
  }

  Sweep { waiting }
}

// Ends the segments that are on this place, and puts those that leave it in their stead.
fn Sweep.pass(edit self, index: Int, place: Position) {
  low = @crossing.partition_point(id => @reached[id].course.side_of(place) > 0)
  var high = low
  while high < @crossing.size and @reached[@crossing[high]].course.side_of(place) == 0 {
    @postpone(@reached[@crossing[high]], until: index)
    @reached[@crossing[high]].east = index
    high += 1
  }

  leaving = @take_leaving(index)
  @crossing.replace_range(low, high, List.filled_by(leaving.size, i => @reached.size + i))
  @reached.extend(leaving)
  @join_across_water(low, low + leaving.size)
}

// Keeps for later any part of a segment that's east of a place on it.
fn Sweep.postpone(edit self, segment: Segment, until: Int) {
  if until < segment.east { @waiting[until].push(Segment { ..segment, west: until }) }
}

// The segments that leave a place, from south to north. Two that leave it together cancel out, for
// as far as the shorter goes.
fn Sweep.take_leaving(edit self, index: Int) -> List<Segment> {
  var candidates = @waiting[index].take(), leaving = List<Segment>()
  candidates.sort_with((a, b) => a.leftward_turn(b) > 0)
  for segment in candidates {
    if leaving.last() is some(last) and last.is_opposite(segment) {
      @postpone(last, until: segment.east)
      @postpone(segment, until: last.east)
      leaving.pop()
    } else {
      leaving.push(segment)
    }
  }

  leaving
}

// Along the sweep line, water lies between the first segment and the second, the third and the
// fourth, and so on. This joins each such pair that's new, after a change from `low` to `high`.
fn Sweep.join_across_water(edit self, low: Int, high: Int) {
  if @crossing.size % 2 != 0 { panic("the borders close up") }
  for at in low - low % 2..high by 2 {
    (below, above) = (@crossing[at], @crossing[at + 1])
    if not @reached[below].has_water_above or @reached[above].has_water_above {
      panic("every border has water on just one side")
    }

    _ = @bodies.union(below, above)
  }
}

// Positive if the other heads further to the left, and 0 if they're parallel.
fn Segment.leftward_turn(self, other: Segment) -> Int {
  @course.east * other.course.north - @course.north * other.course.east
}

fn Segment.is_opposite(self, other: Segment) -> Bool {
  @leftward_turn(other) == 0 and @has_water_above != other.has_water_above
}

fn Segment.link(self) -> Link {
  if @has_water_above { Link { from: @west, to: @east } } else { Link { from: @east, to: @west } }
}
