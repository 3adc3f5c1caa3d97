// Joins stretches end to end, into open lines and closed loops.
import ./stretch_search { Stretch }
import ./walks { Walk, leads }
import ./plane { Group, Position, Rectangle }

part proofs/lines

// Each stretch starts where the one before it ends. A line passes through no place twice, except
// that a loop ends where it starts, at its westernmost turning point.
pub type Line { pub readonly stretches: List<Stretch> }
  where stretches.size > 0,
    every i in 1..stretches.size { stretches[i - 1].end == stretches[i].start }

pub fn Line.start(self) -> Position { @stretches[0].start }
pub fn Line.end(self) -> Position { @stretches[@stretches.size - 1].end }
pub fn Line.is_closed(self) -> Bool { @start() == @end() }

pub fn Line.runs_edge_to_edge(self, area: Rectangle) -> Bool {
  area.has_on_edge(@start()) and area.has_on_edge(@end())
}

// The group whose waters are just inside a loop, or none for an open line.
pub fn Line.enclosed_group(self) -> Group? {
  if not @is_closed() { return none }

  // At its westernmost turning point, a loop always turns toward its inside.
  if turn(@stretches[@stretches.size - 1], @stretches[0], :first) > 0 { :first } else { :second }
}

pub spec fn times_listed(stretch: Stretch, lines: [Line]) -> Int {
  claim result >= 0
  claim (result > 0) == any line in lines { line.stretches.has(stretch) }

  lines.sum(line => line.stretches.count_of(stretch))
}

// How many more stretches leave a place than reach it.
pub spec fn surplus(place: Position, stretches: [Stretch]) -> Int {
  opaque
  stretches.count(stretch => stretch.start == place)
    - stretches.count(stretch => stretch.end == place)
}

// A line is only left open between two loose ends, where the stretches don't pair off.
pub spec fn Line.closes_unless_loose(self, stretches: [Stretch]) -> Bool {
  @is_closed() or (surplus(@start(), stretches) != 0 and surplus(@end(), stretches) != 0)
}

// Returns the open lines and then the loops, each from west to east.
pub fn join(stretches: [Stretch]) -> List<Line> {
  claim every stretch: Stretch { times_listed(stretch, result) == stretches.count_of(stretch) }
  claim every line in result { line.closes_unless_loose(stretches) }

  // Where lines cross, the way to go on is a choice. Keeping to one group's waters closes the loops
  // around that group's islets, so each group gets a turn.
  first_try = trace_all(stretches, :first)
  loops = first_try.filter(line => line.is_closed())
  unclosed = stretches_of(first_try.filter(line => not line.is_closed()))
  prove every stretch: Stretch {
    times_listed(stretch, loops) + unclosed.count_of(stretch) == stretches.count_of(stretch)
  } by {
    lines_are_closed_or_not(stretch, first_try)
  }

  proof loops_leave_loose_ends_alone(loops, unclosed, stretches)
  in_report_order(loops + trace_all(unclosed, :second))
}

// `join` uses each stretch once, so where loops around both groups share one, it only closes the
// first group's. This returns the second group's, from west to east.
pub fn overlapping_loops(joined: [Line]) -> List<Line> {
  claim every line in result {
    line.is_closed() and every stretch in line.stretches { times_listed(stretch, joined) > 0 }
  }

  // Loops can only share a stretch where lines meet, and on most maps none do.
  stretches = stretches_of(joined)
  if Set.of(stretches.map(stretch => stretch.start)).size == stretches.size { return [] }

  known = Set.of(joined)
  loops = trace_all(stretches, :second).filter(line => line.enclosed_group() == :second)
  in_report_order(loops.filter(line => not known.has(line)))
}

fn stretches_of(lines: [Line]) -> List<Stretch> {
  claim every stretch: Stretch { result.count_of(stretch) == times_listed(stretch, lines) }

  lines.flat_map(line => line.stretches)
}

fn in_report_order(take lines: List<Line>) -> List<Line> {
  claim every stretch: Stretch {
    times_listed(stretch, result) == times_listed(stretch, old lines)
  }

  claim every line in result { (old lines).has(line) }

  lines.sort_with((a, b) => is_before(a.stretches[0], b.stretches[0]))
  lines.sort_by(line => line.is_closed())
  lines
}

// The stretches, and which of them leave and reach each place.
type Network {
  stretches: List<Stretch>,
  exits: Map<Position, List<Int>>,
  arrivals: Map<Position, List<Int>>,
}
  claim every place: Position { (@exits.get(place) else []) == leaving(place, @stretches) }
  claim every place: Position {
    (@arrivals.get(place) else []) == reaching(place, @stretches)
  }

fn Network.new(take stretches: List<Stretch>) -> Network {
  claim is_permutation(result.stretches, old stretches)

  // Sorting makes the lines the same whatever order the stretches were found in.
  stretches.sort_with(is_before)
  var exits = Map<Position, List<Int>>(), arrivals = Map<Position, List<Int>>()
  for index, stretch in stretches {
    invariant every place: Position {
      (exits.get(place) else []) == leaving(place, stretches[..index])
    }

    invariant every place: Position {
      (arrivals.get(place) else []) == reaching(place, stretches[..index])
    }

    exits.get_or_insert(stretch.start, []).push(index)
    arrivals.get_or_insert(stretch.end, []).push(index)
  }

  Network { stretches, exits, arrivals }
}

fn trace_all(stretches: [Stretch], keeping_to: Group) -> List<Line> {
  claim every stretch: Stretch { times_listed(stretch, result) == stretches.count_of(stretch) }
  claim every line in result { line.closes_unless_loose(stretches) }

  network = Network(stretches)
  var lines = List<Line>(), is_used = List.filled(network.stretches.size, false)
  proof all_or_none_unused(network.stretches, is_used)

  // Open lines go first, so that none is entered in its middle. All that's left then is loops.
  entrances = network.entrances()
  for count, index in entrances {
    invariant every done in entrances[..count] { is_used[done] }

    // No walk makes a new entrance.
    invariant every place: Position {
      if surplus(place, network.stretches) <= 0 { network.unused_surplus(place, is_used) <= 0 }
    }

    network.follow(index, keeping_to, edit is_used, edit lines)
  }

  proof only_loops_are_left(network, is_used)
  for index in 0..is_used.size {
    invariant network.has_only_loops_left(is_used)
    invariant every done in 0..index { is_used[done] }

    network.follow(index, keeping_to, edit is_used, edit lines)
  }

  proof all_or_none_unused(network.stretches, is_used)
  proof order_leaves_loose_ends_alone(network.stretches, stretches)
  lines
}

// The stretches that come in from outside the study area: more leave their start than reach it.
fn Network.entrances(self) -> List<Int> {
  claim every index in result { @is_entrance(index) }
  claim every index in 0..@stretches.size {
    if @is_entrance(index) { result.has(index) }
  }

  var entrances = List<Int>()
  prove every index, stretch in @stretches {
    leaving(stretch.start, @stretches).has(index) and @exits.has(stretch.start)
  }

  for place, exits in @exits {
    invariant every index, stretch in @stretches {
      if @is_entrance(index) { entrances.has(index) or _rest.has(stretch.start) }
    }

    prove surplus(place, @stretches) == exits.size - (@arrivals.get(place) else []).size
    if exits.size > (@arrivals.get(place) else []).size { entrances.extend(exits) }
  }

  entrances
}

// Walks from a stretch until no unused one goes on, and cuts off a loop whenever the walk comes
// back to a place.
fn Network.follow(
  self,
  first: Int,
  keeping_to: Group,
  edit is_used: [Bool],
  edit lines: List<Line>,
) {
  proved require @accounts_for(is_used, lines, [])
  proved require @has_no_new_loose_end(is_used, lines)
  proved require @is_entrance(first) or @has_only_loops_left(is_used)
  claim @accounts_for(is_used, lines, [])
  claim @has_no_new_loose_end(is_used, lines)
  claim if @has_only_loops_left(old is_used) { @has_only_loops_left(is_used) }
  claim every place: Position {
    if @unused_surplus(place, old is_used) <= 0 { @unused_surplus(place, is_used) <= 0 }
  }

  claim every index in 0..is_used.size {
    if index == first or (old is_used)[index] { is_used[index] }
  }

  if is_used[first] { return }

  var walk = Walk<Stretch>(), index = first
  spec origin = @stretches[first].start
  loop {
    invariant is_used.get(index) == false and is_used.size == @stretches.size
    invariant leads(walk.path, origin, @stretches[index].start)
    invariant @has_walked(old is_used, is_used, origin, @stretches[index].start)
    invariant every line in lines { line.closes_unless_loose(@stretches) }
    invariant @accounts_for(is_used, lines, walk.path)
    invariant index == first or is_used[first]

    stretch = @stretches[index]
    proof using_removes_one(@stretches, is_used, index)
    is_used[index] = true
    if walk.add(stretch) is some(ring) { lines.push(Line { stretches: ring }) }
    index = @sharpest_exit(stretch, keeping_to, is_used) else break
  }

  if not walk.path.is_empty() { lines.push(Line { stretches: walk.path }) }
}

// Of the unused stretches that go on from `arrival`, the one that turns most toward a group's side.
fn Network.sharpest_exit(self, arrival: Stretch, toward: Group, is_used: [Bool]) -> Int? {
  proved require is_used.size == @stretches.size
  claim match result {
    some(exit) => is_used.get(exit) == false and @stretches[exit].start == arrival.end
    none => @unused_surplus(arrival.end, is_used) <= 0
  }

  var exits = (@exits.get(arrival.end) else []).filter(index => not is_used[index])
  rivals = (@arrivals.get(arrival.end) else []).filter(index => not is_used[index])
  prove @unused_surplus(arrival.end, is_used) == exits.size - rivals.size by {
    unused_by_index(@stretches, is_used, arrival.end)
  }

  exits.sort_with((a, b) => is_sharper(arrival, @stretches[a], @stretches[b], toward))
  exit = try exits.first()

  // Where more stretches reach the study area's edge than go on from it, one line has to end. It's
  // the one that would otherwise take an exit from a sharper turn, which may be part of a loop.
  gives_way = rivals.size >= exits.size
    and rivals.any(
      rival => is_sharper(@stretches[exit], @stretches[rival], arrival, toward.other())
    )
  if gives_way { none } else { exit }
}

fn is_sharper(arrival: Stretch, a: Stretch, b: Stretch, toward: Group) -> Bool {
  (a_turn, b_turn) = (turn(arrival, a, toward), turn(arrival, b, toward))
  if a_turn == b_turn { turn(b, a, toward) > 0 } else { a_turn > b_turn }
}

// 1 if going from one heading to the next turns toward a group's side, -1 if away and 0 if neither.
fn turn(from: Stretch, to: Stretch, toward: Group) -> Int {
  (a, b) = (from.controls.heading(), to.controls.heading())
  leftward = (a.0 * b.1 - a.1 * b.0).sign()
  match toward {
    :first => leftward
    :second => -leftward
  }
}

fn is_before(a: Stretch, b: Stretch) -> Bool {
  if a.start == b.start { a.end.is_before(b.end) } else { a.start.is_before(b.start) }
}
