// Joins stretches end to end, into open lines and closed loops.
import ./halfway { Stretch }
import ./plane { Group, Position }

part proofs/lines

// Each stretch starts where the one before it ends. A line passes through no place twice, except
// that a loop ends where it starts, at its westernmost turning point.
pub type Line { pub readonly stretches: List<Stretch> }
  where stretches.size > 0,
    every i in 1..stretches.size { stretches[i - 1].end == stretches[i].start }

pub fn Line.start(self) -> Position { @stretches[0].start }
pub fn Line.end(self) -> Position { @stretches[@stretches.size - 1].end }
pub fn Line.is_closed(self) -> Bool { @start() == @end() }

// The group whose waters are just inside a loop, or none for an open line.
pub fn Line.enclosed_group(self) -> Group? {
  if not @is_closed() { return none }

  // At its westernmost turning point, a loop always turns toward its inside.
  if turn(@stretches[@stretches.size - 1], @stretches[0], :first) > 0 { :first } else { :second }
}

pub spec fn times_listed(stretch: Stretch, lines: [Line]) -> Int {
  claim result >= 0
  claim (result > 0) == any line in lines { line.stretches.has(stretch) }

  lines.sum(line => line.stretches.count_of(stretch))
}

// Returns the open lines and then the loops, each from west to east.
pub fn join(stretches: [Stretch]) -> List<Line> {
  claim every stretch: Stretch { times_listed(stretch, result) == stretches.count_of(stretch) }

  // Where lines cross, the way to go on is a choice. Keeping to one group's waters closes the loops
  // around that group's islets, so each group gets a turn.
  first_try = trace_all(stretches, :first)
  loops = first_try.filter(line => line.is_closed())
  unclosed = stretches_of(first_try.filter(line => not line.is_closed()))
  prove every stretch: Stretch {
    times_listed(stretch, loops) + unclosed.count_of(stretch) == stretches.count_of(stretch)
  } by {
    lines_are_closed_or_not(stretch, first_try)
  }

  in_report_order(loops + trace_all(unclosed, :second))
}

fn stretches_of(lines: [Line]) -> List<Stretch> {
  claim every stretch: Stretch { result.count_of(stretch) == times_listed(stretch, lines) }

  lines.flat_map(line => line.stretches)
}

fn in_report_order(take lines: List<Line>) -> List<Line> {
  claim every stretch: Stretch {
    times_listed(stretch, result) == times_listed(stretch, old lines)
  }

  lines.sort_with((a, b) => is_before(a.stretches[0], b.stretches[0]))
  lines.sort_by(line => line.is_closed())
  lines
}

// The stretches, and which of them leave and reach each place.
data Network {
  stretches: List<Stretch>,
  exits: Map<Position, List<Int>>,
  arrivals: Map<Position, List<Int>>,
}

fn Network.new(take stretches: List<Stretch>) -> Network {
  claim is_permutation(result.stretches, old stretches)

  // Sorting makes the lines the same whatever order the stretches were found in.
  stretches.sort_with(is_before)
  var exits = Map<Position, List<Int>>(), arrivals = Map<Position, List<Int>>()
  for index, stretch in stretches {
    exits.get_or_insert(stretch.start, []).push(index)
    arrivals.get_or_insert(stretch.end, []).push(index)
  }

  Network { stretches, exits, arrivals }
}

fn trace_all(stretches: [Stretch], keeping_to: Group) -> List<Line> {
  claim every stretch: Stretch { times_listed(stretch, result) == stretches.count_of(stretch) }

  network = Network(stretches)
  var lines = List<Line>(), is_used = List.filled(network.stretches.size, false)
  proof all_or_none_unused(network.stretches, is_used)

  // Open lines go first, so that none is entered in its middle. All that's left then is loops.
  for index in network.entrances() { network.follow(index, keeping_to, edit is_used, edit lines) }

  for index in 0..is_used.size {
    invariant network.accounts_for(is_used, lines, [])
    invariant every done in 0..index { is_used[done] }

    network.follow(index, keeping_to, edit is_used, edit lines)
  }

  proof all_or_none_unused(network.stretches, is_used)
  lines
}

// The stretches that come in from outside the study area: more leave their start than reach it.
fn Network.entrances(self) -> List<Int> {
  var entrances = List<Int>()
  for place, exits in @exits {
    if exits.size > (@arrivals.get(place)?.size else 0) { entrances.extend(exits) }
  }

  entrances
}

// Walks from a stretch until no unused one goes on, and cuts off a loop whenever the walk comes
// back to a place.
fn Network.follow(
  self,
  first: Int,
  keeping_to: Group,
  edit is_used: [Bool],
  edit lines: List<Line>,
) {
  proved require @accounts_for(is_used, lines, [])
  claim @accounts_for(is_used, lines, [])
  claim every index in 0..is_used.size {
    if index == first or (old is_used)[index] { is_used[index] }
  }

  var path = List<Stretch>(), passed = Set<Position>(), index = first
  while not is_used[index] {
    invariant @accounts_for(is_used, lines, path)
    invariant index == first or is_used[first]

    stretch = @stretches[index]
    proof using_removes_one(@stretches, is_used, index)
    is_used[index] = true
    path.push(stretch)
    passed.add(stretch.start)
    if passed.has(stretch.end) {
      ring = cut_loop(edit path, stretch.end)
      for part in ring.stretches { _ = passed.swap_remove(part.start) }
      lines.push(ring)
    }

    index = @sharpest_exit(stretch, keeping_to, is_used) else break
    if @leaves_area(stretch, index, keeping_to) { break }
  }

  if not path.is_empty() { lines.push(Line { stretches: path }) }
}

// Removes the end of the path, from where it left `place`.
fn cut_loop(edit path: List<Stretch>, place: Position) -> Line {
  claim every stretch: Stretch {
    (old path).count_of(stretch) == path.count_of(stretch) + result.stretches.count_of(stretch)
  }

  from = path.find_last_where(stretch => stretch.start == place) else panic("the path passed here")
  ring = path.split_off(from)
  var west = 0
  for index, stretch in ring {
    if is_before(stretch, ring[west]) { west = index }
  }

  Line { stretches: ring[west..] + ring[..west] }
}

// Of the unused stretches that go on from `arrival`, the one that turns most toward a group's side.
fn Network.sharpest_exit(self, arrival: Stretch, toward: Group, is_used: [Bool]) -> Int? {
  var exits = (try @exits.get(arrival.end)).filter(index => not is_used[index])
  exits.sort_with((a, b) => is_sharper(arrival, @stretches[a], @stretches[b], toward))
  exits.first()
}

// Where more stretches reach the study area's edge than go on from it, one line has to end. It's
// the one that would otherwise take an exit from a sharper turn, which may be part of a loop.
fn Network.leaves_area(self, arrival: Stretch, exit: Int, toward: Group) -> Bool {
  rivals = @arrivals[arrival.end]
  rivals.size > @exits[arrival.end].size
    and rivals.any(
      rival => is_sharper(@stretches[exit], @stretches[rival], arrival, toward.other())
    )
}

fn is_sharper(arrival: Stretch, a: Stretch, b: Stretch, toward: Group) -> Bool {
  (a_turn, b_turn) = (turn(arrival, a, toward), turn(arrival, b, toward))
  if a_turn == b_turn { turn(b, a, toward) > 0 } else { a_turn > b_turn }
}

// 1 if going from one heading to the next turns toward a group's side, -1 if away and 0 if neither.
fn turn(from: Stretch, to: Stretch, toward: Group) -> Int {
  (a, b) = (from.controls.heading(), to.controls.heading())
  leftward = (a.0 * b.1 - a.1 * b.0).sign()
  match toward {
    :first => leftward
    :second => -leftward
  }
}

fn is_before(a: Stretch, b: Stretch) -> Bool {
  if a.start == b.start { a.end.is_before(b.end) } else { a.start.is_before(b.start) }
}
