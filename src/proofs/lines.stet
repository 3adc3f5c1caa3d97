part of lines

// The stretches that aren't marked as used.
spec fn unused(stretches: [Stretch], is_used: [Bool]) -> [Stretch] {
  if stretches.is_empty() or is_used.size != stretches.size { return [] }
  last = stretches.size - 1
  earlier = unused(stretches[..last], is_used[..last])
  if is_used[last] { earlier } else { earlier + [stretches[last]] }
}

proof fn all_or_none_unused(stretches: [Stretch], is_used: [Bool]) {
  require is_used.size == stretches.size
  claim if not is_used.has(true) { unused(stretches, is_used) == stretches }
  claim if not is_used.has(false) { unused(stretches, is_used).is_empty() }
}

proof fn using_removes_one(stretches: [Stretch], is_used: [Bool], index: Int) {
  require is_used.size == stretches.size, 0 <= index < is_used.size, not is_used[index]

  spec rest = unused(stretches, is_used.with_item_at(index, true))
  claim every stretch: Stretch {
    unused(stretches, is_used).count_of(stretch)
      == rest.count_of(stretch) + Int(stretch == stretches[index])
  }

  claim every place: Position {
    surplus(place, rest)
      == surplus(place, unused(stretches, is_used))
        - Int(stretches[index].start == place)
        + Int(stretches[index].end == place)
  }

  last = stretches.size - 1
  if index < last {
    using_removes_one(stretches[..last], is_used[..last], index)
    prove is_used.with_item_at(index, true)[..last] == is_used[..last].with_item_at(index, true)
  } else {
    prove is_used.with_item_at(index, true)[..last] == is_used[..last]
  }
}

// Each stretch is on a line, on the path or still unused.
spec fn Network.accounts_for(self, is_used: [Bool], lines: [Line], path: [Stretch]) -> Bool {
  is_used.size == @stretches.size and every stretch: Stretch {
    times_listed(stretch, lines)
        + path.count_of(stretch)
        + unused(@stretches, is_used).count_of(stretch)
      == @stretches.count_of(stretch)
  }
}

proof fn lines_are_closed_or_not(stretch: Stretch, lines: [Line]) {
  claim times_listed(stretch, lines)
    == times_listed(stretch, lines.filter(line => line.is_closed()))
      + times_listed(stretch, lines.filter(line => not line.is_closed()))
}

// The indexes of the stretches that leave a place.
spec fn leaving(place: Position, stretches: [Stretch]) -> [Int] {
  claim result.size == stretches.count(stretch => stretch.start == place)
  claim every index in result {
    0 <= index < stretches.size and stretches[index].start == place
  }

  claim every index, stretch in stretches {
    if stretch.start == place { result.has(index) }
  }

  if stretches.is_empty() { return [] }
  last = stretches.size - 1
  earlier = leaving(place, stretches[..last])
  if stretches[last].start == place { earlier + [last] } else { earlier }
}

// The indexes of the stretches that reach a place.
spec fn reaching(place: Position, stretches: [Stretch]) -> [Int] {
  claim result.size == stretches.count(stretch => stretch.end == place)
  claim every index in result { 0 <= index < stretches.size }

  if stretches.is_empty() { return [] }
  last = stretches.size - 1
  earlier = reaching(place, stretches[..last])
  if stretches[last].end == place { earlier + [last] } else { earlier }
}

spec fn count_unused(indexes: [Int], is_used: [Bool]) -> Int {
  indexes.count(index => is_used.get(index) == false)
}

proof fn unused_by_index(stretches: [Stretch], is_used: [Bool], place: Position) {
  require is_used.size >= stretches.size
  claim surplus(place, unused(stretches, is_used[..stretches.size]))
    == count_unused(leaving(place, stretches), is_used)
      - count_unused(reaching(place, stretches), is_used)

  if not stretches.is_empty() {
    unused_by_index(stretches[..stretches.size - 1], is_used, place)
  }
}

spec fn Network.unused_surplus(self, place: Position, is_used: [Bool]) -> Int {
  surplus(place, unused(@stretches, is_used))
}

spec fn Network.is_entrance(self, index: Int) -> Bool {
  0 <= index < @stretches.size and surplus(@stretches[index].start, @stretches) > 0
}

spec fn Network.has_only_loops_left(self, is_used: [Bool]) -> Bool {
  every place: Position { @unused_surplus(place, is_used) == 0 }
}

// Neither the lines nor the unused stretches have a loose end where the whole network has none.
spec fn Network.has_no_new_loose_end(self, is_used: [Bool], lines: [Line]) -> Bool {
  (every line in lines { line.closes_unless_loose(@stretches) }) and every place: Position {
    if surplus(place, @stretches) == 0 { @unused_surplus(place, is_used) == 0 }
  }
}

// A walk changes the surplus of the unused stretches only at its two ends.
spec fn Network.has_walked(
  self,
  before: [Bool],
  after: [Bool],
  from: Position,
  to: Position,
) -> Bool {
  every place: Position {
    @unused_surplus(place, after)
      == @unused_surplus(place, before) - Int(from == place) + Int(to == place)
  }
}

proof fn path_is_loose_at_its_ends(path: [Stretch], from: Position, to: Position, place: Position) {
  require leads(path, from, to)
  claim surplus(place, path) == Int(from == place) - Int(to == place)

  if path.last() is some(last) {
    path_is_loose_at_its_ends(path[..path.size - 1], from, last.start, place)
  }
}

proof fn order_leaves_loose_ends_alone(a: [Stretch], b: [Stretch]) {
  require is_permutation(a, b)
  claim every place: Position { surplus(place, a) == surplus(place, b) }
}

proof fn loops_leave_loose_ends_alone(loops: [Line], rest: [Stretch], all: [Stretch]) {
  require every line in loops { line.is_closed() }
  require every stretch: Stretch {
    times_listed(stretch, loops) + rest.count_of(stretch) == all.count_of(stretch)
  }

  claim every place: Position { surplus(place, rest) == surplus(place, all) }

  if loops.last() is some(last) {
    loops_leave_loose_ends_alone(loops[..loops.size - 1], rest + last.stretches, all)
    prove every place: Position {
      surplus(place, rest) == surplus(place, rest + last.stretches)
    } by {
      path_is_loose_at_its_ends(last.stretches, last.start(), last.end(), place)
    }
  } else {
    order_leaves_loose_ends_alone(rest, all)
  }
}

// There are as many starts as ends. So if no place has more starts, none has more ends.
proof fn starts_match_ends(starts: [Stretch], ends: [Stretch], at: Position) {
  require starts.size == ends.size
  require every place: Position {
    starts.count(stretch => stretch.start == place) <= ends.count(stretch => stretch.end == place)
  }

  claim starts.count(stretch => stretch.start == at) == ends.count(stretch => stretch.end == at)

  if starts.last() is some(last) {
    if ends.find_where(stretch => stretch.end == last.start) is some(index) {
      starts_match_ends(starts[..starts.size - 1], ends.without(index), at)
    }
  }
}

proof fn only_loops_are_left(network: Network, is_used: [Bool]) {
  require is_used.size == network.stretches.size
  require every index in 0..is_used.size {
    if network.is_entrance(index) { is_used[index] }
  }

  require every place: Position {
    if surplus(place, network.stretches) <= 0 { network.unused_surplus(place, is_used) <= 0 }
  }

  claim network.has_only_loops_left(is_used)

  prove every place: Position { network.unused_surplus(place, is_used) <= 0 } by {
    unused_by_index(network.stretches, is_used, place)
  }

  rest = unused(network.stretches, is_used)
  prove every place: Position { surplus(place, rest) == 0 } by {
    starts_match_ends(rest, rest, place)
  }
}

proof fn listing_keeps_count(stretch: Stretch, lines: [Line]) {
  claim lines.flat_map(line => line.stretches).count_of(stretch) == times_listed(stretch, lines)

  if not lines.is_empty() { listing_keeps_count(stretch, lines[..lines.size - 1]) }
}

pub proof fn joining_leaves_loose_ends_alone(lines: [Line], stretches: [Stretch]) {
  require every stretch: Stretch { times_listed(stretch, lines) == stretches.count_of(stretch) }

  spec listed = lines.flat_map(line => line.stretches)
  claim every place: Position { surplus(place, listed) == surplus(place, stretches) }

  prove every stretch: Stretch { times_listed(stretch, lines) == listed.count_of(stretch) } by {
    listing_keeps_count(stretch, lines)
  }

  order_leaves_loose_ends_alone(listed, stretches)
}
