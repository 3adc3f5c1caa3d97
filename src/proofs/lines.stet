part of lines

// The stretches that aren't marked as used.
spec fn unused(stretches: [Stretch], is_used: [Bool]) -> [Stretch] {
  if stretches.is_empty() or is_used.size != stretches.size { return [] }
  last = stretches.size - 1
  earlier = unused(stretches[..last], is_used[..last])
  if is_used[last] { earlier } else { earlier + [stretches[last]] }
}

proof fn all_or_none_unused(stretches: [Stretch], is_used: [Bool]) {
  require is_used.size == stretches.size
  claim if not is_used.has(true) { unused(stretches, is_used) == stretches }
  claim if not is_used.has(false) { unused(stretches, is_used).is_empty() }
}

proof fn using_removes_one(stretches: [Stretch], is_used: [Bool], index: Int) {
  require is_used.size == stretches.size, 0 <= index < is_used.size, not is_used[index]

  spec rest = unused(stretches, is_used.with_item_at(index, true))
  claim every stretch: Stretch {
    unused(stretches, is_used).count_of(stretch)
      == rest.count_of(stretch) + Int(stretch == stretches[index])
  }

  last = stretches.size - 1
  if index < last {
    using_removes_one(stretches[..last], is_used[..last], index)
    prove is_used.with_item_at(index, true)[..last] == is_used[..last].with_item_at(index, true)
  } else {
    prove is_used.with_item_at(index, true)[..last] == is_used[..last]
  }
}

// Each stretch is on a line, on the path or still unused.
spec fn Network.accounts_for(self, is_used: [Bool], lines: [Line], path: [Stretch]) -> Bool {
  is_used.size == @stretches.size and every stretch: Stretch {
    times_listed(stretch, lines)
        + path.count_of(stretch)
        + unused(@stretches, is_used).count_of(stretch)
      == @stretches.count_of(stretch)
  }
}

proof fn lines_are_closed_or_not(stretch: Stretch, lines: [Line]) {
  claim times_listed(stretch, lines)
    == times_listed(stretch, lines.filter(line => line.is_closed()))
      + times_listed(stretch, lines.filter(line => not line.is_closed()))
}
