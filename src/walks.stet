// Cuts a ring off a walk whenever it comes back to a place. The halfway line's loops and the
// shapes' rings are both found this way.

// A straight step from one place to another.
pub trait Step: Copy + Equal + Owned {
  type Place: Key + Copy + Owned
  origin(self) -> read Self.Place uses nothing
  destination(self) -> read Self.Place uses nothing
  starts_west_of(self, other: Self) -> Bool uses nothing
}

// Whether a path goes from one place to the other without a break.
pub spec fn leads<S: Step>(path: [S], from: S.Place, to: S.Place) -> Bool {
  if path.is_empty() { return from == to }
  path[0].origin() == from
    and path[path.size - 1].destination() == to
    and every i in 1..path.size { path[i - 1].destination() == path[i].origin() }
}

pub spec fn leaves_no_place_twice<S: Step>(path: [S]) -> Bool {
  every j in 0..path.size {
    every i in 0..j { path[i].origin() != path[j].origin() }
  }
}

pub spec fn is_ring<S: Step>(path: [S]) -> Bool {
  not path.is_empty() and leads(path, path[0].origin(), path[0].origin())
}

// `path` has the steps that aren't on a ring yet, and `passed` has the places that they leave.
pub type Walk<S: Step> { pub readonly path: List<S>, passed: Set<S.Place> }
  claim leaves_no_place_twice(@path)
  claim every place: S.Place {
    @passed.has(place) == any step in @path { step.origin() == place }
  }

  claim if @path.last() is some(last) { not @passed.has(last.destination()) }

pub fn Walk.new<S: Step>() -> Walk<S> {
  claim result.path.is_empty()

  Walk { path: [], passed: Set() }
}

// Goes on by a step. If that comes back to a place, it takes the ring since then off the path, and
// returns it from its westernmost place.
pub fn Walk.add(edit self, step: S) -> List<S>? {
  proved require @path.is_empty() or leads(@path, @path[0].origin(), step.origin())
  claim leads(@path, ((old @path) + [step])[0].origin(), step.destination())
  claim if result is some(ring) { is_ring(ring) and leaves_no_place_twice(ring) }
  claim every each: S {
    @path.count_of(each) + (result else []).count_of(each)
      == (old @path).count_of(each) + Int(each == step)
  }

  @path.push(step)
  @passed.add(step.origin())
  if not @passed.has(step.destination()) { return none }

  from = @path.find_last_where(each => each.origin() == step.destination())
    else panic("the path passed here")
  ring = @path.split_off(from)
  for count, gone in ring {
    invariant every place: S.Place {
      @passed.has(place)
        == ((any kept in @path { kept.origin() == place })
          or any i in count..ring.size { ring[i].origin() == place })
    }

    _ = @passed.swap_remove(gone.origin())
  }

  from_the_west(ring)
}

fn from_the_west<S: Step>(ring: [S]) -> List<S> {
  proved require is_ring(ring), leaves_no_place_twice(ring)
  claim is_ring(result) and leaves_no_place_twice(result)
  claim every step: S { result.count_of(step) == ring.count_of(step) }

  var west = 0
  for index, step in ring {
    if step.starts_west_of(ring[west]) { west = index }
  }

  ring[west..] + ring[..west]
}
