import ./bodies { Link }

// The rings that are cut off a walk through these places, and the places that its path then leaves.
fn walk_through(places: [Int]) -> (List<List<Int>>, List<Int>) {
  var walk = Walk<Link>(), rings = List<List<Int>>()
  for i in 1..places.size {
    ring = walk.add(Link { from: places[i - 1], to: places[i] }) else continue
    rings.push(ring.map(link => link.from))
  }

  (rings, walk.path.map(link => link.from))
}

test "a ring starts at its west, and the walk goes on from where it came back" {
  expect walk_through([9, 5, 7, 2, 5, 8]) == ([[2, 5, 7]], [9, 5])
}

test "a place on a ring that was cut off may be passed again" {
  expect walk_through([9, 5, 7, 2, 5, 7, 9]) == ([[2, 5, 7], [5, 7, 9]], [])
}
