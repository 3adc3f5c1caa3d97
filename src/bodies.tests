import sim
import tasks
import ./samples

// The borders of the water on the left of a ring through these corners.
fn ring_borders(corners: [(Int, Int)]) -> List<Border> {
  List.filled_by(corners.size, index => {
    ((x, y), (next_x, next_y)) = (corners[index], corners[(index + 1) % corners.size])
    (east, north) = (next_x - x, next_y - y)
    Border {
      start: samples.point(x, y).position(),
      end: samples.point(next_x, next_y).position(),
      course: Course { east, north, level: 2 * (east * y - north * x) },
    }
  })
}

// Each body's links, where "12-34" leads from (1, 2) to (3, 4).
fn describe(rings: [List<(Int, Int)>], more_places: [(Int, Int)] = []) -> List<Text> {
  corners = Set.of(rings.flat_map(ring => copy ring) + more_places).keys().sorted()
  names = corners.map(((x, y)) => "{x}{y}")
  find(rings.flat_map(ring_borders), corners.map(((x, y)) => samples.point(x, y).position()))
    .map(body => body.links.map(link => "{names[link.from]}-{names[link.to]}").join(" "))
}

test "a hole belongs to the body around it, and a body in the hole doesn't" {
  expect describe([[(0, 0), (9, 0), (0, 9)], [(1, 1), (1, 7), (7, 1)], [(2, 2), (3, 2), (2, 3)]])
    == ["00-90 09-00 90-09 71-11 11-17 17-71", "22-32 23-22 32-23"]
}

test "arms that only join further east are one body" {
  expect describe([[(0, 0), (4, 2), (0, 4), (2, 2)]]) == ["00-42 22-00 04-22 42-04"]
}

test "bodies that meet only at points are apart" {
  expect describe([[(0, 0), (2, 0), (1, 1)], [(0, 2), (1, 1), (2, 2)]])
    == ["00-20 11-00 20-11", "02-11 22-02 11-22"]
}

test "a border is cut at each place that's on it, and at no other" {
  expect describe([[(0, 0), (4, 0), (0, 4)]], more_places: [(0, 1), (1, 1), (3, 1), (5, 0)])
    == ["00-40 01-00 04-01 31-04 40-31"]
}

test "borders cancel where they run opposite ways" {
  whole: List<(Int, Int)> = [(0, 0), (4, 0), (0, 4)]
  expect describe([whole, whole.reversed()]) == []
  expect describe([whole, [(0, 0), (0, 2), (2, 0)]]) == ["02-20 04-02 40-04 20-40"]
}

test "borders that are open, doubled or inside out stop the run" {
  corners: List<(Int, Int)> = [(0, 0), (0, 4), (4, 0)]
  (inside_out, right) = (ring_borders(corners), ring_borders(corners.reversed()))
  wrong = each(copy right[1..], right + right, inside_out)

  sim.allow_panics(1)
  expect tasks.isolated(
    () => find(wrong, corners.map(((x, y)) => samples.point(x, y).position()))
  ) fails tasks.StopReport { .. }
}
