import sim
import tasks
import ./samples { Lagoon, Sketch, rectangle, sites_of }
import ./model

fn shares_of(sites: [Site], area: Rectangle) -> Shares {
  proved require plane.are_apart(sites)

  measure(lines.join(stretch_search.find_stretches(sites, area)), sites, area)
}

fn describe(first: [(Int, Int)], second: [(Int, Int)], area: Rectangle) -> Text {
  shares = shares_of(sites_of(first, second), area)
  "{shares.first} and {shares.second}"
}

test "areas that can be worked out by hand" {
  square = rectangle(0, 0, 10, 10)
  expect describe([(0, 5)], [(7, 5)], square) == "35 and 65"
  expect describe([(5, 7)], [(5, 0)], square) == "65 and 35"
  expect describe([(0, 0)], [(3, 3)], square) == "9/2 and 191/2"
  expect describe([(1, 5), (9, 5), (5, 1), (5, 9)], [(5, 5)], square) == "84 and 16"
}

test "one group has it all if the line misses the area or runs along an edge" {
  square = rectangle(0, 0, 10, 10)
  for outside in [(15, 5), (-5, 5), (5, 15), (5, -5), (15, -5), (90, 90)] {
    expect describe([(5, 5)], [outside], square) == "100 and 0"
    expect describe([outside], [(5, 5)], square) == "0 and 100"
  }
}

fn check_against_model(sites: [Site], area: Rectangle) {
  shares = shares_of(sites, area)
  for group in Group.all { expect shares.of(group) == model.area_of(group, sites, area) }
}

test "each group's area matches the model's" (sketch: Sketch) {
  if not sketch.marks.is_empty() { check_against_model(sketch.sites(), sketch.area()) }
}

test "each group's area matches the model's where there are loops" (lagoon: Lagoon) {
  check_against_model(lagoon.sites(), lagoon.area())
}

test "a line that doesn't share out the area between the sites stops the run" {
  (left, right, square) = ([(2, 5)], [(8, 5)], rectangle(0, 0, 10, 10))
  right_line = lines.join(stretch_search.find_stretches(sites_of(left, right), square))
  backward = lines.join(stretch_search.find_stretches(sites_of(right, left), square))
  short = lines.join(stretch_search.find_stretches(sites_of(left, right), rectangle(0, 1, 10, 10)))
  wrong_line = each(List<Line>(), right_line + right_line, backward, short)

  sim.allow_panics(1)
  expect tasks.isolated(
    () => measure(wrong_line, sites_of(left, right), square)
  ) fails tasks.StopReport { .. }
}

test "every way for tied points to surround a place on the east or north edge" {
  ring = [(2, 1), (1, 2), (-1, 2), (-2, 1), (-1, -2), (2, -1)]
  from = each(0, -2, -4)
  area = each(rectangle(-3, from, 0, from + 4), rectangle(from, -3, from + 4, 0))
  for choice in 1..3.pow(ring.size) {
    var sites = List<Site>()
    for index, (x, y) in ring {
      group = Group.all.get(choice / 3.pow(index) % 3 - 1) else continue
      sites.push(Site { at: samples.point(x, y), group })
    }

    check_against_model(sites, area)
  }
}
