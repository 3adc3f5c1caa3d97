import ./maps { Sketch, rectangle, sites_of }
import ./model

fn describe(sites: [Site], area: Rectangle) -> List<Text> {
  find_stretches(sites, area).map(stretch => "{stretch.start} to {stretch.end}").sorted()
}

fn matches_model(sites: [Site], area: Rectangle) -> Bool {
  found = find_stretches(sites, area)
    .map(stretch => (stretch.controls.first, stretch.controls.second, stretch.start, stretch.end))
  expected = model.stretches(sites, area)
  Set.of(found) == expected and found.size == expected.size
}

test "the line turns where a third point is as near" {
  expect describe(sites_of([(0, 0), (1, 3)], [(3, 0)]), rectangle(-9, -9, 9, 9))
    == ["(3/2, -9) to (3/2, 7/6)", "(3/2, 7/6) to (9, 37/6)"]
}

test "a pair that's nearest at just one place has no stretch" {
  expect describe(sites_of([(0, 0), (0, 2)], [(2, 0), (2, 2)]), rectangle(-9, -9, 9, 9))
    == ["(1, -9) to (1, 1)", "(1, 1) to (1, 9)"]
}

test "a line along the area's edge counts as inside it" {
  expect describe(sites_of([(0, 0)], [(2, 0)]), rectangle(1, 0, 5, 5)) == ["(1, 0) to (1, 5)"]
}

test "the stretches match the model's" (sketch: Sketch) {
  expect matches_model(sketch.sites(), sketch.area())
}
