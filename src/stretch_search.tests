import random
import ./samples { Sketch, point, rectangle, sites_of }
import ./model

fn describe(sites: [Site], area: Rectangle) -> List<Text> {
  find_stretches(sites, area).map(stretch => "{stretch.start} to {stretch.end}").sorted()
}

fn matches_model(sites: [Site], area: Rectangle, few_sites: Int) -> Bool {
  found = find_stretches(sites, area, few_sites)
    .map(stretch => (stretch.controls.first, stretch.controls.second, stretch.start, stretch.end))
  expected = model.stretches(sites, area)
  Set.of(found) == expected and found.size == expected.size
}

test "the line turns where a third point is as near" {
  expect describe(sites_of([(0, 0), (1, 3)], [(3, 0)]), rectangle(-9, -9, 9, 9))
    == ["(3/2, -9) to (3/2, 7/6)", "(3/2, 7/6) to (9, 37/6)"]
}

test "a pair that's nearest at just one place has no stretch" {
  expect describe(sites_of([(0, 0), (0, 2)], [(2, 0), (2, 2)]), rectangle(-9, -9, 9, 9))
    == ["(1, -9) to (1, 1)", "(1, 1) to (1, 9)"]
}

test "a line along the area's edge counts as inside it" {
  expect describe(sites_of([(0, 0)], [(2, 0)]), rectangle(1, 0, 5, 5)) == ["(1, 0) to (1, 5)"]
  expect matches_model(sites_of([(3, 0)], [(1, 0)]), rectangle(0, 0, 2, 1), few_sites: 2)
}

test "the stretches match the model's" (sketch: Sketch) {
  expect matches_model(sketch.sites(), sketch.area(), few_sites: each(2, 12))
}

test "dividing a crowded map into patches doesn't change the line" (seed: u64, is_wide: Bool) {
  reach = if is_wide { 1_000_000 } else { 12 }
  var rng = random.new(seed), sites = List<Site>()
  for _ in 0..100 {
    at = point(rng.below(2 * reach) - reach, rng.below(2 * reach) - reach)
    if sites.any(site => site.at == at) { continue }
    is_stray = rng.below(8) == 0
    sites.push(Site { at, group: if (at.x < 0) != is_stray { :first } else { :second } })
  }

  area = rectangle(-reach, -2 * reach, reach, reach / 2)
  undivided = find_stretches(sites, area, few_sites: sites.size)
  expect Set.of(find_stretches(sites, area)) == Set.of(undivided)
}
