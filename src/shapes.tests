import random
import ./lookup
import ./samples { Lagoon, Sketch, pick, rectangle, sites_of, survey_of }
import ./model
import ./mosaic
import ./plane { Rectangle, Site }

// Each polygon's rings, with a slash before each hole.
fn describe(shape: Shape) -> List<Text> {
  shape.map(polygon => {
    ([polygon.outer] + polygon.holes)
      .map(ring => ring.map(at => "{at.x},{at.y}").join(" "))
      .join(" / ")
  })
}

fn waters_of(group: Group, sites: [Site], area: Rectangle) -> List<Text> {
  coasts = survey_of(sites) else panic("both groups have a point")
  describe(of_group(group, analysis.divide(coasts, area)))
}

fn moved_without(rocks: [Site], others: [Site], area: Rectangle) -> List<Text> {
  coasts = survey_of(rocks + others, rocks) else panic("both groups have a point")
  before = analysis.divide(coasts, area)
  describe(moved(before, analysis.influence(lookup.find_islets(coasts, ["Rock"]), coasts, before)))
}

// Squares that are two meters wide, around points at even coordinates. The first row is the
// northernmost, and the first group has each #.
fn squares(rows: [Str]) -> List<Site> {
  samples.grid(
    rows.reversed()
      .flat_map(row => row.char_list().map(c => if c == '#' { Group.first } else { Group.second })),
    rows[0].size,
  )
}

test "holes that touch each other are rings of their own" {
  expect waters_of(:first, squares(["####", "##.#", "#.##", "####"]), rectangle(0, 0, 6, 6))
    == ["0,0 6,0 6,6 0,6 / 1,1 1,3 3,3 3,1 / 3,3 3,5 5,5 5,3"]
}

test "a hole that touches the outer ring is a ring of its own" {
  expect waters_of(:first, squares([".##", "#.#", "###"]), rectangle(0, 0, 4, 4))
    == ["0,0 4,0 4,4 1,4 1,3 0,3 / 1,1 1,3 3,3 3,1"]
}

test "four squares that meet at their corners cut off the one between them" {
  sites = squares(["#####", "##.##", "#.#.#", "##.##", "#####"])
  expect waters_of(:first, sites, rectangle(0, 0, 8, 8))
    == ["0,0 8,0 8,8 0,8 / 1,3 1,5 3,5 3,7 5,7 5,5 7,5 7,3 5,3 5,1 3,1 3,3", "3,3 5,3 5,5 3,5"]
}

test "a ring has the turning points of a line along the edge, and no spike" {
  sites = squares(["...", "#.#", "###"])
  expect waters_of(:first, sites, rectangle(0, 1, 4, 4)) == ["0,1 1,1 1,3 0,3", "3,1 4,1 4,3 3,3"]
  expect waters_of(:second, squares(["...", "###"]), rectangle(0, 1, 4, 4))
    == ["0,1 1,1 3,1 4,1 4,4 0,4"]
}

test "a line that only touches a corner adds no point" {
  sites = sites_of([(1, 1)], [(-1, -1)])
  expect waters_of(:first, sites, rectangle(0, 0, 2, 2)) == ["0,0 2,0 2,2 0,2"]
  expect waters_of(:second, sites, rectangle(0, 0, 2, 2)) == []
}

test "the waters that change sides leave out what the two lines share" {
  expect moved_without(
    sites_of([(2, 4)], []),
    sites_of([(-2, 0)], [(2, 0)]),
    rectangle(-2, -2, 2, 3),
  ) == ["0,2 2,2 2,3 0,3"]
}

test "the waters that change sides are in two parts where the old line touches the new one" {
  // All four points are 5 m from the origin, which is in the middle of the new line's one stretch.
  rocks = sites_of([(0, 5), (0, -5)], [])
  expect moved_without(rocks, sites_of([(-5, 0)], [(5, 0)]), rectangle(-2, -2, 2, 2))
    == ["0,-2 2,-2 0,0", "0,0 2,2 0,2"]
}

fn closed_rings(shape: Shape) -> List<List<mosaic.Ring>> {
  shape.map(polygon => ([polygon.outer] + polygon.holes).map(ring => ring + [ring[0]]))
}

// Before rounding, each shape is the model's and has the report's area. The seed picks the points
// that are ignored.
fn check_against_model(sites: [Site], area: Rectangle, seed: u64) {
  var rng = random.new(seed)
  chosen = rng.choice(sites) else return
  rocks = sites.filter(site => site == chosen or (site.group == chosen.group and rng.below(2) == 0))
  coasts = survey_of(sites, rocks) else return

  division = analysis.divide(coasts, area)
  landmarks = model.landmarks(sites, area)
  for group in Group.all {
    found = closed_rings(of_group(group, division))
    expect found == mosaic.polygons(model.tiles_of(group, sites, area), landmarks)
    expect mosaic.area_of(found) == division.shares.of(group)
  }

  influence = analysis.influence(lookup.find_islets(coasts, ["Rock"]), coasts, division)
  kept = sites.filter(site => not rocks.has(site))
  found = closed_rings(moved(division, influence))
  of_both = landmarks.union(model.landmarks(kept, area))
  expect found == mosaic.polygons(model.moved_tiles(sites, kept, area), of_both)
  expect mosaic.area_of(found) == influence.moved
}

test "the shapes match the model's" (sketch: Sketch, seed: u64) {
  check_against_model(sketch.sites(), sketch.area(), seed)
}

test "the shapes match the model's where there are loops" (lagoon: Lagoon, seed: u64) {
  check_against_model(lagoon.sites(), lagoon.area(), seed)
}

fn shared_out(sites: [Site], seed: u64) -> List<Site> {
  var rng = random.new(seed)
  sites.map(site => Site { ..site, group: pick(Group.all, edit rng) })
}

test "the shapes match the model's on a full grid, where rings often touch" (
  seed: u64,
  is_cropped: Bool,
) {
  area = if is_cropped { rectangle(1, 1, 7, 8) } else { rectangle(-1, -1, 9, 9) }
  check_against_model(shared_out(samples.grid([Group.first; 25], width: 5), seed), area, seed)
}

test "the shapes match the model's where twelve points tie, inside the area or on its edge" (
  seed: u64,
  is_on_west_edge: Bool,
  is_on_south_edge: Bool,
) {
  var sites = List<Site>()
  for (x, y) in [(5, 0), (4, 3), (3, 4), (7, 7)] {
    sites.append(sites_of([(x, y), (-y, x), (-x, -y), (y, -x)], []))
  }

  area =
    rectangle(if is_on_west_edge { 0 } else { -9 }, if is_on_south_edge { 0 } else { -9 }, 9, 9)
  check_against_model(shared_out(sites, seed), area, seed)
}
