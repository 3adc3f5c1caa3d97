import ./maps { rectangle, sites_of, survey_of }
import ./plane { Rectangle, Site }

// Each polygon's rings, with a slash before each hole.
fn describe(shape: Shape) -> List<Text> {
  shape.map(polygon => {
    ([polygon.outer] + polygon.holes)
      .map(ring => ring.map(at => "{at.x},{at.y}").join(" "))
      .join(" / ")
  })
}

fn waters_of(group: Group, sites: [Site], area: Rectangle) -> List<Text> {
  coasts = survey_of(sites) else panic("both groups have a point")
  describe(of_group(group, analysis.divide(coasts, area)))
}

fn moved_without(rocks: [Site], others: [Site], area: Rectangle) -> List<Text> {
  coasts = survey_of(rocks + others, rocks) else panic("both groups have a point")
  before = analysis.divide(coasts, area)
  describe(
    moved(before, analysis.influence(coasts.find_islet("Rock"), coasts, area, before.shares))
  )
}

// Squares that are two meters wide, around points at even coordinates. The first row is the
// northernmost, and the first group has each #.
fn squares(rows: [Str]) -> List<Site> {
  maps.grid(
    rows.reversed()
      .flat_map(row => row.char_list().map(c => if c == '#' { Group.first } else { Group.second })),
    rows[0].size,
  )
}

test "holes that touch each other are rings of their own" {
  expect waters_of(:first, squares(["####", "##.#", "#.##", "####"]), rectangle(0, 0, 6, 6))
    == ["0,0 6,0 6,6 0,6 / 1,1 1,3 3,3 3,1 / 3,3 3,5 5,5 5,3"]
}

test "a hole that touches the outer ring is a ring of its own" {
  expect waters_of(:first, squares([".##", "#.#", "###"]), rectangle(0, 0, 4, 4))
    == ["0,0 4,0 4,4 1,4 1,3 0,3 / 1,1 1,3 3,3 3,1"]
}

test "four squares that meet at their corners cut off the one between them" {
  sites = squares(["#####", "##.##", "#.#.#", "##.##", "#####"])
  expect waters_of(:first, sites, rectangle(0, 0, 8, 8))
    == ["0,0 8,0 8,8 0,8 / 1,3 1,5 3,5 3,7 5,7 5,5 7,5 7,3 5,3 5,1 3,1 3,3", "3,3 5,3 5,5 3,5"]
}

test "a ring has the turning points of a line along the edge, and no spike" {
  sites = squares(["...", "#.#", "###"])
  expect waters_of(:first, sites, rectangle(0, 1, 4, 4)) == ["0,1 1,1 1,3 0,3", "3,1 4,1 4,3 3,3"]
  expect waters_of(:second, squares(["...", "###"]), rectangle(0, 1, 4, 4))
    == ["0,1 1,1 3,1 4,1 4,4 0,4"]
}

test "a line that only touches a corner adds no point" {
  sites = sites_of([(1, 1)], [(-1, -1)])
  expect waters_of(:first, sites, rectangle(0, 0, 2, 2)) == ["0,0 2,0 2,2 0,2"]
  expect waters_of(:second, sites, rectangle(0, 0, 2, 2)) == []
}

test "the waters that change sides leave out what the two lines share" {
  expect moved_without(
    sites_of([(2, 4)], []),
    sites_of([(-2, 0)], [(2, 0)]),
    rectangle(-2, -2, 2, 3),
  ) == ["0,2 2,2 2,3 0,3"]
}

test "the waters that change sides are in two parts where the old line touches the new one" {
  // All four points are 5 m from the origin, which is in the middle of the new line's one stretch.
  rocks = sites_of([(0, 5), (0, -5)], [])
  expect moved_without(rocks, sites_of([(-5, 0)], [(5, 0)]), rectangle(-2, -2, 2, 2))
    == ["0,-2 2,-2 0,0", "0,0 2,2 0,2"]
}
