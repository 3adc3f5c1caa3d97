import ./fraction { Fraction }
import ./samples { Lagoon, Sketch, rectangle, sites_of, survey_of }
import ./model
import ./plane { Site }

fn describe(group: Group, first: [(Int, Int)], second: [(Int, Int)]) -> List<Text> {
  coasts = survey_of(sites_of(first, second)) else panic("both groups have a point")
  around(group, analysis.divide(coasts, rectangle(0, 0, 4, 4)))
    .map(border => "{border.start} {border.end}")
}

test "a line from corner to corner leaves each group a triangle" {
  (first, second) = ([(0, 4)], [(4, 0)])
  expect describe(:first, first, second) == ["(4, 4) (0, 4)", "(0, 4) (0, 0)", "(0, 0) (4, 4)"]
  expect describe(:second, first, second) == ["(4, 0) (4, 4)", "(0, 0) (4, 0)", "(4, 4) (0, 0)"]
}

test "a line along the area's edge gives the group outside it no border" {
  outside = each((6, 2), (-2, 2), (2, 6), (2, -2))
  expect describe(:first, [outside], [(2, 2)]) == []
  expect describe(:second, [outside], [(2, 2)])
    == ["(4, 0) (4, 4)", "(4, 4) (0, 4)", "(0, 4) (0, 0)", "(0, 0) (4, 0)"]
}

// The borders close up, each lies on its course, and they enclose the model's area.
fn check_borders(sites: [Site], area: Rectangle) {
  division = analysis.divide(survey_of(sites) else return, area)
  for group in Group.all {
    var twice = Fraction.whole(0), surplus = Map<Position, Int>()
    for border in around(group, division) {
      (a, b) = (border.start, border.end)
      expect a != b and border.is_in_line_with(a) and border.is_in_line_with(b)
      expect a.is_before(b) == ((border.course.east, border.course.north) > (0, 0))
      twice = twice.add(a.x.mul(b.y)).sub(b.x.mul(a.y))
      surplus.get_or_insert(a, 0) += 1
      surplus.get_or_insert(b, 0) -= 1
    }

    expect surplus.all((place, count) => count == 0 and landmarks(division).has(place))
    expect twice.mul(Fraction(1, 2)) == model.area_of(group, sites, area)
  }
}

test "a group's borders enclose its area" (sketch: Sketch) {
  check_borders(sketch.sites(), sketch.area())
}

test "a group's borders enclose its area where there are loops" (lagoon: Lagoon) {
  check_borders(lagoon.sites(), lagoon.area())
}
