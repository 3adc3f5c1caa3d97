import ./maps { point, sites_of }

const header = "group,islet,point,x,y\n"

fn refusal(text: Str) -> Text {
  _ = Survey.parse(text) catch e { return e.reason }
  "accepted"
}

test "a spreadsheet's export is read, whatever the order and case of its columns" {
  survey = Survey.parse(
    "\u{feff}X, Y,Note,Point,Islet,Group\r\n1, -2,,p,\"Rø, N\",W\r\n\r\n3,4,dry,q,B, E\r\n"
  )
  expect (survey.name_of(:first), survey.name_of(:second)) == ("W", "E")
  expect survey.sites() == sites_of([(1, -2)], [(3, 4)])
  expect survey.points.map(each => each.label()) == ["Rø, N/p", "B/q"]
}

test "points at one position are one site that keeps all their names" {
  survey = Survey.parse(header + "W,A,p,0,0\nW,A,p,0,0\nW,C,r,0,0\nE,B,q,5,5\n")
  expect survey.sites() == sites_of([(0, 0)], [(5, 5)])
  expect survey.labels()[point(0, 0)] == ["A/p", "C/r"]
}

test "there have to be exactly two groups" {
  expect refusal("") == "expected the points of two groups, but found 0 groups"
  expect refusal(header + "W,A,p,0,0\n") == "expected the points of two groups, but found 1 group"
  expect refusal(header + "W,A,p,0,0\nE,B,q,1,1\nw,A,r,2,2\n")
    == "w is a third group, after W and E, on line 4"
}

test "a position can't be in both groups, and a name can't be in two places" {
  expect refusal(header + "W,A,p,1,2\nE,B,q,1,2\n")
    == "both groups have a point at (1, 2), on line 3"
  expect refusal(header + "W,A,p,1,2\nE,A,p,5,5\nW,A,p,3,4\n")
    == "A/p is already the point at (1, 2), on line 4"
}

test "a bad cell is refused with its line and column" {
  expect refusal(header + "W,A,p,0.5,0\n") == "x: must be a whole number, on line 2"
  expect refusal(header + "W,A,p,0,1000000001\n")
    == "y: must be -1000000000 to 1000000000, on line 2"
  expect refusal(header + "W, ,p,0,0\n") == "islet: can't be blank, on line 2"
  expect refusal(header + "W,A,\"p\nLine 2\",0,0\n")
    == "point: can't hold a control character, on line 2"
  expect refusal(header + "W,A,p,0\n")
    == "a row has a different number of cells than the header, on line 2"
  expect refusal("group,point,x,y\nW,p,0,0\n")
    == "islet: there's no column with this name, on line 2"
}

test "points are refused just when the groups share a position, and otherwise all are kept" (
  marks: maps.Marks,
) {
  var text = header + "first,A,p,9,9\nsecond,A,q,-9,-9\n", sites = sites_of([(9, 9)], [(-9, -9)])
  for index, (x, y, group) in marks {
    text.add("{group.name},B,{index},{x},{y}\n")
    sites.push(Site { at: point(x, y), group })
  }

  if sites.any(one => sites.any(other => one.at == other.at and one.group != other.group)) {
    expect refusal(text).starts_with("both groups have a point at")
  } else {
    expect Survey.parse(text).points.map(kept => Site { at: kept.at, group: kept.group }) == sites
  }
}
