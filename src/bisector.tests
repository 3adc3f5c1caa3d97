import ./samples { point, rectangle, sites_of }

fn describe(pair: Pair, rivals: [(Int, Int)], area: Rectangle) -> Text {
  span = pair.controlled_span(sites_of(rivals, []), area) else return "nothing"
  "{pair.position(span.low)} to {pair.position(span.high)}"
}

const level = Pair { first: Point { x: 0, y: 0 }, second: Point { x: 3, y: 0 } }
const open_sea = Rectangle { west: -10, south: -10, east: 10, north: 10 }

test "a lone pair controls its bisector from edge to edge, with the first point on the left" {
  expect describe(level, [], open_sea) == "(3/2, -10) to (3/2, 10)"
  expect describe(Pair { first: level.second, second: level.first }, [], open_sea)
    == "(3/2, 10) to (3/2, -10)"
}

test "other points cut the span short" {
  expect describe(level, [(1, 3)], open_sea) == "(3/2, -10) to (3/2, 7/6)"
  expect describe(level, [(1, 3), (0, -4)], open_sea) == "(3/2, -2) to (3/2, 7/6)"
}

test "a point in line with the pair only matters if it's between them" {
  expect describe(level, [(1, 0)], open_sea) == "nothing"
  expect describe(level, [(-1, 0), (0, 0), (3, 0), (4, 0)], open_sea) == "(3/2, -10) to (3/2, 10)"
}

test "a bisector may miss the area, or touch only its corner" {
  expect describe(level, [], rectangle(2, 0, 9, 9)) == "nothing"
  expect describe(Pair { first: point(0, 0), second: point(2, 2) }, [], rectangle(0, 0, 1, 1))
    == "(1, 1) to (1, 1)"
}

test "nothing overflows at the corners of the map" {
  far = max_coordinate
  corners = [(-far, -far), (far, -far), (far, far), (-far, far)]
  diagonal = Pair { first: point(-far, -far), second: point(far, far) }
  expect describe(diagonal, corners, rectangle(-far, -far, far, far)) == "(0, 0) to (0, 0)"
}
