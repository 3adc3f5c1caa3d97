// Small maps for the tests of the other modules.
import ./plane { Point, Rectangle, Site }

pub fn point(x: Int, y: Int) -> Point { Point { x, y } }

pub fn rectangle(west: Int, south: Int, east: Int, north: Int) -> Rectangle {
  Rectangle { west, south, east, north }
}

pub fn sites_of(first: [(Int, Int)], second: [(Int, Int)]) -> List<Site> {
  first.map(((x, y)) => Site { at: point(x, y), group: :first })
    + second.map(((x, y)) => Site { at: point(x, y), group: :second })
}
