// Small maps for the tests of the other modules.
import ./plane { Group, Point, Rectangle, Site, max_coordinate }

pub fn point(x: Int, y: Int) -> Point { Point { x, y } }

pub fn rectangle(west: Int, south: Int, east: Int, north: Int) -> Rectangle {
  Rectangle { west, south, east, north }
}

pub fn sites_of(first: [(Int, Int)], second: [(Int, Int)]) -> List<Site> {
  first.map(((x, y)) => Site { at: point(x, y), group: :first })
    + second.map(((x, y)) => Site { at: point(x, y), group: :second })
}

// A generated map. Its grid is small, so that it's full of ties: points in a row or on one circle,
// and lines through the area's corners or along its edges.
pub data Sketch { marks: Marks, corner: (Corner, Corner), size: (Extent, Extent), zoom: Zoom }

pub type Marks = List<(Cell, Cell, Group)> where it.size <= 20  // The model takes cubic time.
pub type Cell = Int where -4 <= it <= 4
pub type Corner = Int where -5 <= it <= 0
pub type Extent = Int where 1 <= it <= 10

// `nudge` moves each point off the grid a little, which turns the ties into near misses.
pub table Zoom | meters: Int         | nudge: Int {
  small        | 1                   | 0
  huge         | max_coordinate / 10 | 0
  huge_uneven  | max_coordinate / 10 | 1
}

pub fn Sketch.sites(self) -> List<Site> {
  var sites = List<Site>()
  for index, (x, y, group) in @marks {
    at = point(
      x * @zoom.meters + index % 3 * @zoom.nudge,
      y * @zoom.meters + index % 5 * @zoom.nudge,
    )
    if sites.all(site => site.at != at) { sites.push(Site { at, group }) }
  }

  sites
}

pub fn Sketch.area(self) -> Rectangle {
  (west, south) = (@corner.0 * @zoom.meters, @corner.1 * @zoom.meters)
  rectangle(west, south, west + @size.0 * @zoom.meters, south + @size.1 * @zoom.meters)
}
