// Small maps for the tests of the other modules.
import random
import ./plane { Group, Point, Rectangle, Site, max_coordinate }
import ./survey { CoastalPoint, Survey }

pub fn point(x: Int, y: Int) -> Point { Point { x, y } }

pub fn rectangle(west: Int, south: Int, east: Int, north: Int) -> Rectangle {
  Rectangle { west, south, east, north }
}

pub fn sites_of(first: [(Int, Int)], second: [(Int, Int)]) -> List<Site> {
  first.map(((x, y)) => Site { at: point(x, y), group: :first })
    + second.map(((x, y)) => Site { at: point(x, y), group: :second })
}

pub fn pick<T: Copy>(choices: [T], edit rng: random.Rng) -> T { choices[rng.below(choices.size)] }

// A generated map. Its grid is small, so that it's full of ties: points in a row or on one circle,
// and lines through the area's corners or along its edges.
pub data Sketch { marks: Marks, corner: (Corner, Corner), size: (Extent, Extent), zoom: Zoom }

pub type Marks = List<(Cell, Cell, Group)> where it.size <= 20  // The model takes cubic time.
pub type Cell = Int where -4 <= it <= 4
pub type Corner = Int where -5 <= it <= 0
pub type Extent = Int where 1 <= it <= 10

// `nudge` moves each point off the grid a little, which turns the ties into near misses.
pub table Zoom | meters: Int         | nudge: Int {
  small        | 1                   | 0
  huge         | max_coordinate / 10 | 0
  huge_uneven  | max_coordinate / 10 | 1
}

pub fn Sketch.sites(self) -> List<Site> {
  var sites = List<Site>()
  for index, (x, y, group) in @marks {
    at = point(
      x * @zoom.meters + index % 3 * @zoom.nudge,
      y * @zoom.meters + index % 5 * @zoom.nudge,
    )
    if sites.all(site => site.at != at) { sites.push(Site { at, group }) }
  }

  sites
}

pub fn Sketch.area(self) -> Rectangle {
  (west, south) = (@corner.0 * @zoom.meters, @corner.1 * @zoom.meters)
  rectangle(west, south, west + @size.0 * @zoom.meters, south + @size.1 * @zoom.meters)
}

// A generated map in which one group has points all around the middle, so that most have loops.
pub data Lagoon { seed: u64, outer: Group, zoom: Zoom, is_cropped: Bool }

pub fn Lagoon.sites(self) -> List<Site> {
  var rng = random.new(@seed), marks = List<(Cell, Cell, Group)>()
  for (x, y) in [(4, 0), (4, 4), (0, 4), (-4, 4), (-4, 0), (-4, -4), (0, -4), (4, -4)] {
    marks.push((x, y, @outer))
  }

  for index in 0..1 + rng.below(10) {
    group = if index % 2 == 0 { @outer.other() } else { @outer }
    marks.push((rng.below(7) - 3, rng.below(7) - 3, group))
  }

  rng.shuffle(edit marks)
  Sketch { marks, corner: (0, 0), size: (1, 1), zoom: @zoom }.sites()
}

pub fn Lagoon.area(self) -> Rectangle {
  (west, south) = if @is_cropped { (-2, -3) } else { (-6, -7) }
  rectangle(west * @zoom.meters, south * @zoom.meters, 8 * @zoom.meters, 9 * @zoom.meters)
}

// Points two meters apart, in rows of `width` from the origin.
pub fn grid(groups: [Group], width: Int) -> List<Site> {
  List.filled_by(groups.size, i => Site {
    at: point(i % width * 2, i / width * 2),
    group: groups[i],
  })
}

pub const header = "group,islet,point,x,y\n"

pub table group_name(group: Group) -> Str {
  :first  => "Westray"
  :second => "Eastmark"
}

// A file that has the points in this order.
pub fn csv_of(points: [CoastalPoint]) -> Text {
  var text = copy header
  for each in points {
    text.add("{group_name(each.group)},{each.islet},{each.name},{each.at.x},{each.at.y}\n")
  }

  text
}

// Each site is on the islet Rock or the islet Main.
pub fn on_islets(sites: [Site], rocks: [Site]) -> List<CoastalPoint> {
  List.filled_by(sites.size, index => {
    site = sites[index]
    islet = if rocks.has(site) { "Rock" } else { "Main" }
    CoastalPoint { group: site.group, islet, name: "{index}", at: site.at }
  })
}

// The sites as a survey, if both groups have one.
pub fn survey_of(sites: [Site], rocks: [Site] = []) -> Survey? {
  if not has_both_groups(sites) { return none }
  Survey.parse(csv_of(on_islets(sites.sorted_by(site => site.group is :second), rocks)))
}

pub fn has_both_groups(sites: [Site]) -> Bool { sites.any(site => site.group != sites[0].group) }
