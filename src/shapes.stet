// Outlines waters as polygons, in the one form that the map's table gives them.
import ./analysis { Division, Influence }
import ./bodies { Body, Link }
import ./borders { Border }
import ./plane { Group, Position }

// A connected body of water. The outer ring is anticlockwise and the holes are clockwise. Each
// starts at its westernmost place, and has no place twice, not even at its end.
pub data Polygon<T> { outer: List<T>, holes: List<List<T>> }

pub type Shape = List<Polygon<Position>>

pub fn of_group(group: Group, division: Division) -> Shape {
  enclosed_by(borders.around(group, division), borders.landmarks(division))
}

// The waters that change sides. Ignoring an islet gains its group nothing, so what the group keeps
// lies within what it had, and can be cut out of that.
pub fn moved(before: Division, influence: Influence) -> Shape {
  had = borders.around(influence.islet.group, before)
  kept = borders.around(influence.islet.group, influence.without)
  enclosed_by(
    had + kept.map(border => border.reversed()),
    borders.landmarks(before) + borders.landmarks(influence.without),
  )
}

fn enclosed_by(boundary: [Border], landmarks: [Position]) -> Shape {
  // Once the places are sorted, their indexes compare as they do.
  var places = Set.of(landmarks).keys()
  places.sort_with((a, b) => a.is_before(b))

  var polygons = bodies.find(boundary, places).map(polygon_of)
  polygons.sort_with((a, b) => a.outer < b.outer)
  polygons.map(polygon => Polygon {
    outer: polygon.outer.map(index => places[index]),
    holes: polygon.holes.map(hole => hole.map(index => places[index])),
  })
}

fn polygon_of(body: Body) -> Polygon<Int> {
  var rings = rings_of(body.links).sorted()
  first = body.links[0]
  outer = rings.find_where(ring => ring[0] == first.from and ring[1] == first.to)
    else panic("a body's first link starts a ring")

  Polygon { outer: rings.remove(outer), holes: rings }
}

// Follows the links, and cuts off a ring whenever the walk comes back to a place. Where rings
// touch, the way on makes no difference: if the links made rings in two ways, they'd cut the body
// in two.
fn rings_of(links: [Link]) -> List<List<Int>> {
  var exits = Map<Int, List<Int>>(), rings = List<List<Int>>()
  for link in links { exits.get_or_insert(link.from, []).push(link.to) }
  for link in links {
    var path = List<Int>(), passed = Set<Int>(), place = link.from
    while exits[place].pop() is some(next) {
      path.push(place)
      passed.add(place)
      if passed.has(next) {
        ring = path.split_off(
          path.find_last_where(each => each == next) else panic("the path passed here")
        )
        for each in ring { _ = passed.swap_remove(each) }
        rings.push(from_the_west(ring))
      }

      place = next
    }

    if not path.is_empty() { panic("as many links leave a place as reach it") }
  }

  rings
}

fn from_the_west(ring: [Int]) -> List<Int> {
  west = ring.find_min_by(index => index) else panic("a ring has a place")
  ring[west..] + ring[..west]
}
