// Outlines waters as polygons, in the one form that the map's table gives them.
import ./analysis { Division, Influence }
import ./bodies { Body, Link }
import ./borders { Border }
import ./plane { Group, Position }
import ./walks { Walk }

// A connected body of water. The outer ring is anticlockwise and the holes are clockwise. Each
// starts at its westernmost place, and has no place twice, not even at its end.
pub data Polygon<T> { outer: List<T>, holes: List<List<T>> }

pub type Shape = List<Polygon<Position>>

pub spec fn has_no_repeat<T: Exact>(ring: [T]) -> Bool {
  every j in 0..ring.size {
    every i in 0..j { ring[i] != ring[j] }
  }
}

// No ring passes through a place twice, and each lists only these places.
pub spec fn is_drawn_through(shape: [Polygon<Position>], places: [Position]) -> Bool {
  every polygon in shape {
    is_ring_through(polygon.outer, places)
      and every hole in polygon.holes { is_ring_through(hole, places) }
  }
}

pub spec fn is_ring_through(ring: [Position], places: [Position]) -> Bool {
  has_no_repeat(ring) and every place in ring { places.has(place) }
}

pub fn of_group(group: Group, division: Division) -> Shape {
  claim is_drawn_through(result, borders.landmarks(division))

  enclosed_by(borders.around(group, division), borders.landmarks(division))
}

// The waters that change sides. Ignoring islets gains their group nothing, so what the group keeps
// lies within what it had, and can be cut out of that.
pub fn moved(before: Division, influence: Influence) -> Shape {
  claim is_drawn_through(result, borders.landmarks(before) + borders.landmarks(influence.without))

  had = borders.around(influence.islets.group, before)
  kept = borders.around(influence.islets.group, influence.without)
  enclosed_by(
    had + kept.map(border => border.reversed()),
    borders.landmarks(before) + borders.landmarks(influence.without),
  )
}

fn enclosed_by(boundary: [Border], landmarks: [Position]) -> Shape {
  claim is_drawn_through(result, landmarks)

  places = from_west_to_east(landmarks)
  polygons_of(bodies.find(boundary, places)).map(polygon => Polygon {
    outer: located(polygon.outer, places),
    holes: polygon.holes.map(hole => located(hole, places)),
  })
}

// Once the places are sorted, their indexes compare as they do.
fn from_west_to_east(landmarks: [Position]) -> List<Position> {
  claim has_no_repeat(result) and every place in result { landmarks.has(place) }

  var places = Set.of(landmarks).keys()
  places.sort_with((a, b) => a.is_before(b))
  places
}

fn polygons_of(found: [Body]) -> List<Polygon<Int>> {
  claim every polygon in result {
    has_no_repeat(polygon.outer) and every hole in polygon.holes { has_no_repeat(hole) }
  }

  var polygons = found.map(body => polygon_of(body))
  polygons.sort_with((a, b) => a.outer < b.outer)
  polygons
}

fn located(ring: [Int], places: [Position]) -> List<Position> {
  claim if has_no_repeat(ring) and has_no_repeat(places) { is_ring_through(result, places) }

  ring.map(index => places[index])
}

fn polygon_of(body: Body) -> Polygon<Int> {
  claim has_no_repeat(result.outer) and every hole in result.holes { has_no_repeat(hole) }

  var rings = rings_of(body.links).sorted()
  first = body.links[0]
  outer = rings.find_where(ring => ring[0] == first.from and ring[1] == first.to)
    else panic("a body's first link starts a ring")

  Polygon { outer: rings.remove(outer), holes: rings }
}

// Follows the links, and cuts off a ring whenever the walk comes back to a place. Where rings
// touch, the way on makes no difference: if the links made rings in two ways, they'd cut the body
// in two.
fn rings_of(links: [Link]) -> List<List<Int>> {
  claim every ring in result { has_no_repeat(ring) }

  var exits = Map<Int, List<Int>>(), rings = List<List<Int>>()
  for link in links { exits.get_or_insert(link.from, []).push(link.to) }
  for link in links {
    var walk = Walk<Link>(), place = link.from
    while exits[place].pop() is some(next) {
      if walk.add(Link { from: place, to: next }) is some(ring) {
        rings.push(ring.map(step => step.from))
      }

      place = next
    }

    if not walk.path.is_empty() { panic("as many links leave a place as reach it") }
  }

  rings
}
