// A slow, plain model of the map's shapes. It glues the model's convex tiles together, and writes
// the result in the one form that NOTES.md gives a shape. Only the arithmetic of fractions is
// shared with the code.
import ./fraction { Fraction }
import ./model { Tile, is_west_of }
import ./plane { Position }

// It ends by repeating its first place.
pub type Ring = List<Position>

// Each polygon is its outer ring and then its holes. The rings list only the landmarks.
pub fn polygons(tiles: [Tile], landmarks: Set<Position>) -> List<List<Ring>> {
  corners = Set.of(tiles.flat_map(tile => tile.keys().map(ends => ends.0))).union(landmarks).keys()
  var found = List<List<Ring>>()
  for body in glued(tiles.map(tile => cut_at(corners, tile))) {
    border = body.keys().filter(((a, b)) => not body.has((b, a)))
    var rings = rings_along(border).map(ring => written(ring.filter(place => landmarks.has(place))))
    rings.sort_with((a, b) => is_ring_before(a, b))
    [outer] = rings.filter(ring => is_anticlockwise(ring)) else panic("a body has one outer ring")
    found.push([outer] + rings.filter(ring => ring != outer))
  }

  found.sort_with((a, b) => is_ring_before(a[0], b[0]))
  found
}

// By the shoelace formula, in which clockwise rings count against the others.
pub fn area_of(shape: [List<Ring>]) -> Fraction {
  var twice = Fraction.whole(0)
  for ring in shape.flat_map(rings => copy rings) {
    for i in 1..ring.size {
      twice = twice.add(ring[i - 1].x.mul(ring[i].y)).sub(ring[i].x.mul(ring[i - 1].y))
    }
  }

  twice.mul(Fraction(1, 2))
}

fn is_anticlockwise(ring: Ring) -> Bool { Fraction.whole(0).is_below(area_of([[ring]])) }

fn cut_at(corners: [Position], tile: Tile) -> Tile {
  var pieces = Set<(Position, Position)>()
  for (a, b) in tile {
    var stops = corners.filter(place => is_between(a, place, b))
    stops.sort_with((one, other) => is_west_of(one, other) == is_west_of(a, b))
    route = [a] + stops + [b]
    for i in 1..route.size { pieces.add((route[i - 1], route[i])) }
  }

  pieces
}

fn is_between(a: Position, place: Position, b: Position) -> Bool {
  ((is_west_of(a, place) and is_west_of(place, b))
      or (is_west_of(b, place) and is_west_of(place, a)))
    and b.x.sub(a.x).mul(place.y.sub(a.y)) == b.y.sub(a.y).mul(place.x.sub(a.x))
}

// The edges of each body of water. Tiles that share an edge are in the same one.
fn glued(tiles: [Tile]) -> List<Tile> {
  var bodies = List<Tile>()
  for tile in tiles {
    neighbors = bodies.filter(body => tile.any(((a, b)) => body.has((b, a))))
    bodies.retain(body => not neighbors.has(body))
    bodies.push(Set.of(neighbors.flat_map(body => body.keys())).union(tile))
  }

  bodies
}

// Each edge is on the ring that takes the shortest way back to its start.
fn rings_along(border: [(Position, Position)]) -> List<List<Position>> {
  var rings = List<List<Position>>()
  for (start, next) in border {
    if rings.any(ring => ring.has(start) and ring.has(next)) { continue }

    var routes: List<List<Position>> = [[next]]
    while not routes[0].has(start) {
      route = routes.remove(0)
      for (a, b) in border {
        if a == route.last() and not route.has(b) { routes.push(route + [b]) }
      }
    }

    rings.push(routes[0])
  }

  rings
}

fn written(places: [Position]) -> Ring {
  west = places.find_where(place => not places.any(other => is_west_of(other, place)))
    else panic("a ring has landmarks")
  places[west..] + places[..west + 1]
}

fn is_ring_before(a: Ring, b: Ring) -> Bool {
  for i in 0..min(a.size, b.size) {
    if a[i] != b[i] { return is_west_of(a[i], b[i]) }
  }

  a.size < b.size
}
