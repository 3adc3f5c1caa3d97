part of patches

// The champion's lead is linear in the place, so it's least at the corner on the rival's side.
proof fn corner_decides(champion: Point, rival: Point, area: Rectangle, place: Place) {
  spec x = if rival.x > champion.x { area.east } else { area.west }
  spec y = if rival.y > champion.y { area.north } else { area.south }
  spec lead = (rival.x - x) * (rival.x - x)
    + (rival.y - y) * (rival.y - y)
    - (champion.x - x) * (champion.x - x)
    - (champion.y - y) * (champion.y - y)
  claim if lead > 0 and place.is_in(area) { place.remoteness(champion) < place.remoteness(rival) }

  x_gain = (rival.x - champion.x) * (x * place.scale - place.x)
  y_gain = (rival.y - champion.y) * (y * place.scale - place.y)

  // The lead at a place is the lead at the corner, plus what's gained by moving away from it.
  prove place.remoteness(rival) - place.remoteness(champion)
    == place.scale * (place.scale * lead + 2 * x_gain + 2 * y_gain)
  if lead > 0 and place.is_in(area) {
    prove x_gain >= 0 and y_gain >= 0
    scaling_keeps_order(0, lead, place.scale)
  }
}
