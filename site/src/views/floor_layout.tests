fn Floor.touches(self, spot: Int, point: Point) -> Bool {
  corner = @corner(spot)
  0 <= point.x - corner.x <= spot_width and 0 <= point.y - corner.y <= spot_height
}

fn Floor.is_crossed(self, spot: Int, a: Point, b: Point) -> Bool {
  corner = @corner(spot)
  max(a.x, b.x) > corner.x
    and min(a.x, b.x) < corner.x + spot_width
    and max(a.y, b.y) > corner.y
    and min(a.y, b.y) < corner.y + spot_height
}

type Spot = Int where 0 <= it < 14

test "each cable joins its two spots, and crosses none" (pairs: List<(Spot, Spot)>) {
  floor = Floor { spots: 14, columns: each(3, 4, 5, 8) }
  for at, points in floor.cables(pairs.map(((from, to)) => (Int(from), Int(to)))) {
    expect floor.touches(pairs[at].0, points[0])
      and floor.touches(pairs[at].1, points[points.size - 1])
    for i in 1..points.size {
      for spot in 0..floor.spots { expect not floor.is_crossed(spot, points[i - 1], points[i]) }
    }
  }
}
