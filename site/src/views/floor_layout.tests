fn Floor.touches(self, spot: Int, point: Point) -> Bool {
  corner = @corner(spot)
  0 <= point.x - corner.x <= spot_width and 0 <= point.y - corner.y <= spot_height
}

fn Floor.is_crossed(self, spot: Int, a: Point, b: Point) -> Bool {
  corner = @corner(spot)
  max(a.x, b.x) > corner.x
    and min(a.x, b.x) < corner.x + spot_width
    and max(a.y, b.y) > corner.y
    and min(a.y, b.y) < corner.y + spot_height
}

type Spot = Int where 0 <= it < 14

test "each cable joins its two spots, and crosses none" (pairs: List<(Spot, Spot)>) {
  floor = Floor(14, each(3, 4, 5, 8), pairs.map(((from, to)) => (Int(from), Int(to))))
  for at, points in floor.cables() {
    expect floor.touches(pairs[at].0, points[0])
      and floor.touches(pairs[at].1, points[points.size - 1])
    for i in 1..points.size {
      for spot in 0..floor.spots { expect not floor.is_crossed(spot, points[i - 1], points[i]) }
    }
  }
}

// The least distance between two cables where they run side by side, or meet end to end.
pub fn tightest(cables: [List<Point>]) -> Int? {
  var distances = List<Int>()
  for at, cable in cables {
    for other in cables[..at] {
      for i in 1..cable.size {
        for j in 1..other.size {
          (a, b, c, d) = (cable[i - 1], cable[i], other[j - 1], other[j])
          if a.y == b.y and c.y == d.y and overlap(a.x, b.x, c.x, d.x) {
            distances.push((a.y - c.y).abs())
          }

          if a.x == b.x and c.x == d.x and overlap(a.y, b.y, c.y, d.y) {
            distances.push((a.x - c.x).abs())
          }
        }
      }
    }
  }

  distances.min()
}

fn overlap(a: Int, b: Int, c: Int, d: Int) -> Bool {
  min(a, b) <= max(c, d) and min(c, d) <= max(a, b)
}

test "no cable lies on another, or leaves the floor" (pairs: List<(Spot, Spot)>) {
  floor = Floor(14, each(3, 4, 5, 8), pairs.map(((from, to)) => (Int(from), Int(to))))

  // A spot doesn't widen, so its edge only holds so many. Plans put about a dozen there at most.
  is_edge_full = floor.lanes_in.any(
    (passage, lanes) => passage is :door(_, _) | :right_of(_) and lanes.size > 97
  )

  expect tightest(floor.cables()) != 0 or is_edge_full
  for point in floor.cables().flat_map(it => it) {
    expect 0 < point.x < floor.width() and 0 < point.y < floor.height()
  }
}

test "ten cables between the same two spots keep apart, whichever way they go" {
  (from, to) = (each(0..12), each(0..12))
  if from == to { return }
  pairs = List.filled_by(10, at => if at % 2 == 0 { (from, to) } else { (to, from) })
  is_straight_down = (from - to).abs() == 3
  expect (tightest(Floor(12, 3, pairs).cables()) else 0) >= if is_straight_down { 5 } else { 10 }
}

test "an aisle only widens for cables that run side by side" {
  empty = Floor(10, 5, [])
  expect Floor(10, 5, [(0, 6), (3, 9)]).height() == empty.height()
  expect Floor(10, 5, [(0, 8), (3, 6)]).height() == empty.height() + lane_width
}
