// The floor plan's geometry. Spots stand in a grid, and cables run along the aisles between its
// rows and the gaps between its columns, so that none crosses a spot.

pub const spot_width = 132
pub const spot_height = 116
const gap = 32
const aisle = 48

// Cables that share a passage, or an edge of a spot, are moved aside by these amounts in turn.
const lanes = [0, -6, 6, -12, 12]
const gap_lanes = [0, -6, 6]
const side_ports = [0, 16, -16, 32, -32]
const top_ports = [-9, 9, -27, 27, -45, 45]
const bottom_ports = [0, 18, -18, 36, -36]

pub data Point { x: Int, y: Int }

pub data Floor { spots: Int, columns: Int }

pub fn Floor.width(self) -> Int { @columns * (spot_width + gap) + gap }

pub fn Floor.height(self) -> Int {
  @spots.ceil_div(@columns) * (spot_height + aisle) + aisle / 2
}

// Returns a spot's top left corner.
pub fn Floor.corner(self, spot: Int) -> Point {
  Point {
    x: gap + spot % @columns * (spot_width + gap),
    y: aisle + spot / @columns * (spot_height + aisle),
  }
}

// An aisle or a gap is known by the coordinate of its middle.
type Passage =
  | aisle(y: Int)
  | gap(x: Int)
  | top(spot: Int)
  | bottom(spot: Int)
  | right_side(spot: Int)

type Wiring { floor: Floor, cables_in: Map<Passage, Int> = Map() }

// Returns the corners of a cable for each pair of spots.
pub fn Floor.cables(self, pairs: [(Int, Int)]) -> List<List<Point>> {
  var wiring = Wiring { floor: self }
  pairs.map(((from, to)) => wiring.lay(from, to))
}

fn Wiring.lay(edit self, from: Int, to: Int) -> List<Point> {
  rows_down = to / @floor.columns - from / @floor.columns
  if rows_down == 0 and (to - from).abs() == 1 { return @lay_next_door(from, to) }
  (start, first_aisle) = @plug(from, is_below: rows_down > 0)
  (end, last_aisle) = @plug(to, is_below: rows_down < 0)
  first_y = first_aisle + @shift(:aisle(first_aisle), lanes)
  var points: List<Point> = [start, Point { x: start.x, y: first_y }]
  var last_y = first_y
  if last_aisle != first_aisle {
    beside = @floor.corner(to).x - gap / 2
    x = beside + @shift(:gap(beside), gap_lanes)
    last_y = last_aisle + @shift(:aisle(last_aisle), lanes)
    points.extend([Point { x, y: first_y }, Point { x, y: last_y }])
  }

  points + [Point { x: end.x, y: last_y }, end]
}

fn Wiring.lay_next_door(edit self, from: Int, to: Int) -> List<Point> {
  left = min(from, to)
  corner = @floor.corner(left)
  x = corner.x + spot_width
  y = corner.y + spot_height / 2 + @shift(:right_side(left), side_ports)
  points: List<Point> = [Point { x, y }, Point { x: x + gap, y }]
  if from == left { points } else { points.reversed() }
}

// Returns where a cable meets a spot, and the middle of the aisle on that side.
fn Wiring.plug(edit self, spot: Int, is_below: Bool = false) -> (Point, Int) {
  corner = @floor.corner(spot)
  middle = corner.x + spot_width / 2
  if is_below {
    y = corner.y + spot_height
    (Point { x: middle + @shift(:bottom(spot), bottom_ports), y }, y + aisle / 2)
  } else {
    (Point { x: middle + @shift(:top(spot), top_ports), y: corner.y }, corner.y - aisle / 2)
  }
}

fn Wiring.shift(edit self, passage: Passage, shifts: [Int]) -> Int {
  edit count = @cables_in.get_or_insert(passage, 0)
  count += 1
  shifts[(count - 1) % shifts.size]
}
