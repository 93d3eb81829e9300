// The floor plan's geometry. Spots stand in a grid, and cables run along the aisles between its
// rows and the gaps between its columns, so that none crosses a spot. Each cable has a lane to
// itself wherever it goes, and the aisles and gaps widen to hold their lanes.

pub const spot_width = 132
pub const spot_height = 116
const min_gap = 32
const min_aisle = 48
const lane_width = 10

// Cables meet a spot this far apart, unless they need more of its edge than `max_ports_width`.
const port_width = 18
const max_ports_width = 96

pub data Point { x: Int, y: Int }

// An aisle is above its row, and a gap is to the left of its column. The two spots that face each
// other across an aisle share a door, so that their cables don't meet head on.
type Passage =
  | aisle(row: Int)
  | gap(column: Int)
  | door(row: Int, column: Int)
  | right_of(spot: Int)

data Lane { passage: Passage, number: Int }

// The lanes are in the order that the cable takes them.
data Route { from: Int, to: Int, lanes: List<Lane> }

// The part of a lane that one cable takes up, with both ends included.
data Stretch { first: Int, last: Int }

pub type Floor {
  spots: Int,
  columns: Int,
  routes: List<Route> = [],
  lanes_in: Map<Passage, List<List<Stretch>>> = Map(),
}

// Makes a floor that has room for a cable between each pair of spots.
pub fn Floor.new(spots: Int, columns: Int, pairs: [(Int, Int)]) -> Floor {
  var floor = Floor { spots, columns }
  for (from, to) in pairs {
    lanes = floor.take_lanes(from, to)
    floor.routes.push(Route { from, to, lanes })
  }

  floor
}

fn Floor.take_lanes(edit self, from: Int, to: Int) -> List<Lane> {
  rows_down = to / @columns - from / @columns
  if rows_down == 0 and (to - from).abs() == 1 { return [@take_lane(:right_of(min(from, to)))] }
  (first_aisle, first_column) = (from / @columns + Int(rows_down > 0), from % @columns)
  (last_aisle, last_column) = (to / @columns + Int(rows_down < 0), to % @columns)
  var lanes: List<Lane> = [@take_lane(:door(first_aisle, first_column))]

  // Along an aisle, the gaps are at even places, and the doors at the odd ones between.
  (start, turn, end) = (first_column * 2 + 1, last_column * 2, last_column * 2 + 1)
  if first_aisle == last_aisle {
    lanes.push(@take_lane(:aisle(first_aisle), from: start, to: end))
  } else {
    lanes.push(@take_lane(:aisle(first_aisle), from: start, to: turn))
    lanes.push(@take_lane(:gap(last_column), from: first_aisle, to: last_aisle))
    lanes.push(@take_lane(:aisle(last_aisle), from: turn, to: end))
  }

  lanes + [@take_lane(:door(last_aisle, last_column))]
}

// Takes the first lane that's free for this stretch, or else adds one.
fn Floor.take_lane(edit self, passage: Passage, from: Int = 0, to: Int = 0) -> Lane {
  wanted = Stretch { first: min(from, to), last: max(from, to) }
  edit lanes = @lanes_in.get_or_insert(passage, [])
  number = lanes.find_where(
    lane => lane.all(taken => taken.last < wanted.first or wanted.last < taken.first)
  ) else lanes.size

  if number == lanes.size { lanes.push([]) }
  lanes[number].push(wanted)
  Lane { passage, number }
}

// How many lanes a passage has beyond its first.
fn Floor.extra_lanes(self, passage: Passage) -> Int { (@lanes_in.get(passage)?.size else 1) - 1 }

// Returns the left edge of a column's gap.
fn Floor.gap_left(self, column: Int) -> Int {
  var x = column * (min_gap + spot_width)
  for earlier in 0..column { x += @extra_lanes(:gap(earlier)) * lane_width }
  x
}

// Returns the top edge of a row's aisle.
fn Floor.aisle_top(self, row: Int) -> Int {
  var y = row * (min_aisle + spot_height)
  for earlier in 0..row { y += @extra_lanes(:aisle(earlier)) * lane_width }
  y
}

pub fn Floor.width(self) -> Int { @gap_left(@columns) + min_gap }

pub fn Floor.height(self) -> Int { @aisle_top(@spots.ceil_div(@columns)) + min_aisle / 2 }

// Returns a spot's top left corner.
pub fn Floor.corner(self, spot: Int) -> Point {
  Point {
    x: @gap_left(spot % @columns + 1) - spot_width,
    y: @aisle_top(spot / @columns + 1) - spot_height,
  }
}

// Returns the x of a lane that runs up and down, or the y of one that runs across.
fn Floor.coordinate(self, lane: Lane) -> Int {
  match lane.passage {
    :aisle(row) => @aisle_top(row) + min_aisle / 2 + lane.number * lane_width
    :gap(column) => @gap_left(column) + min_gap / 2 + lane.number * lane_width
    :door(_, column) => @gap_left(column + 1) - spot_width / 2 + @port_shift(lane)
    :right_of(spot) => @corner(spot).y + spot_height / 2 + @port_shift(lane)
  }
}

fn Floor.port_shift(self, lane: Lane) -> Int {
  extra = @extra_lanes(lane.passage)
  if extra == 0 { return 0 }
  width = min(extra * port_width, max_ports_width)
  lane.number * width / extra - width / 2
}

// Returns the corners of each cable, in the order of the pairs.
pub fn Floor.cables(self) -> List<List<Point>> { @routes.map(route => @corners_of(route)) }

fn Floor.corners_of(self, route: Route) -> List<Point> {
  (from, to) = (@corner(route.from), @corner(route.to))
  lines = route.lanes.map(lane => @coordinate(lane))
  if lines is [y] {
    return [
      Point { x: edge(from.x, to.x, spot_width), y },
      Point { x: edge(to.x, from.x, spot_width), y },
    ]
  }

  // The lanes run up and down, and then across, by turns.
  ends = [edge(from.y, to.y, spot_height)] + lines + [edge(to.y, from.y, spot_height)]
  List.filled_by(lines.size + 1, at => if at % 2 == 0 {
    Point { x: ends[at + 1], y: ends[at] }
  } else {
    Point { x: ends[at], y: ends[at + 1] }
  })
}

// Of a spot's two edges, this is the one that faces the other spot, or the first if they're level.
fn edge(start: Int, other: Int, size: Int) -> Int {
  if start < other { start + size } else { start }
}
