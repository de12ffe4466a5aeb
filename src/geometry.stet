// Points, edges and squares on the integer grid. All of the arithmetic is exact.
part proofs/geometry

// The grid is as wide as it can be while a square's width fits in an Int.
pub const grid_width = 1 << 62
pub const lowest_coordinate = -(grid_width / 2)
pub const highest_coordinate = grid_width / 2 - 1

pub type Coordinate = Int where lowest_coordinate <= it <= highest_coordinate
pub type Width = Int where 1 <= it <= grid_width and it.is_power_of_two()

// The quarters of a square are southwest, southeast, northwest and northeast, in that order.
pub type Quarter = Int where 0 <= it < 4

pub data Point { x: Coordinate, y: Coordinate }
pub data Edge { from: Point, to: Point }

// A block of `width` by `width` grid points, of which `corner` has the lowest x and y.
pub data Square { corner: Point, width: Width }
  where corner.x + width - 1 <= highest_coordinate, corner.y + width - 1 <= highest_coordinate

// The smallest box that holds some points.
pub data Bounds { low: Point, high: Point }

pub fn Bounds.of(point: Point) -> Bounds { Bounds { low: point, high: point } }

pub fn Bounds.join(self, other: Bounds) -> Bounds {
  Bounds {
    low: Point { x: min(@low.x, other.low.x), y: min(@low.y, other.low.y) },
    high: Point { x: max(@high.x, other.high.x), y: max(@high.y, other.high.y) },
  }
}

// Returns none if the square would hang over the end of the grid.
pub fn Square.at(corner: Point, width: Width) -> Square? {
  if max(corner.x, corner.y) + width - 1 > highest_coordinate { return none }
  Square { corner, width }
}

// Returns the smallest square that holds the box from `low` to `high`. Its corner is `low`, unless
// it would then hang over the end of the grid.
pub fn Square.around(low: Point, high: Point) -> Square {
  claim every point: Point {
    if low.x <= point.x <= high.x and low.y <= point.y <= high.y { is_within(point, result) }
  }

  var width: Width = 1
  while width <= max(high.x - low.x, high.y - low.y) { width *= 2 }
  last_start = highest_coordinate - width + 1
  Square { corner: Point { x: min(low.x, last_start), y: min(low.y, last_start) }, width }
}

pub fn Square.far_corner(self) -> Point {
  Point { x: @corner.x + @width - 1, y: @corner.y + @width - 1 }
}

pub fn Square.has(self, point: Point) -> Bool {
  claim result == is_within(point, self)

  @corner.x <= point.x < @corner.x + @width and @corner.y <= point.y < @corner.y + @width
}

// Whether the point is in the square, but not on its south or west side. An edge between two such
// points can't cross a path that runs between the corners of squares.
pub fn Square.has_well_inside(self, point: Point) -> Bool {
  @corner.x < point.x < @corner.x + @width and @corner.y < point.y < @corner.y + @width
}

pub fn Square.quarter(self, quarter: Quarter) -> Square {
  require @width > 1
  claim result.width * 2 == @width and is_part_of(result, self)

  half = @width / 2
  x = if quarter % 2 == 0 { @corner.x } else { @corner.x + half }
  y = if quarter < 2 { @corner.y } else { @corner.y + half }
  Square { corner: Point { x, y }, width: half }
}

pub fn Square.quarter_with(self, point: Point) -> Quarter {
  claim if @width > 1 and is_within(point, self) { is_within(point, @quarter(result)) }

  half = @width / 2
  Int(point.x >= @corner.x + half) + 2 * Int(point.y >= @corner.y + half)
}

// This is positive for a point to the left of the edge's line, and negative for one to its right.
fn Edge.turn_to(self, point: Point) -> i128 {
  claim result == turn(self, point.x, point.y)

  i128(@to.x - @from.x) * i128(point.y - @from.y) - i128(@to.y - @from.y) * i128(point.x - @from.x)
}

// Whether the edge's bounding box meets the box from `low` to `high`.
fn Edge.is_near(self, low: Point, high: Point) -> Bool {
  min(@from.x, @to.x) <= high.x
    and max(@from.x, @to.x) >= low.x
    and min(@from.y, @to.y) <= high.y
    and max(@from.y, @to.y) >= low.y
}

pub fn Edge.has(self, point: Point) -> Bool {
  claim result == lies_on(point, self)

  @is_near(point, point) and @turn_to(point) == 0
}

// Whether any part of the edge is in the square or on its border, even between grid points.
pub fn Edge.touches(self, square: Square) -> Bool {
  claim result == meets(self, square)

  low = square.corner
  high = square.far_corner()
  if not @is_near(low, high) { return false }

  // The line misses the square if the two corners that are furthest across it are on one side.
  goes_east = @to.x >= @from.x
  goes_north = @to.y >= @from.y
  leftmost = Point {
    x: if goes_north { low.x } else { high.x },
    y: if goes_east { high.y } else { low.y },
  }

  rightmost = Point {
    x: if goes_north { high.x } else { low.x },
    y: if goes_east { low.y } else { high.y },
  }

  proof corners_are_extreme(self, low.x, low.y, high.x, high.y)
  @turn_to(rightmost) <= 0 <= @turn_to(leftmost)
}

// Whether the edge crosses the ray that goes east from the point. The ray starts a hair to the east
// of the point, and far less to its north, so that it never meets a vertex or runs along an edge.
pub fn Edge.crosses_ray(self, point: Point) -> Bool {
  claim result == passes_east_of(self, point)

  if @from.y <= point.y < @to.y { return @turn_to(point) > 0 }
  @to.y <= point.y < @from.y and @turn_to(point) < 0
}

// Whether the edge crosses, just once, the path that goes north or south from `start` and then east
// or west to `end`. Both are nudged as in `crosses_ray`.
//
// The path and the two rays enclose a strip that's open to the east. An edge crosses that strip's
// border an odd number of times exactly when one of its ends is inside.
pub fn Edge.crosses_path(self, start: Point, end: Point) -> Bool {
  claim result == separates(self, start, end)

  crosses_one_ray = @crosses_ray(start) != @crosses_ray(end)
  has_one_end_inside = is_in_strip(@from, start, end) != is_in_strip(@to, start, end)
  crosses_one_ray != has_one_end_inside
}

fn is_in_strip(vertex: Point, start: Point, end: Point) -> Bool {
  vertex.x > start.x and (vertex.y <= start.y) != (vertex.y <= end.y)
}

// The rest are the terms that claims are stated in.

pub spec fn is_within(point: Point, square: Square) -> Bool {
  0 <= point.x - square.corner.x < square.width and 0 <= point.y - square.corner.y < square.width
}

pub spec fn is_part_of(inner: Square, outer: Square) -> Bool {
  0 <= inner.corner.x - outer.corner.x <= outer.width - inner.width
    and 0 <= inner.corner.y - outer.corner.y <= outer.width - inner.width
}

// Twice the signed area of the triangle that an edge makes with a point.
pub spec fn turn(edge: Edge, x: Int, y: Int) -> Int {
  (edge.to.x - edge.from.x) * (y - edge.from.y) - (edge.to.y - edge.from.y) * (x - edge.from.x)
}

pub spec fn lies_on(point: Point, edge: Edge) -> Bool {
  turn(edge, point.x, point.y) == 0
    and (edge.from.x <= point.x <= edge.to.x or edge.to.x <= point.x <= edge.from.x)
    and (edge.from.y <= point.y <= edge.to.y or edge.to.y <= point.y <= edge.from.y)
}

// The test of the usual even-odd rule: just one end of the edge is above the point, and the edge
// reaches the point's height to the east of it.
pub spec fn passes_east_of(edge: Edge, point: Point) -> Bool {
  area = turn(edge, point.x, point.y)
  (edge.from.y > point.y) != (edge.to.y > point.y)
    and if edge.to.y > edge.from.y { area > 0 } else { area < 0 }
}

// An edge meets a square unless an axis or the edge's own line lies between them.
pub spec fn meets(edge: Edge, square: Square) -> Bool {
  (west, south) = (square.corner.x, square.corner.y)
  (east, north) = (west + square.width - 1, south + square.width - 1)
  (a, b) = (turn(edge, west, south), turn(edge, east, south))
  (c, d) = (turn(edge, west, north), turn(edge, east, north))
  not (max(edge.from.x, edge.to.x) < west
    or min(edge.from.x, edge.to.x) > east
    or max(edge.from.y, edge.to.y) < south
    or min(edge.from.y, edge.to.y) > north
    or (a > 0 and b > 0 and c > 0 and d > 0)
    or (a < 0 and b < 0 and c < 0 and d < 0))
}

pub spec fn separates(edge: Edge, start: Point, end: Point) -> Bool {
  (passes_east_of(edge, start) != passes_east_of(edge, end))
    != (lies_between_rays(edge.from, start, end) != lies_between_rays(edge.to, start, end))
}

pub spec fn lies_between_rays(vertex: Point, start: Point, end: Point) -> Bool {
  vertex.x > start.x and min(start.y, end.y) < vertex.y <= max(start.y, end.y)
}
