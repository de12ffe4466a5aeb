// Points, edges and squares on the integer grid. All of the arithmetic is exact.

// The grid is as wide as it can be while a square's width fits in an Int.
pub const grid_width = 1 << 62
pub const lowest_coordinate = -(grid_width / 2)
pub const highest_coordinate = grid_width / 2 - 1

pub type Coordinate = Int where lowest_coordinate <= it <= highest_coordinate
pub type Width = Int where 1 <= it <= grid_width and it.is_power_of_two()

// The quarters of a square are southwest, southeast, northwest and northeast, in that order.
pub type Quarter = Int where 0 <= it < 4

pub data Point { x: Coordinate, y: Coordinate }
pub data Edge { from: Point, to: Point }

// A block of `width` by `width` grid points, of which `corner` has the lowest x and y.
pub data Square { corner: Point, width: Width }
  where corner.x + width - 1 <= highest_coordinate, corner.y + width - 1 <= highest_coordinate

// Returns none if the square would hang over the end of the grid.
pub fn Square.at(corner: Point, width: Width) -> Square? {
  if max(corner.x, corner.y) + width - 1 > highest_coordinate { return none }
  Square { corner, width }
}

// Returns the smallest square that holds the box from `low` to `high`. Its corner is `low`, unless
// it would then hang over the end of the grid.
pub fn Square.around(low: Point, high: Point) -> Square {
  var width: Width = 1
  while width <= max(high.x - low.x, high.y - low.y) { width *= 2 }
  last_start = highest_coordinate - width + 1
  Square { corner: Point { x: min(low.x, last_start), y: min(low.y, last_start) }, width }
}

pub fn Square.far_corner(self) -> Point {
  Point { x: @corner.x + @width - 1, y: @corner.y + @width - 1 }
}

pub fn Square.has(self, point: Point) -> Bool {
  @corner.x <= point.x < @corner.x + @width and @corner.y <= point.y < @corner.y + @width
}

pub fn Square.quarter(self, quarter: Quarter) -> Square {
  require @width > 1

  half = @width / 2
  x = if quarter % 2 == 0 { @corner.x } else { @corner.x + half }
  y = if quarter < 2 { @corner.y } else { @corner.y + half }
  Square { corner: Point { x, y }, width: half }
}

pub fn Square.quarter_with(self, point: Point) -> Quarter {
  half = @width / 2
  Int(point.x >= @corner.x + half) + 2 * Int(point.y >= @corner.y + half)
}

// This is positive for a point to the left of the edge's line, and negative for one to its right.
fn Edge.turn_to(self, point: Point) -> i128 {
  i128(@to.x - @from.x) * i128(point.y - @from.y) - i128(@to.y - @from.y) * i128(point.x - @from.x)
}

// Whether the edge's bounding box meets the box from `low` to `high`.
fn Edge.is_near(self, low: Point, high: Point) -> Bool {
  min(@from.x, @to.x) <= high.x
    and max(@from.x, @to.x) >= low.x
    and min(@from.y, @to.y) <= high.y
    and max(@from.y, @to.y) >= low.y
}

pub fn Edge.has(self, point: Point) -> Bool { @is_near(point, point) and @turn_to(point) == 0 }

// Whether any part of the edge is in the square or on its border, even between grid points.
pub fn Edge.touches(self, square: Square) -> Bool {
  low = square.corner
  high = square.far_corner()
  if not @is_near(low, high) { return false }

  // The line misses the square if the two corners that are furthest across it are on one side.
  goes_east = @to.x >= @from.x
  goes_north = @to.y >= @from.y
  leftmost = Point {
    x: if goes_north { low.x } else { high.x },
    y: if goes_east { high.y } else { low.y },
  }

  rightmost = Point {
    x: if goes_north { high.x } else { low.x },
    y: if goes_east { low.y } else { high.y },
  }

  @turn_to(rightmost) <= 0 <= @turn_to(leftmost)
}

// Whether the edge crosses the ray that goes east from the point. The ray starts a hair to the east
// of the point, and far less to its north, so that it never meets a vertex or runs along an edge.
pub fn Edge.crosses_ray(self, point: Point) -> Bool {
  if @from.y <= point.y < @to.y { return @turn_to(point) > 0 }
  @to.y <= point.y < @from.y and @turn_to(point) < 0
}

// Whether the edge crosses, just once, the path that goes north or south from `start` and then east
// or west to `end`. Both are nudged as in `crosses_ray`.
//
// The path and the two rays enclose a strip that's open to the east. An edge crosses that strip's
// border an odd number of times exactly when one of its ends is inside.
pub fn Edge.crosses_path(self, start: Point, end: Point) -> Bool {
  crosses_one_ray = @crosses_ray(start) != @crosses_ray(end)
  has_one_end_inside = is_in_strip(@from, start, end) != is_in_strip(@to, start, end)
  crosses_one_ray != has_one_end_inside
}

fn is_in_strip(vertex: Point, start: Point, end: Point) -> Bool {
  vertex.x > start.x and (vertex.y <= start.y) != (vertex.y <= end.y)
}
