// Works out what an edge of a square means to each of that square's quarters.
//
// Bit q of an edge's *code* says that it touches quarter q. Bit 4 + q says that it crosses the path
// from the square's corner to that quarter's.
import ./geometry { Edge, Square }
import ./vertices { Distance, Offset, near_reach }

pub fn exact_code(edge: Edge, square: Square) -> u8 {
  require square.width > 1

  var code = u8(0)
  for quarter in 0..4 {
    part = square.quarter(quarter)
    if edge.touches(part) { code |= u8(1) << quarter }
    if quarter > 0 and edge.crosses_path(square.corner, part.corner) { code |= u8(16) << quarter }
  }

  code
}

// For a square this small, and an edge this near its centre, all of the arithmetic fits in 32 bits.
pub const widest_small_square = 1 << 15
const reach = 20_000

pub type SmallHalf = i32 where 1 <= it <= widest_small_square / 2
type Close = i32 where -reach <= it <= reach

// No edge crosses the path to the first quarter, which is empty, so its bit is free for this.
pub const out_of_reach: u8 = 16

pub const batch_size = 64
pub const lanes = 16

// An edge's two offsets. Vectors can only read a record whose fields are numbers.
pub data Ends { x0: Distance, y0: Distance, x1: Distance, y1: Distance }

pub inline fn Ends.of(from: Offset, to: Offset) -> Ends {
  Ends { x0: from.x, y0: from.y, x1: to.x, y1: to.y }
}

// This stands for an edge whose ends aren't offsets. No centre is close to both of these.
pub const distant_ends = Ends { x0: -near_reach, y0: 0, x1: near_reach - 1, y1: 0 }

// Gives the first `count` edges their codes, or marks them `out_of_reach`. They all have to touch
// the square. `centre` is the corner of its last quarter, and `half` is a quarter's width.
pub simd fn find_codes(
  edges: [Ends],
  count: Int,
  centre: Offset,
  half: SmallHalf,
) -> [u8; batch_size] {
  require edges.size >= batch_size

  var codes = [u8(0); batch_size]
  for group in 0..batch_size / lanes {
    first = group * lanes
    if first >= count { break }

    var row = [i32(0); lanes]
    for k in 0..lanes {
      (x0, y0) = (edges[first + k].x0 - centre.x, edges[first + k].y0 - centre.y)
      (x1, y1) = (edges[first + k].x1 - centre.x, edges[first + k].y1 - centre.y)
      is_close =
        (min(min(x0, y0), min(x1, y1)) >= -reach) & (max(max(x0, y0), max(x1, y1)) <= reach)
      code = close_code(closer(x0), closer(y0), closer(x1), closer(y1), half)
      row[k] = if is_close { code } else { i32(out_of_reach) }
    }

    for k in 0..lanes { codes[first + k] = u8.wrap(row[k]) }
  }

  codes
}

// A lane can't skip its work, so an edge that's out of reach is given a code that isn't used.
inline fn closer(distance: i32) -> Close { max(min(distance, reach), -reach) }

// This is `exact_code` for an edge that touches the square, with the square's centre at 0,0.
inline fn close_code(x0: Close, y0: Close, x1: Close, y1: Close, half: SmallHalf) -> i32 {
  (dx, dy) = (x1 - x0, y1 - y0)

  // The edge's turn to each quarter's corner, and how far that falls and rises across a quarter.
  turn3 = x0 * y1 - x1 * y0
  turn2 = turn3 + dy * half
  turn1 = turn3 - dx * half
  turn0 = turn2 - dx * half
  fall = (max(dy, 0) - min(dx, 0)) * (half - 1)
  rise = (min(dy, 0) - max(dx, 0)) * (half - 1)

  (west, east) = (min(x0, x1) < 0, max(x0, x1) >= 0)
  (south, north) = (min(y0, y1) < 0, max(y0, y1) >= 0)
  touches = bit(west & south & (rise <= turn0) & (turn0 <= fall), 1)
    | bit(east & south & (rise <= turn1) & (turn1 <= fall), 2)
    | bit(west & north & (rise <= turn2) & (turn2 <= fall), 4)
    | bit(east & north & (rise <= turn3) & (turn3 <= fall), 8)

  // These follow `Edge.crosses_path`.
  is_level_with_south = (y0 > -half) != (y1 > -half)
  is_level_with_north = (y0 > 0) != (y1 > 0)
  crosses_first_ray = is_level_with_south & is_to_the_east(turn0, dy)
  is_from_in_strip = (min(x0, y0) > -half) & (y0 <= 0)
  is_to_in_strip = (min(x1, y1) > -half) & (y1 <= 0)
  crossings = bit(crosses_first_ray, 32 + 64 + 128)
    ^ bit(is_level_with_south & is_to_the_east(turn1, dy), 32)
    ^ bit(is_level_with_north & is_to_the_east(turn2, dy), 64)
    ^ bit(is_level_with_north & is_to_the_east(turn3, dy), 128)
    ^ bit(is_from_in_strip != is_to_in_strip, 64 + 128)

  touches | crossings
}

inline fn bit(is_set: Bool, value: i32) -> i32 {
  if is_set { value } else { 0 }
}

// Whether the turn is positive for an edge that goes north, or negative for one that goes south.
inline fn is_to_the_east(turn: i32, dy: i32) -> Bool {
  south = dy >> 31
  turn ^ south > south
}
