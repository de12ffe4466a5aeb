// Works out what an edge of a square means to each of that square's quarters.
//
// Bit q of an edge's *code* says that it touches quarter q. Bit 4 + q says that it crosses the path
// from the square's corner to that quarter's.
part proofs/quarter_codes

import ./blocks { block_size }
import ./geometry { Edge, Point, Square, meets, separates, turn }
import ./vertices { Distance, Offset, near_reach }

// Returns the code of any edge that touches the square. It has no branches, since a processor can't
// guess where an edge goes.
pub simd fn code_of(edge: Edge, square: Square) -> u8 {
  require square.width > 1
  claim if meets(edge, square) { is_code(result, edge, square) }

  proof facts_give_code(edge, square)
  (half, centre) = (square.width / 2, square.quarter(3).corner)
  (x0, y0) = (edge.from.x - centre.x, edge.from.y - centre.y)
  (x1, y1) = (edge.to.x - centre.x, edge.to.y - centre.y)
  (dx, dy) = (edge.to.x - edge.from.x, edge.to.y - edge.from.y)

  // The edge's turn to each quarter's corner, and how far that can fall and rise across a quarter.
  turn3 = i128(x0) * y1 - i128(x1) * y0
  turn2 = turn3 + i128(dy) * half
  turn1 = turn3 - i128(dx) * half
  turn0 = turn2 - i128(dx) * half
  fall = i128(max(dy, 0) - min(dx, 0)) * (half - 1)
  rise = i128(max(dx, 0) - min(dy, 0)) * (half - 1)

  // This is the least turn that's positive. The test is reversed for an edge that goes south.
  (goes_north, least) = (dy >= 0, i128(Int(dy >= 0)))
  facts = Facts {
    west: min(x0, x1) < 0,
    east: max(x0, x1) >= 0,
    south: min(y0, y1) < 0,
    north: max(y0, y1) >= 0,
    line_meets: (
      (-rise <= turn0) & (turn0 <= fall),
      (-rise <= turn1) & (turn1 <= fall),
      (-rise <= turn2) & (turn2 <= fall),
      (-rise <= turn3) & (turn3 <= fall),
    ),
    line_is_east: (
      (turn0 >= least) == goes_north,
      (turn1 >= least) == goes_north,
      (turn2 >= least) == goes_north,
      (turn3 >= least) == goes_north,
    ),
    is_level_with_south: (y0 > -half) != (y1 > -half),
    is_level_with_north: (y0 > 0) != (y1 > 0),
    has_one_end_in_strip: ((min(x0, y0) > -half) & (y0 <= 0))
      != ((min(x1, y1) > -half) & (y1 <= 0)),
  }

  prove facts == facts_about(x0, y0, x1, y1, half)
  u8(facts.code())
}

// What a code depends on, whatever the width of the numbers that it's found with. The terms are
// those of `Edge.touches` and `Edge.crosses_path`.
data Facts {
  west: Bool,  // The edge reaches this half of the square.
  east: Bool,
  south: Bool,
  north: Bool,
  line_meets: (Bool, Bool, Bool, Bool),    // For each quarter.
  line_is_east: (Bool, Bool, Bool, Bool),  // Of each quarter's corner.
  is_level_with_south: Bool,               // With the corners of those two quarters.
  is_level_with_north: Bool,
  has_one_end_in_strip: Bool,
}

inline fn Facts.code(self) -> i32 {
  touches = bit(@west & @south & @line_meets.0, 1)
    | bit(@east & @south & @line_meets.1, 2)
    | bit(@west & @north & @line_meets.2, 4)
    | bit(@east & @north & @line_meets.3, 8)

  crossings = bit(@is_level_with_south & @line_is_east.0, 32 + 64 + 128)
    ^ bit(@is_level_with_south & @line_is_east.1, 32)
    ^ bit(@is_level_with_north & @line_is_east.2, 64)
    ^ bit(@is_level_with_north & @line_is_east.3, 128)
    ^ bit(@has_one_end_in_strip, 64 + 128)

  touches | crossings
}

inline fn bit(is_set: Bool, value: i32) -> i32 {
  if is_set { value } else { 0 }
}

// For a square this small, and an edge this near its centre, all of the arithmetic fits in 32 bits.
pub const widest_small_square = 1 << 15
const reach = 20_000

pub type SmallHalf = i32 where 1 <= it <= widest_small_square / 2
type Close = i32 where -reach <= it <= reach

// No edge crosses the path to the first quarter, which is empty, so its bit is free for this.
pub const out_of_reach: u8 = 16

pub const lanes = 16

// An edge's two offsets. Vectors can only read a record whose fields are numbers.
pub data Ends { x0: Distance, y0: Distance, x1: Distance, y1: Distance }

pub inline fn Ends.of(from: Offset, to: Offset) -> Ends {
  Ends { x0: from.x, y0: from.y, x1: to.x, y1: to.y }
}

// This stands for an edge whose ends aren't offsets. No centre is close to both of these.
pub const distant_ends = Ends { x0: -near_reach, y0: 0, x1: near_reach - 1, y1: 0 }

// Gives the first `count` edges their codes, or marks them `out_of_reach`. They all have to touch
// the square. `centre` is the corner of its last quarter, and `half` is a quarter's width.
pub simd fn find_codes(
  edges: [Ends],
  count: Int,
  centre: Offset,
  half: SmallHalf,
) -> [u8; block_size] {
  require edges.size >= block_size
  claim every i in 0..min(count, block_size) { result[i] == lane_code(edges[i], centre, half) }

  var codes = [u8(0); block_size]
  for group in 0..block_size / lanes {
    first = group * lanes
    if first >= count { break }

    var row = [i32(0); lanes]
    for k in 0..lanes {
      (x0, y0) = (edges[first + k].x0 - centre.x, edges[first + k].y0 - centre.y)
      (x1, y1) = (edges[first + k].x1 - centre.x, edges[first + k].y1 - centre.y)
      is_close =
        (min(min(x0, y0), min(x1, y1)) >= -reach) & (max(max(x0, y0), max(x1, y1)) <= reach)
      code = close_code(closer(x0), closer(y0), closer(x1), closer(y1), half)
      row[k] = if is_close { code } else { i32(out_of_reach) }
    }

    for k in 0..lanes { codes[first + k] = u8.wrap(row[k]) }
  }

  codes
}

// A lane can't skip its work, so an edge that's out of reach is given a code that isn't used.
inline fn closer(distance: i32) -> Close { max(min(distance, reach), -reach) }

// This is `code_of` in 32 bits, with the square's centre at 0,0.
inline fn close_code(x0: Close, y0: Close, x1: Close, y1: Close, half: SmallHalf) -> i32 {
  claim result == facts_about(x0, y0, x1, y1, half).code()

  (dx, dy) = (x1 - x0, y1 - y0)
  turn3 = x0 * y1 - x1 * y0
  turn2 = turn3 + dy * half
  turn1 = turn3 - dx * half
  turn0 = turn2 - dx * half
  fall = (max(dy, 0) - min(dx, 0)) * (half - 1)
  rise = (max(dx, 0) - min(dy, 0)) * (half - 1)

  // For an edge that goes south this is -1, which reverses a turn's sign.
  south = dy >> 31
  facts = Facts {
    west: min(x0, x1) < 0,
    east: max(x0, x1) >= 0,
    south: min(y0, y1) < 0,
    north: max(y0, y1) >= 0,
    line_meets: (
      (-rise <= turn0) & (turn0 <= fall),
      (-rise <= turn1) & (turn1 <= fall),
      (-rise <= turn2) & (turn2 <= fall),
      (-rise <= turn3) & (turn3 <= fall),
    ),
    line_is_east: (
      turn0 ^ south > south,
      turn1 ^ south > south,
      turn2 ^ south > south,
      turn3 ^ south > south,
    ),
    is_level_with_south: (y0 > -half) != (y1 > -half),
    is_level_with_north: (y0 > 0) != (y1 > 0),
    has_one_end_in_strip: ((min(x0, y0) > -half) & (y0 <= 0))
      != ((min(x1, y1) > -half) & (y1 <= 0)),
  }

  prove facts == facts_about(x0, y0, x1, y1, half)
  facts.code()
}

pub spec fn is_code(code: u8, edge: Edge, square: Square) -> Bool {
  opaque
  square.width > 1 and every quarter in 0..4 {
    part = square.quarter(quarter)
    has_bit(code, quarter) == meets(edge, part)
      and has_bit(code, 4 + quarter) == separates(edge, square.corner, part.corner)
  }
}

// What `find_codes` gives one edge. The lemma `lane_gives_code` says what that means.
pub spec fn lane_code(ends: Ends, centre: Offset, half: Int) -> u8 {
  opaque
  (x0, y0) = (Int(ends.x0) - centre.x, Int(ends.y0) - centre.y)
  (x1, y1) = (Int(ends.x1) - centre.x, Int(ends.y1) - centre.y)
  if max(max(x0.abs(), y0.abs()), max(x1.abs(), y1.abs())) > reach { return out_of_reach }
  u8(facts_about(x0, y0, x1, y1, half).code())
}

// The ends are those of this edge, as offsets from `origin`.
pub spec fn are_ends_of(ends: Ends, edge: Edge, origin: Point) -> Bool {
  edge.from.x == origin.x + ends.x0
    and edge.from.y == origin.y + ends.y0
    and edge.to.x == origin.x + ends.x1
    and edge.to.y == origin.y + ends.y1
}
