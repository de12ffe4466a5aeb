// Runs of edges, and how a list of them becomes blocks of masks.
import masks
import ./atlas { RingBits }
import ./blocks { Block, Masks, block_size }
import ./quarter_codes { lanes }

// Edges in a row of one ring. In a large square most edges are in long runs, which stay whole as
// they're handed down. `edges` has the first one above a byte for their number. `ring` has the
// ring's id above a bit that says whether it blocks the square's corner.
pub type Run { edges: u64, pub readonly ring: u64 }

pub const longest_run = 255

pub inline fn Run.of(first: Size, count: u8, ring: u64) -> Run {
  Run { edges: (u64(first) << 8) | count, ring }
}

pub const no_run = Run { edges: 0, ring: 0 }

pub inline fn Run.with_corner(self, is_blocking: Bool) -> Run {
  Run { edges: @edges, ring: (@ring & ~1) | u64(is_blocking) }
}

pub inline fn Run.first(self) -> Size { Int(@edges >> 8) }
pub inline fn Run.count(self) -> u8 { u8(@edges & 0xff) }
pub inline fn Run.shape(self, ring_bits: RingBits) -> Int { Int(@ring >> (ring_bits + 1)) }

// Vectors read whole blocks, so a list of runs has to go on for this many items past its last.
pub const slack = block_size + 1

// Makes the blocks of the first `size` runs. `codes_of` gives the codes of so many, from a start.
pub inline fn make_blocks(
  runs: [Run],
  size: Size,
  ring_bits: RingBits,
  edit settled: List<Block>,
  codes_of: fn(Size, Int) -> [u8; block_size],
) {
  settled.clear()
  var joins = Joins {}
  for start in 0..size by block_size {
    count = min(size - start, block_size)
    (used, earlier) = (first_lanes(count), joins)
    joins = Joins.of(runs[start..][..slack], count, ring_bits)
    same_ring = ((joins.ring_goes_on <<% 1) | (earlier.ring_goes_on >> 63)) & used
    same_shape = ((joins.shape_goes_on <<% 1) | (earlier.shape_goes_on >> 63)) & used

    codes = codes_of(start, count)
    var kept: Masks = [
      with_bit(codes, 1),
      with_bit(codes, 2),
      with_bit(codes, 4),
      with_bit(codes, 8),
    ]
    var blocking: Masks = [
      with_bit(codes, 16),
      with_bit(codes, 32),
      with_bit(codes, 64),
      with_bit(codes, 128),
    ]
    for q in 0..4 { kept[q] &= used }
    for q in 0..4 {
      blocking[q] = (blocking[q] ^ (joins.blocks_corner & ~same_ring)) & used
    }

    settled.push(Block { same_ring, same_shape, kept, blocking, covering: [used; 4] })
  }

  blocks.settle(edit settled)
}

// What a block's runs say about their rings. A ring or a shape goes on if the next run has it too.
data Joins { ring_goes_on: u64 = 0, shape_goes_on: u64 = 0, blocks_corner: u64 = 0 }

inline fn Joins.of(runs: [Run], count: Int, ring_bits: RingBits) -> Joins {
  require runs.size == slack

  var joins = Joins {}
  shape_step = u64(2) << ring_bits
  for group in 0..block_size / lanes {
    first = group * lanes
    if first >= count { break }

    var rings = [u64(0); lanes], changes = [u64(0); lanes]
    for k in 0..lanes { rings[k] = runs[first + k].ring }
    for k in 0..lanes { changes[k] = rings[k] ^ runs[first + k + 1].ring }
    joins.ring_goes_on |= u64(masks.bitmask_x16(k => changes[k] == 0)) << first
    joins.shape_goes_on |= u64(masks.bitmask_x16(k => changes[k] < shape_step)) << first
    joins.blocks_corner |= u64(masks.bitmask_x16(k => rings[k] & 1 != 0)) << first
  }

  joins
}

inline fn with_bit(bytes: [u8; block_size], bit: u8) -> u64 {
  masks.bitmask_x64(lane => bytes[lane] & bit != 0)
}

pub inline fn first_lanes(count: Int) -> u64 {
  require 0 < count <= block_size

  u64.max_value() >> (block_size - count)
}
