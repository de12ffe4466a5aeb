// Runs of edges, and how a list of them becomes blocks of masks.
part proofs/runs

import masks
import ./atlas { Atlas, RingBits, is_sound }
import ./atlas_sides { all_sides, shape_of, side_at, sides_between }
import ./blocks {
  Block, Lane, Masks, block_size, ends_as, is_set, is_settled, lane_at, lane_of,
  settling_follows_the_rules, starts_as,
}
import ./geometry { Quarter, Square }
import ./marks { marks_from }
import ./quarter_codes { lanes }
import ./sides { Side, ring_blocks, counts, covers, crosses_oddly, is_inside, sides_in, touches }
import ./stretches { Stretch, are_grouped, are_list, is_covering, is_true }

// Edges in a row of one ring. In a large square most edges are in long runs, which stay whole as
// they're handed down. `edges` has the first one above a byte for their number. `tag` has the
// ring's id above a bit that says whether it blocks the square's corner.
pub type Run { edges: u64, pub readonly tag: u64 }

pub const longest_run = 255

pub inline fn Run.of(first: Size, count: u8, tag: u64) -> Run {
  claim result.tag == tag and span_of(result) == (first, first + count) by bits

  Run { edges: (u64(first) << 8) | count, tag }
}

pub const no_run = Run { edges: 0, tag: 0 }

pub inline fn Run.with_corner(self, is_blocking: Bool) -> Run {
  claim span_of(result) == span_of(self) by bits
  claim id_in(result.tag) == id_in(@tag) and bit_in(result.tag) == is_blocking by bits

  Run { edges: @edges, tag: (@tag & ~1) | u64(is_blocking) }
}

pub inline fn Run.first(self) -> Size {
  claim result == span_of(self).0

  Int(@edges >> 8)
}

pub inline fn Run.count(self) -> u8 {
  claim result == span_of(self).1 - span_of(self).0

  u8(@edges & 0xff)
}

pub inline fn Run.shape(self, ring_bits: RingBits) -> Int {
  claim result == shape_of(id_in(@tag), ring_bits) by bits

  Int(@tag >> (ring_bits + 1))
}

// Vectors read whole blocks, so a list of runs has to go on for this many items past its last.
pub const slack = block_size + 1

// Returns the block, before it's settled, of the runs from `start` among the first `size`.
pub inline fn block_of(
  runs: [Run],
  size: Size,
  start: Size,
  ring_bits: RingBits,
  codes: [u8; block_size],
) -> Block {
  proved require start < size <= runs.size
  claim is_block_of(result, runs[..size], start, ring_bits, codes)

  count = min(size - start, block_size)
  used = first_lanes(count)
  joins = Joins.of(runs[start..][..slack], count, ring_bits)
  change = if start > 0 { runs[start - 1].tag ^ runs[start].tag } else { u64.max_value() }
  same_ring = ((joins.ring_goes_on <<% 1) | u64(change == 0)) & used
  same_shape = ((joins.shape_goes_on <<% 1) | u64(change < u64(2) << ring_bits)) & used
  prove every k in 0..64 {
    is_set(same_ring, k)
      == (k < count and start + k > 0 and runs[start + k - 1].tag == runs[start + k].tag)
  } by {
    shifted_bit(joins.ring_goes_on, change == 0, used, k)
    if k < count and start + k > 0 {
      tags_differ(runs[start + k - 1].tag, runs[start + k].tag, ring_bits)
    }
  }

  prove every k in 0..64 {
    is_set(same_shape, k)
      == (k < count
        and start + k > 0
        and is_one_shape(runs[start + k - 1].tag, runs[start + k].tag, ring_bits))
  } by {
    shifted_bit(joins.shape_goes_on, change < u64(2) << ring_bits, used, k)
    if k < count and start + k > 0 {
      tags_differ(runs[start + k - 1].tag, runs[start + k].tag, ring_bits)
    }
  }

  var kept: Masks = [with_bit(codes, 0), with_bit(codes, 1), with_bit(codes, 2), with_bit(codes, 3)]
  var blocking: Masks = [
    with_bit(codes, 4),
    with_bit(codes, 5),
    with_bit(codes, 6),
    with_bit(codes, 7),
  ]
  spec (touching, crossing) = (kept, blocking)
  for q in 0..4 { kept[q] &= used }
  for q in 0..4 {
    blocking[q] = (blocking[q] ^ (joins.blocks_corner & ~same_ring)) & used
  }

  block = Block { same_ring, same_shape, kept, blocking, covering: [used; 4] }
  prove every q in 0..4 {
    every k in 0..64 {
      is_lane_of(lane_of(block, q, k), runs[..size], start + k, ring_bits, codes[k], q)
    }
  } by {
    masked_bits(touching[q], crossing[q], joins.blocks_corner, same_ring, used, k)
  }

  block
}

// What a block's runs say about their rings. A ring or a shape goes on if the next run has it too.
data Joins { ring_goes_on: u64 = 0, shape_goes_on: u64 = 0, blocks_corner: u64 = 0 }

inline fn Joins.of(runs: [Run], count: Int, ring_bits: RingBits) -> Joins {
  require runs.size == slack
  claim every k in 0..min(count, block_size) { is_join(result, runs, ring_bits, k) }

  var joins = Joins {}
  shape_step = u64(2) << ring_bits
  for group in 0..block_size / lanes {
    invariant every k in group * lanes..64 {
      not (is_set(joins.ring_goes_on, k)
        or is_set(joins.shape_goes_on, k)
        or is_set(joins.blocks_corner, k))
    }

    first = group * lanes
    if first >= count { break }

    var tags = [u64(0); lanes], changes = [u64(0); lanes]
    for k in 0..lanes { tags[k] = runs[first + k].tag }
    for k in 0..lanes { changes[k] = tags[k] ^ runs[first + k + 1].tag }
    ring_goes_on = masks.bitmask_x16(k => changes[k] == 0)
    shape_goes_on = masks.bitmask_x16(k => changes[k] < shape_step)
    blocks_corner = masks.bitmask_x16(k => tags[k] & 1 != 0)
    prove every k in 0..lanes {
      (tag, next) = (runs[first + k].tag, runs[first + k + 1].tag)
      is_set(ring_goes_on, k) == (tag == next)
        and is_set(shape_goes_on, k) == is_one_shape(tag, next, ring_bits)
        and is_set(blocks_corner, k) == bit_in(tag)
    } by {
      tags_differ(runs[first + k].tag, runs[first + k + 1].tag, ring_bits)
    }

    joins.ring_goes_on = with_group(joins.ring_goes_on, ring_goes_on, first)
    joins.shape_goes_on = with_group(joins.shape_goes_on, shape_goes_on, first)
    joins.blocks_corner = with_group(joins.blocks_corner, blocks_corner, first)
  }

  joins
}

inline fn with_group(mask: u64, group: u16, first: Int) -> u64 {
  proved require 0 <= first <= block_size - lanes
  claim every k in 0..64 {
    is_set(result, k)
      == (is_set(mask, k) or (first <= k < first + lanes and is_set(group, k - first)))
  } by bits

  mask | (u64(group) << first)
}

inline fn with_bit(bytes: [u8; block_size], bit: Int) -> u64 {
  require 0 <= bit < 8
  claim every k in 0..64 { is_set(result, k) == is_set(bytes[k], bit) }

  masks.bitmask_x64(lane => bytes[lane] & (u8(1) << bit) != 0)
}

pub inline fn first_lanes(count: Int) -> u64 {
  require 0 < count <= block_size
  claim every k in 0..64 { is_set(result, k) == (k < count) } by bits

  u64.max_value() >> (block_size - count)
}

// The rest are the terms that claims are stated in.

// The index of a run's first edge, and the one after its last.
pub spec fn span_of(run: Run) -> (Int, Int) {
  opaque
  (Int(run.edges >> 8), Int(run.edges >> 8) + Int(run.edges & 0xff))
}

pub spec fn id_in(tag: u64) -> Int {
  opaque
  Int(tag >> 1)
}

pub spec fn bit_in(tag: u64) -> Bool {
  opaque
  tag & 1 == 1
}

pub spec fn run_sides(atlas: Atlas, run: Run) -> [Side] {
  sides_between(atlas, id_in(run.tag), span_of(run).0, span_of(run).1)
}

pub spec fn sides_along(atlas: Atlas, runs: [Run]) -> [Side] {
  runs.flat_map(run => run_sides(atlas, run))
}

// The runs have just the edges that count toward the region, in order, and the right corner bits.
pub spec fn is_list(runs: [Run], atlas: Atlas, region: Square?) -> Bool {
  sides_along(atlas, runs) == sides_in(all_sides(atlas), region)
    and every run in runs { is_run(run, atlas, region) }
}

pub spec fn is_run(run: Run, atlas: Atlas, region: Square?) -> Bool {
  span_of(run).0 < span_of(run).1 and is_tag(run.tag, atlas, region)
}

pub spec fn is_tag(tag: u64, atlas: Atlas, region: Square?) -> Bool {
  opaque
  bit_in(tag) == ring_blocks(all_sides(atlas), side_at(atlas, id_in(tag), 0), region?.corner)
}

// The shapes are just those that cover the inner square, but not the region around it.
pub spec fn is_covering_list(shapes: [Int], atlas: Atlas, inner: Square, outer: Square?) -> Bool {
  opaque
  all = all_sides(atlas)
  (every shape in shapes { 0 <= shape < atlas.shapes.size }) and every shape: Size {
    shapes.has(shape) == (covers(all, shape, inner) and not covers(all, shape, outer))
  }
}

pub spec fn kept_runs(blocks: [Block], runs: [Run], quarter: Quarter) -> [Run] {
  marks_from(blocks, quarter, :kept, 0).map(mark => run_at(runs, mark))
}

pub spec fn covering_shapes(
  blocks: [Block],
  runs: [Run],
  quarter: Quarter,
  ring_bits: RingBits,
) -> [Int] {
  marks_from(blocks, quarter, :covering, 0)
    .map(mark => shape_of(id_in(run_at(runs, mark).tag), ring_bits))
}

pub spec fn run_at(runs: [Run], mark: (Int, Bool)) -> Run {
  (runs.get(mark.0) else no_run).with_corner(mark.1)
}

// The code's two bits for this quarter are true of the run.
pub spec fn has_code(
  run: Run,
  code: u8,
  q: Int,
  atlas: Atlas,
  inner: Square,
  outer: Square?,
) -> Bool {
  opaque
  sides = run_sides(atlas, run)
  is_set(code, 4 + q) == crosses_oddly(sides, id_in(run.tag), outer?.corner, inner.corner)
    and every side in sides { touches(side.edge, inner) == is_set(code, q) }
}

// The blocks are those of the runs, whose codes are these.
pub spec fn are_blocks_of(blocks: [Block], runs: [Run], ring_bits: RingBits, codes: [u8]) -> Bool {
  opaque
  every q in 0..4 {
    every n in 0..block_size * blocks.size {
      is_lane_of(lane_at(blocks, q, n), runs, n, ring_bits, codes.get(n) else 0, q)
    }
  }
}

pub spec fn is_block_of(
  block: Block,
  runs: [Run],
  start: Int,
  ring_bits: RingBits,
  codes: [u8; block_size],
) -> Bool {
  every q in 0..4 {
    every k in 0..64 {
      is_lane_of(lane_of(block, q, k), runs, start + k, ring_bits, codes[k], q)
    }
  }
}

spec fn is_lane_of(lane: Lane, runs: [Run], n: Int, ring_bits: RingBits, code: u8, q: Int) -> Bool {
  run = runs.get(n)
    else return not (lane.same_ring or lane.same_shape or lane.covering or lane.kept)
  lane.same_ring == (n > 0 and runs[n - 1].tag == run.tag)
    and lane.same_shape == (n > 0 and is_one_shape(runs[n - 1].tag, run.tag, ring_bits))
    and lane.covering
    and lane.kept == is_set(code, q)
    and lane.blocking == (is_set(code, 4 + q) != (bit_in(run.tag) and not lane.same_ring))
}
