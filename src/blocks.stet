// Applies the rules about rings and shapes to 64 edges and all four quarters at once.
//
// A mask has a bit for each edge. The edges of a ring are next to each other, and so are the rings
// of a shape. A ring *blocks* a point if it's an outline that the point is outside, or a hole that
// it's inside. So a shape serves the points that none of its rings block.

pub const block_size = 64

// A mask for each quarter.
pub type Masks = [u64; 4]

pub data Block {
  same_ring: u64,   // This edge is in the same ring as the one before it.
  same_shape: u64,  // Or in the same shape.

  // Before `settle`, these edges touch the quarter. After it, they also count toward it.
  kept: Masks,

  // Before `settle`, a ring has an odd number of these if it blocks the quarter's corner. After it,
  // all the edges of such a ring are set.
  blocking: Masks,

  // Before `settle`, these are all the edges. After it, one for each shape that covers the quarter.
  covering: Masks,

  // These edges' shapes have a ring that blocks all of the quarter.
  shut_out: Masks = [0; 4],
}

pub simd fn settle(edit blocks: [Block]) {
  // First carry each ring's facts up to its last edge, and each shape's up to its last.
  var parity: Masks = [0; 4], ring_touches: Masks = [0; 4]
  var shape_touches: Masks = [0; 4], shut_out: Masks = [0; 4]
  for i in 0..blocks.size {
    ring_ends = ~goes_on(blocks, i, block => block.same_ring)
    shape_ends = ~goes_on(blocks, i, block => block.same_shape)
    edit block = blocks[i]
    parity = running_parity(block.blocking, block.same_ring, parity)
    ring_touches = spread_up(block.kept, block.same_ring, ring_touches)
    shape_touches = spread_up(block.kept, block.same_shape, shape_touches)

    // A ring that has no edge in a quarter blocks all of it or none of it.
    var blocks_all: Masks = [0; 4]
    for q in 0..4 { block.blocking[q] = parity[q] & ring_ends }
    for q in 0..4 { blocks_all[q] = block.blocking[q] & ~ring_touches[q] }
    shut_out = spread_up(blocks_all, block.same_shape, shut_out)
    block.shut_out = shut_out
    for q in 0..4 {
      block.covering[q] &= shape_ends & ~(shape_touches[q] | shut_out[q])
    }
  }

  // Then carry them back down to the other edges.
  for i in reverse 0..blocks.size {
    ring_goes_on = goes_on(blocks, i, block => block.same_ring)
    shape_goes_on = goes_on(blocks, i, block => block.same_shape)
    edit block = blocks[i]
    parity = spread_down(block.blocking, ring_goes_on, parity)
    shut_out = spread_down(block.shut_out, shape_goes_on, shut_out)
    block.blocking = parity
    for q in 0..4 { block.kept[q] &= ~shut_out[q] }
  }
}

// Turns "belongs with the edge before it" into "belongs with the edge after it".
inline fn goes_on(blocks: [Block], i: Size, joins: fn(Block) -> u64) -> u64 {
  next = if i + 1 < blocks.size { joins(blocks[i + 1]) } else { 0 }
  (joins(blocks[i]) >> 1) | (next <<% 63)
}

// Sets each bit to the parity of its group's bits up to there. `earlier` is the last block's
// result.
inline fn running_parity(masks: Masks, joins: u64, earlier: Masks) -> Masks {
  var bits = masks, reach = joins
  for q in 0..4 { bits[q] ^= (earlier[q] >> 63) & joins }
  for step in 0..6 {
    for q in 0..4 { bits[q] ^= (bits[q] <<% (1 << step)) & reach }
    reach &= reach <<% (1 << step)
  }

  bits
}

// Sets the rest of a group's bits above any that's set. An addition's carry runs along the joins.
inline fn spread_up(masks: Masks, joins: u64, earlier: Masks) -> Masks {
  var bits = masks
  for q in 0..4 {
    seeds = ((masks[q] <<% 1) | (earlier[q] >> 63)) & joins
    bits[q] |= (((joins +% seeds) ^ joins) | seeds) & joins
  }

  bits
}

// Sets the rest of a group's bits below any that's set. `later` is the next block's result.
inline fn spread_down(masks: Masks, joins: u64, later: Masks) -> Masks {
  var bits = masks, reach = joins
  for q in 0..4 { bits[q] |= (later[q] <<% 63) & joins }
  for step in 0..6 {
    for q in 0..4 { bits[q] |= (bits[q] >> (1 << step)) & reach }
    reach &= reach >> (1 << step)
  }

  bits
}
