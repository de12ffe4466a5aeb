// Applies the rules about rings and shapes to 64 edges and all four quarters at once.
//
// A mask has a bit for each edge. The edges of a ring are next to each other, and so are the rings
// of a shape. A ring *blocks* a point if it's an outline that the point is outside, or a hole that
// it's inside. So a shape serves the points that none of its rings block.
part proofs/blocks

import ./stretches {
  Stretch, are_grouped, blocks_all, blocks_inner, has_blocking_ring, has_touching_ring,
  has_touching_shape, joins_ring, joins_shape,
}

pub const block_size = 64

// A mask for each quarter.
pub type Masks = [u64; 4]

pub data Block {
  same_ring: u64,   // This edge is in the same ring as the one before it.
  same_shape: u64,  // Or in the same shape.

  // Before `settle`, these edges touch the quarter. After it, they also count toward it.
  kept: Masks,

  // Before `settle`, a ring has an odd number of these if it blocks the quarter's corner. After it,
  // all the edges of such a ring are set.
  blocking: Masks,

  // Before `settle`, these are all the edges. After it, one for each shape that covers the quarter.
  covering: Masks,

  // These edges' shapes have a ring that blocks all of the quarter.
  shut_out: Masks = [0; 4],

  working: ProofOnly<Working> = proof_only(Working {}),
}

// What `settle` found in a block, and what it worked out on the way.
pub data Working {
  touches: Masks = [0; 4],
  flips: Masks = [0; 4],
  used: Masks = [0; 4],
  parity: Masks = [0; 4],
  ring_touches: Masks = [0; 4],
  shape_touches: Masks = [0; 4],
  shut_so_far: Masks = [0; 4],
}

// The lemma `settling_follows_the_rules` says what this claim means for each edge.
pub simd fn settle(edit blocks: [Block]) {
  claim is_settled(blocks, old blocks)

  spec before = blocks
  carry_up(edit blocks)
  spec halfway = blocks
  carry_down(edit blocks)
  proof passes_settle(before, halfway, blocks)
}

// Carries each ring's facts up to its last edge, and each shape's up to its last.
inline fn carry_up(edit blocks: [Block]) {
  claim every i in 0..blocks.size {
    is_carried_up(blocks[i], old blocks, i, working_at(blocks, i - 1))
  }

  var parity: Masks = [0; 4], ring_touches: Masks = [0; 4]
  var shape_touches: Masks = [0; 4], shut_out: Masks = [0; 4]
  for i in 0..blocks.size {
    invariant every j in 0..i {
      is_carried_up(blocks[j], old blocks, j, working_at(blocks, j - 1))
    }

    invariant every j in i..blocks.size { identical(blocks[j], (old blocks)[j]) }
    invariant parity == working_at(blocks, i - 1).parity
    invariant ring_touches == working_at(blocks, i - 1).ring_touches
    invariant shape_touches == working_at(blocks, i - 1).shape_touches
    invariant shut_out == working_at(blocks, i - 1).shut_so_far

    ring_ends = ~goes_on(blocks, i, block => block.same_ring)
    shape_ends = ~goes_on(blocks, i, block => block.same_shape)
    prove ring_ends == ~ring_goes_on(old blocks, i) and shape_ends == ~shape_goes_on(old blocks, i)
    edit block = blocks[i]
    spec found = block
    parity = running_parity(block.blocking, block.same_ring, parity)
    ring_touches = spread_up(block.kept, block.same_ring, ring_touches)
    shape_touches = spread_up(block.kept, block.same_shape, shape_touches)

    // A ring that has no edge in a quarter blocks all of it or none of it.
    var shutting: Masks = [0; 4]
    for q in 0..4 { block.blocking[q] = parity[q] & ring_ends }
    for q in 0..4 { shutting[q] = block.blocking[q] & ~ring_touches[q] }
    shut_out = spread_up(shutting, block.same_shape, shut_out)
    block.shut_out = shut_out
    for q in 0..4 {
      block.covering[q] &= shape_ends & ~(shape_touches[q] | shut_out[q])
    }

    block.working = proof_only(
      Working {
        touches: found.kept,
        flips: found.blocking,
        used: found.covering,
        parity,
        ring_touches,
        shape_touches,
        shut_so_far: shut_out,
      }
    )
  }
}

// Carries them back down to the other edges.
inline fn carry_down(edit blocks: [Block]) {
  claim every i in 0..blocks.size {
    is_carried_down(blocks[i], old blocks, i, block_at(blocks, i + 1))
  }

  var parity: Masks = [0; 4], shut_out: Masks = [0; 4]
  for i in reverse 0..blocks.size {
    invariant every j in i..blocks.size {
      is_carried_down(blocks[j], old blocks, j, block_at(blocks, j + 1))
    }

    invariant every j in 0..i { identical(blocks[j], (old blocks)[j]) }
    invariant parity == block_at(blocks, i).blocking and shut_out == block_at(blocks, i).shut_out

    rings_go_on = goes_on(blocks, i, block => block.same_ring)
    shapes_go_on = goes_on(blocks, i, block => block.same_shape)
    edit block = blocks[i]
    parity = spread_down(block.blocking, rings_go_on, parity)
    shut_out = spread_down(block.shut_out, shapes_go_on, shut_out)
    (block.blocking, block.shut_out) = (parity, shut_out)
    for q in 0..4 { block.kept[q] &= ~shut_out[q] }
  }
}

// Turns "belongs with the edge before it" into "belongs with the edge after it".
inline fn goes_on(blocks: [Block], i: Size, joins: fn(Block) -> u64) -> u64 {
  next = if i + 1 < blocks.size { joins(blocks[i + 1]) } else { 0 }
  (joins(blocks[i]) >> 1) | (next <<% 63)
}

// Sets each bit to the parity of its group's bits up to there. `earlier` is the last block's
// result.
inline fn running_parity(masks: Masks, joins: u64, earlier: Masks) -> Masks {
  claim every q in 0..4 {
    result[q] == masks[q] ^ (from_below(result[q], earlier[q]) & joins)
  } by bits

  var bits = masks, reach = joins
  for q in 0..4 { bits[q] ^= (earlier[q] >> 63) & joins }
  for step in 0..6 {
    for q in 0..4 { bits[q] ^= (bits[q] <<% (1 << step)) & reach }
    reach &= reach <<% (1 << step)
  }

  bits
}

// Sets the rest of a group's bits above any that's set. An addition's carry runs along the joins.
inline fn spread_up(masks: Masks, joins: u64, earlier: Masks) -> Masks {
  claim every q in 0..4 {
    result[q] == masks[q] | (from_below(result[q], earlier[q]) & joins)
  } by bits

  var bits = masks
  for q in 0..4 {
    seeds = ((masks[q] <<% 1) | (earlier[q] >> 63)) & joins
    bits[q] |= (((joins +% seeds) ^ joins) | seeds) & joins
  }

  bits
}

// Sets the rest of a group's bits below any that's set. `later` is the next block's result.
inline fn spread_down(masks: Masks, joins: u64, later: Masks) -> Masks {
  claim every q in 0..4 {
    result[q] == masks[q] | (from_above(result[q], later[q]) & joins)
  } by bits

  var bits = masks, reach = joins
  for q in 0..4 { bits[q] |= (later[q] <<% 63) & joins }
  for step in 0..6 {
    for q in 0..4 { bits[q] |= (bits[q] >> (1 << step)) & reach }
    reach &= reach >> (1 << step)
  }

  bits
}

// What the nth lane of a quarter has to hold before `settle`.
pub spec fn starts_as(lane: Lane, stretches: [Stretch], n: Int) -> Bool {
  lane.same_ring == joins_ring(stretches, n)
    and lane.same_shape == joins_shape(stretches, n)
    and if stretches.get(n) is some(stretch) {
      lane.covering
        and lane.kept == stretch.touches
        and lane.blocking == (stretch.crosses != (stretch.blocks_outer and not lane.same_ring))
    } else {
      not lane.covering and not lane.kept
    }
}

// And what it holds afterward.
pub spec fn ends_as(lane: Lane, stretches: [Stretch], n: Int) -> Bool {
  opaque
  stretch = stretches.get(n) else return not lane.covering and not lane.kept
  is_shut_out = has_blocking_ring(stretches, stretch.shape)
  lane.blocking == blocks_inner(stretches, stretch)
    and lane.kept == (stretch.touches and not is_shut_out)
    and lane.covering
      == not (joins_shape(stretches, n + 1)
        or is_shut_out
        or has_touching_shape(stretches, stretch.shape))
}
