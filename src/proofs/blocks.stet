// Why shifts and carries on whole masks apply the rules to each edge.
part of blocks

// Hiding the shift keeps the prover from working on bits where plain logic will do.
pub spec fn is_set(mask: u64, k: Int) -> Bool {
  opaque
  has_bit(mask, k)
}

// These give each bit its neighbour's value, across the ends of a block too.
pub spec fn from_below(mask: u64, earlier: u64) -> u64 { (mask <<% 1) | (earlier >> 63) }
spec fn from_above(mask: u64, later: u64) -> u64 { (mask >> 1) | (later <<% 63) }

pub spec fn block_at(blocks: [Block], i: Int) -> Block {
  if 0 <= i < blocks.size { return blocks[i] }
  Block { same_ring: 0, same_shape: 0, kept: [0; 4], blocking: [0; 4], covering: [0; 4] }
}

spec fn working_at(blocks: [Block], i: Int) -> Working {
  if 0 <= i < blocks.size { blocks[i].working } else { Working {} }
}

spec fn ring_goes_on(blocks: [Block], i: Int) -> u64 {
  from_above(block_at(blocks, i).same_ring, block_at(blocks, i + 1).same_ring)
}

spec fn shape_goes_on(blocks: [Block], i: Int) -> u64 {
  from_above(block_at(blocks, i).same_shape, block_at(blocks, i + 1).same_shape)
}

spec fn is_carried_up(block: Block, before: [Block], i: Int, earlier: Working) -> Bool {
  (found, now) = (block_at(before, i), block.working)
  block.same_ring == found.same_ring
    and block.same_shape == found.same_shape
    and (now.touches, now.flips, now.used) == (found.kept, found.blocking, found.covering)
    and block.kept == found.kept
    and block.shut_out == now.shut_so_far
    and every q in 0..4 {
      went_up(block, earlier, q, ring_goes_on(before, i), shape_goes_on(before, i))
    }
}

spec fn went_up(block: Block, earlier: Working, q: Int, ring_on: u64, shape_on: u64) -> Bool {
  require 0 <= q < 4

  now = block.working
  (parity, shut) = (now.parity[q], now.shut_so_far[q])
  (ring, shape) = (now.ring_touches[q], now.shape_touches[q])
  parity == now.flips[q] ^ (from_below(parity, earlier.parity[q]) & block.same_ring)
    and ring == now.touches[q] | (from_below(ring, earlier.ring_touches[q]) & block.same_ring)
    and shape == now.touches[q] | (from_below(shape, earlier.shape_touches[q]) & block.same_shape)
    and block.blocking[q] == parity & ~ring_on
    and shut
      == (block.blocking[q] & ~ring) | (from_below(shut, earlier.shut_so_far[q]) & block.same_shape)
    and block.covering[q] == now.used[q] & (~shape_on & ~(shape | shut))
}

spec fn is_carried_down(block: Block, halfway: [Block], i: Int, later: Block) -> Bool {
  found = block_at(halfway, i)
  identical(block, Block {
    ..found,
    kept: block.kept,
    blocking: block.blocking,
    shut_out: block.shut_out,
  })
    and every q in 0..4 {
      went_down(block, found, later, q, ring_goes_on(halfway, i), shape_goes_on(halfway, i))
    }
}

spec fn went_down(
  block: Block,
  found: Block,
  later: Block,
  q: Int,
  ring_on: u64,
  shape_on: u64,
) -> Bool {
  require 0 <= q < 4

  (blocking, shut) = (block.blocking[q], block.shut_out[q])
  blocking == found.blocking[q] | (from_above(blocking, later.blocking[q]) & ring_on)
    and shut == found.shut_out[q] | (from_above(shut, later.shut_out[q]) & shape_on)
    and block.kept[q] == found.kept[q] & ~shut
}

// One edge's bit from each of a quarter's masks.
pub spec data Lane {
  same_ring: Bool,
  same_shape: Bool,
  kept: Bool,
  blocking: Bool,
  covering: Bool,
  shut_out: Bool,
  parity: Bool,
  ring_touches: Bool,
  shape_touches: Bool,
  shut_so_far: Bool,
}

pub spec fn lane_of(block: Block, q: Int, k: Int) -> Lane {
  require 0 <= q < 4

  Lane {
    same_ring: is_set(block.same_ring, k),
    same_shape: is_set(block.same_shape, k),
    kept: is_set(block.kept[q], k),
    blocking: is_set(block.blocking[q], k),
    covering: is_set(block.covering[q], k),
    shut_out: is_set(block.shut_out[q], k),
    parity: is_set(block.working.parity[q], k),
    ring_touches: is_set(block.working.ring_touches[q], k),
    shape_touches: is_set(block.working.shape_touches[q], k),
    shut_so_far: is_set(block.working.shut_so_far[q], k),
  }
}

pub spec fn lane_at(blocks: [Block], q: Int, n: Int) -> Lane {
  opaque

  require 0 <= q < 4

  if 0 <= n < block_size * blocks.size { return lane_of(blocks[n / block_size], q, n % block_size) }
  Lane {
    same_ring: false,
    same_shape: false,
    kept: false,
    blocking: false,
    covering: false,
    shut_out: false,
    parity: false,
    ring_touches: false,
    shape_touches: false,
    shut_so_far: false,
  }
}

// How a settled lane follows from what was found there, and from its neighbours.
spec fn follows(lane: Lane, found: Lane, earlier: Lane, later: Lane) -> Bool {
  ends_blocking = lane.parity and not later.same_ring
  lane.same_ring == found.same_ring
    and lane.same_shape == found.same_shape
    and lane.parity == (found.blocking != (lane.same_ring and earlier.parity))
    and lane.ring_touches == (found.kept or (lane.same_ring and earlier.ring_touches))
    and lane.shape_touches == (found.kept or (lane.same_shape and earlier.shape_touches))
    and lane.shut_so_far
      == ((ends_blocking and not lane.ring_touches) or (lane.same_shape and earlier.shut_so_far))
    and lane.covering
      == (found.covering and not (later.same_shape or lane.shape_touches or lane.shut_so_far))
    and lane.blocking == (ends_blocking or (later.same_ring and later.blocking))
    and lane.shut_out == (lane.shut_so_far or (later.same_shape and later.shut_out))
    and lane.kept == (found.kept and not lane.shut_out)
}

spec fn follows_at(blocks: [Block], before: [Block], q: Int, n: Int) -> Bool {
  opaque

  require 0 <= q < 4

  follows(
    lane_at(blocks, q, n),
    lane_at(before, q, n),
    lane_at(blocks, q, n - 1),
    lane_at(blocks, q, n + 1),
  )
}

pub spec fn is_settled(blocks: [Block], before: [Block]) -> Bool {
  opaque
  blocks.size == before.size and every q in 0..4 {
    every n in 0..block_size * blocks.size { follows_at(blocks, before, q, n) }
  }
}

proof fn passes_settle(before: [Block], halfway: [Block], blocks: [Block]) {
  require before.size == halfway.size == blocks.size
  require every i in 0..blocks.size {
    is_carried_up(halfway[i], before, i, working_at(halfway, i - 1))
  }

  require every i in 0..blocks.size {
    is_carried_down(blocks[i], halfway, i, block_at(blocks, i + 1))
  }

  claim is_settled(blocks, before)

  prove every q in 0..4 {
    every n in 0..block_size * blocks.size { follows_at(blocks, before, q, n) }
  } by {
    passes_settle_lane(before, halfway, blocks, q, n / block_size, n % block_size)
  }
}

proof fn passes_settle_lane(
  before: [Block],
  halfway: [Block],
  blocks: [Block],
  q: Int,
  i: Int,
  k: Int,
) {
  require before.size == halfway.size == blocks.size, 0 <= q < 4, 0 <= i < blocks.size, 0 <= k < 64
  require every j in 0..blocks.size {
    is_carried_up(halfway[j], before, j, working_at(halfway, j - 1))
  }

  require every j in 0..blocks.size {
    is_carried_down(blocks[j], halfway, j, block_at(blocks, j + 1))
  }

  claim follows_at(blocks, before, q, block_size * i + k)

  (n, later) = (block_size * i + k, block_at(blocks, i + 1))
  (block, middle) = (blocks[i], halfway[i])
  (ring_on, shape_on) =
    (from_above(block.same_ring, later.same_ring), from_above(block.same_shape, later.same_shape))
  prove went_up(middle, working_at(blocks, i - 1), q, ring_on, shape_on)
  prove went_down(block, middle, later, q, ring_on, shape_on)
  bits_follow(before[i], middle, block, working_at(blocks, i - 1), later, q, k)
  prove if k > 0 { lane_at(blocks, q, n - 1) == lane_of(block, q, k - 1) }
  prove if k == 0 and i > 0 { lane_at(blocks, q, n - 1) == lane_of(blocks[i - 1], q, 63) }
  prove lane_at(blocks, q, n + 1)
    == if k < 63 { lane_of(block, q, k + 1) } else { lane_of(later, q, 0) }
}

proof fn bits_follow(
  found: Block,
  middle: Block,
  block: Block,
  earlier: Working,
  later: Block,
  q: Int,
  k: Int,
) {
  require 0 <= q < 4, 0 <= k < 64
  require block.same_ring == middle.same_ring == found.same_ring
  require block.same_shape == middle.same_shape == found.same_shape
  require block.working == middle.working, block.covering == middle.covering
  require middle.kept == found.kept, middle.shut_out == middle.working.shut_so_far
  require (block.working.touches, block.working.flips, block.working.used)
    == (found.kept, found.blocking, found.covering)

  spec ring_on = from_above(block.same_ring, later.same_ring)
  spec shape_on = from_above(block.same_shape, later.same_shape)

  require went_up(middle, earlier, q, ring_on, shape_on),
    went_down(block, middle, later, q, ring_on, shape_on)

  claim follows(
    lane_of(block, q, k),
    lane_of(found, q, k),
    if k > 0 {
      lane_of(block, q, k - 1)
    } else {
      lane_of(Block { ..block, working: proof_only(earlier) }, q, 63)
    },
    if k < 63 { lane_of(block, q, k + 1) } else { lane_of(later, q, 0) },
  )

  now = block.working
  (ends_blocking, shutting) = (middle.blocking[q], middle.blocking[q] & ~now.ring_touches[q])
  parity_step(now.parity[q], now.flips[q], earlier.parity[q], block.same_ring, k)
  step_up(now.ring_touches[q], now.touches[q], earlier.ring_touches[q], block.same_ring, k)
  step_up(now.shape_touches[q], now.touches[q], earlier.shape_touches[q], block.same_shape, k)
  step_up(now.shut_so_far[q], shutting, earlier.shut_so_far[q], block.same_shape, k)
  step_down(block.blocking[q], ends_blocking, later.blocking[q], ring_on, k)
  step_down(block.shut_out[q], now.shut_so_far[q], later.shut_out[q], shape_on, k)
  neighbour_bits(block.same_ring, later.same_ring, k)
  neighbour_bits(block.same_shape, later.same_shape, k)
  bits_without(now.parity[q], ring_on, k)
  bits_without(ends_blocking, now.ring_touches[q], k)
  bits_without(found.kept[q], block.shut_out[q], k)
  bits_with_none(now.used[q], shape_on, now.shape_touches[q], now.shut_so_far[q], k)
}

spec fn bit_below(mask: u64, earlier: u64, k: Int) -> Bool {
  if k > 0 { is_set(mask, k - 1) } else { is_set(earlier, 63) }
}

spec fn bit_above(mask: u64, later: u64, k: Int) -> Bool {
  if k < 63 { is_set(mask, k + 1) } else { is_set(later, 0) }
}

proof fn neighbour_bits(mask: u64, other: u64, k: Int) {
  require 0 <= k < 64
  claim is_set(from_above(mask, other), k) == bit_above(mask, other, k) by bits
}

proof fn parity_step(mask: u64, flips: u64, earlier: u64, joins: u64, k: Int) {
  require 0 <= k < 64, mask == flips ^ (from_below(mask, earlier) & joins)
  claim is_set(mask, k)
    == (is_set(flips, k) != (is_set(joins, k) and bit_below(mask, earlier, k))) by bits
}

proof fn step_up(mask: u64, seeds: u64, earlier: u64, joins: u64, k: Int) {
  require 0 <= k < 64, mask == seeds | (from_below(mask, earlier) & joins)
  claim is_set(mask, k)
    == (is_set(seeds, k) or (is_set(joins, k) and bit_below(mask, earlier, k))) by bits
}

proof fn step_down(mask: u64, seeds: u64, later: u64, joins: u64, k: Int) {
  require 0 <= k < 64, mask == seeds | (from_above(mask, later) & joins)
  claim is_set(mask, k)
    == (is_set(seeds, k) or (is_set(joins, k) and bit_above(mask, later, k))) by bits
}

proof fn bits_without(a: u64, b: u64, k: Int) {
  require 0 <= k < 64
  claim is_set(a & ~b, k) == (is_set(a, k) and not is_set(b, k)) by bits
}

proof fn bits_with_none(a: u64, b: u64, c: u64, d: u64, k: Int) {
  require 0 <= k < 64
  claim is_set(a & (~b & ~(c | d)), k)
    == (is_set(a, k) and not (is_set(b, k) or is_set(c, k) or is_set(d, k))) by bits
}

// Each lane is as the rules for one stretch at a time have it.
pub proof fn settling_follows_the_rules(
  blocks: [Block],
  before: [Block],
  q: Int,
  stretches: [Stretch],
) {
  require 0 <= q < 4, is_settled(blocks, before), are_grouped(stretches)
  require stretches.size <= block_size * blocks.size
  require every n in 0..block_size * blocks.size { starts_as(lane_at(before, q, n), stretches, n) }
  claim every n in 0..block_size * blocks.size { ends_as(lane_at(blocks, q, n), stretches, n) }

  lanes = lanes_of(blocks, q, stretches.size)
  prove every n in 0..block_size * blocks.size { follows_at(blocks, before, q, n) }
  prove not lane_at(blocks, q, stretches.size).same_ring
    and not lane_at(blocks, q, stretches.size).same_shape

  prove every n in 0..stretches.size { obeys(lanes, stretches, n) } by {
    prove starts_as(lane_at(before, q, n), stretches, n)
    prove if n + 1 < stretches.size { starts_as(lane_at(before, q, n + 1), stretches, n + 1) }
  }

  prove every n in 0..block_size * blocks.size { ends_as(lane_at(blocks, q, n), stretches, n) } by {
    if n < stretches.size { lane_is_right(lanes, stretches, n) }
  }
}

spec fn lanes_of(blocks: [Block], q: Int, count: Int) -> [Lane] {
  require 0 <= q < 4

  range_list(0, count).map(n => lane_at(blocks, q, n))
}

spec fn obeys(lanes: [Lane], stretches: [Stretch], n: Int) -> Bool {
  opaque

  require lanes.size == stretches.size, 0 <= n < lanes.size

  (lane, stretch) = (lanes[n], stretches[n])
  (ring_before, ring_after) = (joins_ring(stretches, n), joins_ring(stretches, n + 1))
  (shape_before, shape_after) = (joins_shape(stretches, n), joins_shape(stretches, n + 1))
  ends_blocking = lane.parity and not ring_after
  lane.parity
      == (stretch.crosses != if ring_before { lanes[n - 1].parity } else { stretch.blocks_outer })
    and lane.ring_touches == (stretch.touches or (ring_before and lanes[n - 1].ring_touches))
    and lane.shape_touches == (stretch.touches or (shape_before and lanes[n - 1].shape_touches))
    and lane.shut_so_far
      == ((ends_blocking and not lane.ring_touches) or (shape_before and lanes[n - 1].shut_so_far))
    and lane.covering == not (shape_after or lane.shape_touches or lane.shut_so_far)
    and lane.blocking == (ends_blocking or (ring_after and lanes[n + 1].blocking))
    and lane.shut_out == (lane.shut_so_far or (shape_after and lanes[n + 1].shut_out))
    and lane.kept == (stretch.touches and not lane.shut_out)
}

spec fn all_obey(lanes: [Lane], stretches: [Stretch]) -> Bool {
  lanes.size == stretches.size
    and are_grouped(stretches)
    and every n in 0..lanes.size { obeys(lanes, stretches, n) }
}

proof fn parity_so_far(lanes: [Lane], stretches: [Stretch], n: Int) {
  require all_obey(lanes, stretches), 0 <= n < lanes.size
  decreases n
  claim lanes[n].parity == blocks_inner(stretches[..n + 1], stretches[n])

  if joins_ring(stretches, n) { parity_so_far(lanes, stretches, n - 1) }
}

proof fn touches_so_far(lanes: [Lane], stretches: [Stretch], n: Int) {
  require all_obey(lanes, stretches), 0 <= n < lanes.size
  decreases n
  claim lanes[n].ring_touches == any i in 0..=n {
    stretches[i].ring == stretches[n].ring and stretches[i].touches
  }

  claim lanes[n].shape_touches == any i in 0..=n {
    stretches[i].shape == stretches[n].shape and stretches[i].touches
  }

  if n > 0 { touches_so_far(lanes, stretches, n - 1) }
}

proof fn at_end_of_ring(lanes: [Lane], stretches: [Stretch], n: Int) {
  require all_obey(lanes, stretches), 0 <= n < lanes.size, not joins_ring(stretches, n + 1)
  claim lanes[n].parity == blocks_inner(stretches, stretches[n])
  claim lanes[n].ring_touches == has_touching_ring(stretches, stretches[n].ring)

  parity_so_far(lanes, stretches, n)
  touches_so_far(lanes, stretches, n)
}

proof fn blocking_is_right(lanes: [Lane], stretches: [Stretch], n: Int) {
  require all_obey(lanes, stretches), 0 <= n < lanes.size
  decreases lanes.size - n
  claim lanes[n].blocking == blocks_inner(stretches, stretches[n])

  if joins_ring(stretches, n + 1) {
    blocking_is_right(lanes, stretches, n + 1)
  } else {
    at_end_of_ring(lanes, stretches, n)
  }
}

// The ring that's under way at `n` hasn't been counted, unless it ends there.
proof fn shut_so_far_is_right(lanes: [Lane], stretches: [Stretch], n: Int) {
  require all_obey(lanes, stretches), 0 <= n < lanes.size
  decreases n
  claim lanes[n].shut_so_far == any i in 0..=n {
    stretches[i].shape == stretches[n].shape
      and not joins_ring(stretches, i + 1)
      and blocks_all(stretches, stretches[i])
  }

  if not joins_ring(stretches, n + 1) { at_end_of_ring(lanes, stretches, n) }
  if n > 0 { shut_so_far_is_right(lanes, stretches, n - 1) }
}

proof fn ring_has_an_end(stretches: [Stretch], n: Int) {
  require are_grouped(stretches), 0 <= n < stretches.size, blocks_all(stretches, stretches[n])
  decreases stretches.size - n
  claim any i in 0..stretches.size {
    stretches[i].shape == stretches[n].shape
      and not joins_ring(stretches, i + 1)
      and blocks_all(stretches, stretches[i])
  }

  if joins_ring(stretches, n + 1) { ring_has_an_end(stretches, n + 1) }
}

proof fn at_end_of_shape(lanes: [Lane], stretches: [Stretch], n: Int) {
  require all_obey(lanes, stretches), 0 <= n < lanes.size, not joins_shape(stretches, n + 1)
  claim lanes[n].shut_so_far == has_blocking_ring(stretches, stretches[n].shape)
  claim lanes[n].shape_touches == has_touching_shape(stretches, stretches[n].shape)

  shut_so_far_is_right(lanes, stretches, n)
  touches_so_far(lanes, stretches, n)
  prove every i in 0..stretches.size {
    if stretches[i].shape == stretches[n].shape and blocks_all(stretches, stretches[i]) {
      lanes[n].shut_so_far
    }
  } by {
    ring_has_an_end(stretches, i)
  }
}

proof fn shut_out_is_right(lanes: [Lane], stretches: [Stretch], n: Int) {
  require all_obey(lanes, stretches), 0 <= n < lanes.size
  decreases lanes.size - n
  claim lanes[n].shut_out == has_blocking_ring(stretches, stretches[n].shape)

  unfold obeys(lanes, stretches, n)
  if joins_shape(stretches, n + 1) {
    shut_out_is_right(lanes, stretches, n + 1)
    shut_so_far_is_right(lanes, stretches, n)
  }
}

proof fn lane_is_right(lanes: [Lane], stretches: [Stretch], n: Int) {
  require all_obey(lanes, stretches), 0 <= n < lanes.size
  claim ends_as(lanes[n], stretches, n)

  unfold obeys(lanes, stretches, n)
  blocking_is_right(lanes, stretches, n)
  shut_out_is_right(lanes, stretches, n)
  if not joins_shape(stretches, n + 1) { at_end_of_shape(lanes, stretches, n) }
}
