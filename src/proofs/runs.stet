// Why settled blocks of a square's runs give each quarter's lists.
part of runs

spec fn is_one_shape(tag: u64, other: u64, ring_bits: RingBits) -> Bool {
  shape_of(id_in(tag), ring_bits) == shape_of(id_in(other), ring_bits)
}

spec fn is_join(joins: Joins, runs: [Run], ring_bits: RingBits, k: Int) -> Bool {
  0 <= k < runs.size - 1
    and is_set(joins.ring_goes_on, k) == (runs[k].tag == runs[k + 1].tag)
    and is_set(joins.shape_goes_on, k) == is_one_shape(runs[k].tag, runs[k + 1].tag, ring_bits)
    and is_set(joins.blocks_corner, k) == bit_in(runs[k].tag)
}

proof fn tags_differ(tag: u64, other: u64, ring_bits: RingBits) {
  claim (tag ^ other == 0) == (tag == other) by bits
  claim (tag ^ other < u64(2) << ring_bits) == is_one_shape(tag, other, ring_bits) by bits
  claim (tag == other) == (id_in(tag) == id_in(other) and bit_in(tag) == bit_in(other)) by bits
  claim (tag & 1 != 0) == bit_in(tag) by bits
}

proof fn shifted_bit(mask: u64, carry: Bool, used: u64, k: Int) {
  require 0 <= k < 64
  claim is_set(((mask <<% 1) | u64(carry)) & used, k)
    == (is_set(used, k) and if k > 0 { is_set(mask, k - 1) } else { carry }) by bits
}

proof fn masked_bits(touching: u64, crossing: u64, corner: u64, same_ring: u64, used: u64, k: Int) {
  require 0 <= k < 64
  claim is_set(touching & used, k) == (is_set(touching, k) and is_set(used, k)) by bits
  claim is_set((crossing ^ (corner & ~same_ring)) & used, k)
    == (is_set(used, k)
      and is_set(crossing, k) != (is_set(corner, k) and not is_set(same_ring, k))) by bits
}

pub proof fn one_more_block(
  blocks: [Block],
  block: Block,
  runs: [Run],
  ring_bits: RingBits,
  codes: [u8],
  more: [u8; block_size],
) {
  require are_blocks_of(blocks, runs, ring_bits, codes), codes.size == block_size * blocks.size
  require is_block_of(block, runs, codes.size, ring_bits, more)
  claim are_blocks_of(blocks + [block], runs, ring_bits, codes + more)
}

spec fn stretches_of(runs: [Run], codes: [u8], q: Int, atlas: Atlas) -> [Stretch] {
  range_list(0, runs.size).map(n => Stretch {
    shape: shape_of(id_in(runs[n].tag), atlas.ring_bits),
    ring: id_in(runs[n].tag),
    sides: run_sides(atlas, runs[n]),
    blocks_outer: bit_in(runs[n].tag),
    touches: is_set(codes.get(n) else 0, q),
    crosses: is_set(codes.get(n) else 0, 4 + q),
  })
}

pub proof fn tag_fits_each_side(run: Run, atlas: Atlas, region: Square?) {
  claim every side in run_sides(atlas, run) {
    is_tag(run.tag, atlas, region)
      == (bit_in(run.tag) == ring_blocks(all_sides(atlas), side, region?.corner))
  }
}

proof fn runs_are_stretches(
  runs: [Run],
  codes: [u8],
  q: Int,
  atlas: Atlas,
  inner: Square,
  outer: Square?,
) {
  require is_sound(atlas),
    is_inside(inner, outer),
    is_list(runs, atlas, outer),
    runs.size <= codes.size
  require every n, run in runs { has_code(run, codes[n], q, atlas, inner, outer) }
  claim are_list(stretches_of(runs, codes, q, atlas), all_sides(atlas), inner, outer)

  pieces = stretches_of(runs, codes, q, atlas)
  atlas_sides.sides_are_rings(atlas)
  flat_map_same(pieces, stretch => stretch.sides, runs, run => run_sides(atlas, run))
  prove every n, stretch in pieces { is_true(stretch, all_sides(atlas), inner, outer) } by {
    tag_fits_each_side(runs[n], atlas, outer)
    unfold has_code(runs[n], codes[n], q, atlas, inner, outer)
  }
}

pub proof fn blocks_give_the_lists(
  blocks: [Block],
  before: [Block],
  runs: [Run],
  codes: [u8],
  q: Quarter,
  atlas: Atlas,
  inner: Square,
  outer: Square?,
) {
  require is_sound(atlas), is_inside(inner, outer), is_list(runs, atlas, outer)
  require runs.size <= codes.size, runs.size <= block_size * before.size
  require every n, run in runs { has_code(run, codes[n], q, atlas, inner, outer) }
  require are_blocks_of(before, runs, atlas.ring_bits, codes), is_settled(blocks, before)
  claim is_list(kept_runs(blocks, runs, q), atlas, inner)
  claim is_covering_list(covering_shapes(blocks, runs, q, atlas.ring_bits), atlas, inner, outer)
  claim every mark in marks_from(blocks, q, :kept, 0) + marks_from(blocks, q, :covering, 0) {
    0 <= mark.0 < runs.size
  }

  (pieces, all) = (stretches_of(runs, codes, q, atlas), all_sides(atlas))
  runs_are_stretches(runs, codes, q, atlas, inner, outer)
  stretches.rules_give_the_inner_lists(pieces, all, inner, outer)
  lanes_start_right(before, runs, codes, q, atlas)
  settling_follows_the_rules(blocks, before, q, pieces)

  kept_from(blocks, runs, q, atlas, inner, 0)
  sides.inner_list_is_part(all, inner, outer)
  covering_from(blocks, runs, codes, q, atlas, 0)
  listed_shapes_exist(runs, atlas, outer)
}

proof fn lanes_start_right(before: [Block], runs: [Run], codes: [u8], q: Quarter, atlas: Atlas) {
  spec pieces = stretches_of(runs, codes, q, atlas)

  require are_blocks_of(before, runs, atlas.ring_bits, codes), are_grouped(pieces)

  claim every n in 0..block_size * before.size { starts_as(lane_at(before, q, n), pieces, n) } by {
    if 0 < n < runs.size { tags_differ(runs[n - 1].tag, runs[n].tag, atlas.ring_bits) }
  }
}

spec fn is_right_lane(lane: Lane, runs: [Run], n: Int, atlas: Atlas, inner: Square) -> Bool {
  run = runs.get(n) else return not lane.kept
  span_of(run).0 < span_of(run).1 and every side in run_sides(atlas, run) {
    lane.kept == counts(all_sides(atlas), side, inner)
      and lane.blocking == ring_blocks(all_sides(atlas), side, inner.corner)
  }
}

proof fn kept_from(blocks: [Block], runs: [Run], q: Quarter, atlas: Atlas, inner: Square, n: Int) {
  require 0 <= n, runs.size <= block_size * blocks.size
  require every i in 0..block_size * blocks.size {
    is_right_lane(lane_at(blocks, q, i), runs, i, atlas, inner)
  }

  decreases block_size * blocks.size - n

  spec found = marks_from(blocks, q, :kept, n)
  claim every mark in found {
    0 <= mark.0 < runs.size and is_run(run_at(runs, mark), atlas, inner)
  }

  claim sides_along(atlas, found.map(mark => run_at(runs, mark)))
    == sides_along(atlas, runs[min(n, runs.size)..])
      .filter(side => counts(all_sides(atlas), side, inner))

  if n >= block_size * blocks.size { return }
  kept_from(blocks, runs, q, atlas, inner, n + 1)
  lane = lane_at(blocks, q, n)
  if n >= runs.size { return }

  (own, later) = (run_sides(atlas, runs[n]), sides_along(atlas, runs[n + 1..]))
  first_and_rest(atlas, runs[n..])
  filter_join(own, later, side => counts(all_sides(atlas), side, inner))
  if lane.kept {
    run = run_at(runs, (n, lane.blocking))
    prove run_sides(atlas, run) == own
    tag_fits_each_side(run, atlas, inner)
    prove bit_in(run.tag) == ring_blocks(all_sides(atlas), own[0], inner.corner)
    filter_all(own, side => counts(all_sides(atlas), side, inner))
  } else {
    filter_none(own, side => counts(all_sides(atlas), side, inner))
  }
}

proof fn first_and_rest(atlas: Atlas, runs: [Run]) {
  require runs.size > 0
  claim sides_along(atlas, runs) == run_sides(atlas, runs[0]) + sides_along(atlas, runs[1..])
}

proof fn covering_from(
  blocks: [Block],
  runs: [Run],
  codes: [u8],
  q: Quarter,
  atlas: Atlas,
  n: Int,
) {
  spec pieces = stretches_of(runs, codes, q, atlas)

  require 0 <= n, runs.size <= block_size * blocks.size
  require every i in 0..block_size * blocks.size { ends_as(lane_at(blocks, q, i), pieces, i) }
  decreases block_size * blocks.size - n

  spec found = marks_from(blocks, q, :covering, n)
  claim every mark in found {
    0 <= mark.0 < runs.size and is_covering(pieces, pieces[mark.0].shape)
  }

  claim every i in n..runs.size {
    if is_covering(pieces, pieces[i].shape) {
      any mark in found { pieces[mark.0].shape == pieces[i].shape }
    }
  }

  if n >= block_size * blocks.size { return }
  covering_from(blocks, runs, codes, q, atlas, n + 1)
  unfold ends_as(lane_at(blocks, q, n), pieces, n)
}

pub proof fn runs_have_listed_sides(runs: [Run], atlas: Atlas) {
  decreases runs.size
  claim every run in runs {
    every side in run_sides(atlas, run) { sides_along(atlas, runs).has(side) }
  }

  if runs.size > 0 { runs_have_listed_sides(runs[..runs.size - 1], atlas) }
}

pub proof fn listed_shapes_exist(runs: [Run], atlas: Atlas, region: Square?) {
  require is_list(runs, atlas, region)
  claim every run in runs {
    0 <= shape_of(id_in(run.tag), atlas.ring_bits) < atlas.shapes.size
  } by {
    atlas_sides.side_is_in_its_ring(atlas, run_sides(atlas, run)[0])
  }
}
