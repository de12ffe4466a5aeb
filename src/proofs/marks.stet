// Why clearing a mask's lowest bit again and again visits each set lane once, in order.
part of marks

spec fn marks_in(mask: u64, blocking: u64, first: Int) -> [(Int, Bool)] {
  decreases mask

  if mask == 0 { return [] }
  lane = mask.trailing_zeros()
  [(first + lane, is_set(blocking, lane))]
    + marks_in(masks.clear_first_set_bit(mask), blocking, first)
}

spec fn bits_from(mask: u64, lane: Int) -> u64 {
  opaque
  if 0 <= lane < 64 { (mask >> lane) <<% lane } else { 0 }
}

proof fn lowest_bit(mask: u64, lane: Int) {
  require 0 <= lane < 64

  spec (here, later) = (bits_from(mask, lane), bits_from(mask, lane + 1))
  claim if not is_set(mask, lane) { here == later } by bits
  claim if is_set(mask, lane) { here != 0 and here.trailing_zeros() == lane } by bits
  claim if is_set(mask, lane) { masks.clear_first_set_bit(here) == later } by bits
}

proof fn rest_of_mask(blocks: [Block], quarter: Quarter, kind: Kind, i: Int, lane: Int) {
  require 0 <= i < blocks.size, 0 <= lane <= 64
  decreases 64 - lane

  spec (mask, first) = (mask_of(blocks[i], quarter, kind), block_size * i)
  claim marks_from(blocks, quarter, kind, first + lane)
    == marks_in(bits_from(mask, lane), blocks[i].blocking[quarter], first)
      + marks_from(blocks, quarter, kind, first + block_size)

  if lane == 64 { return }
  rest_of_mask(blocks, quarter, kind, i, lane + 1)
  lowest_bit(mask, lane)
}

proof fn mask_has_its_marks(blocks: [Block], quarter: Quarter, kind: Kind, i: Int) {
  require 0 <= i < blocks.size
  claim marks_from(blocks, quarter, kind, block_size * i)
    == marks_in(mask_of(blocks[i], quarter, kind), blocks[i].blocking[quarter], block_size * i)
      + marks_from(blocks, quarter, kind, block_size * (i + 1))

  rest_of_mask(blocks, quarter, kind, i, 0)
}

proof fn mask_counts(mask: u64, blocking: u64, first: Int) {
  decreases mask
  claim marks_in(mask, blocking, first).size == mask.count_ones()

  if mask == 0 { return }
  prove mask.count_ones() == masks.clear_first_set_bit(mask).count_ones() + 1 by bits
  mask_counts(masks.clear_first_set_bit(mask), blocking, first)
}

proof fn counts_add_up(blocks: [Block], quarter: Quarter, kind: Kind, i: Int) {
  require 0 <= i <= blocks.size
  decreases blocks.size - i
  claim marks_from(blocks, quarter, kind, block_size * i).size
    == blocks[i..].sum(block => mask_of(block, quarter, kind).count_ones())

  if i == blocks.size { return }
  counts_add_up(blocks, quarter, kind, i + 1)
  mask_has_its_marks(blocks, quarter, kind, i)
  mask_counts(mask_of(blocks[i], quarter, kind), blocks[i].blocking[quarter], block_size * i)
}
