// Visits the lanes that are set in one mask of each block.
part proofs/marks

import masks
import ./blocks { Block, block_size, is_set, lane_at }
import ./geometry { Quarter }

pub type Kind = kept | covering

// An iterator that gives each lane's index among all the blocks, and whether its ring is blocking.
pub type Marks {
  blocks: [Block],
  quarter: Quarter,
  kind: Kind,
  next_block: Size = 0,
  left: u64 = 0,  // These two are masks of the block before that.
  blocking: u64 = 0,
}

pub inline fn Marks.new(blocks: [Block], quarter: Quarter, kind: Kind) -> Marks {
  claim result.remaining() == marks_from(blocks, quarter, kind, 0)

  Marks { blocks, quarter, kind }
}

pub Marks is Iterator {
  inline fn next(edit self) -> (Int, Bool)? {
    claim (old self).remaining() == if result is some(mark) { [mark] + @remaining() } else { [] }

    while @left == 0 {
      invariant @remaining() == (old self).remaining()

      if @next_block >= @blocks.size { return none }

      proof mask_has_its_marks(@blocks, @quarter, @kind, @next_block)
      block = @blocks[@next_block]
      (@left, @blocking) = (mask_of(block, @quarter, @kind), block.blocking[@quarter])
      @next_block += 1
    }

    lane = @left.trailing_zeros()
    @left = masks.clear_first_set_bit(@left)
    ((@next_block - 1) * block_size + lane, (@blocking >> lane) & 1 == 1)
  }
}

pub inline fn count(blocks: [Block], quarter: Quarter, kind: Kind) -> Int {
  claim result == marks_from(blocks, quarter, kind, 0).size

  proof counts_add_up(blocks, quarter, kind, 0)
  blocks.sum(block => mask_of(block, quarter, kind).count_ones())
}

inline fn mask_of(block: Block, quarter: Quarter, kind: Kind) -> u64 {
  if kind is :kept { block.kept[quarter] } else { block.covering[quarter] }
}

pub spec fn Marks.remaining(self) -> [(Int, Bool)] {
  marks_in(@left, @blocking, (@next_block - 1) * block_size)
    + marks_from(@blocks, @quarter, @kind, @next_block * block_size)
}

// The marks from the nth lane on.
pub spec fn marks_from(blocks: [Block], quarter: Quarter, kind: Kind, n: Int) -> [(Int, Bool)] {
  decreases block_size * blocks.size - n

  if n >= block_size * blocks.size { return [] }
  (lane, later) = (lane_at(blocks, quarter, n), marks_from(blocks, quarter, kind, n + 1))
  is_marked = if kind is :kept { lane.kept } else { lane.covering }
  if is_marked { [(n, lane.blocking)] + later } else { later }
}
