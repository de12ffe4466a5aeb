// For proofs: how a square's lists follow from those of the square that it's a quarter of.
part proofs/stretches

import ./geometry { Square }
import ./sides {
  Side, are_in_order, are_rings, ring_blocks, counts, covers, crosses_oddly, crossings, has_shape,
  is_inside, is_shut_out, precedes, ring_touches, sides_in, touches,
}

// Some edges in a row of one ring, and what they mean to the outer square and the inner one.
pub spec data Stretch {
  shape: Int,
  ring: Int,
  sides: List<Side>,
  blocks_outer: Bool,  // The ring blocks the outer square's corner.
  touches: Bool,       // The edges touch the inner square.
  crosses: Bool,       // An odd number of them cross the path from one corner to the other.
}

pub spec fn are_grouped(stretches: [Stretch]) -> Bool {
  every j in 0..stretches.size {
    every i in 0..j {
      (a, b) = (stretches[i], stretches[j])
      a.ring <= b.ring
        and a.shape <= b.shape
        and (a.ring < b.ring or (a.shape == b.shape and a.blocks_outer == b.blocks_outer))
    }
  }
}

// The nth is in the same ring, or the same shape, as the one before it.
pub spec fn joins_ring(stretches: [Stretch], n: Int) -> Bool {
  0 < n < stretches.size and stretches[n - 1].ring == stretches[n].ring
}

pub spec fn joins_shape(stretches: [Stretch], n: Int) -> Bool {
  0 < n < stretches.size and stretches[n - 1].shape == stretches[n].shape
}

pub spec fn blocks_inner(stretches: [Stretch], stretch: Stretch) -> Bool {
  stretch.blocks_outer != (crossing_count(stretches, stretch.ring) % 2 == 1)
}

pub spec fn crossing_count(stretches: [Stretch], ring: Int) -> Int {
  stretches.count(other => other.ring == ring and other.crosses)
}

pub spec fn has_touching_ring(stretches: [Stretch], ring: Int) -> Bool {
  any stretch in stretches { stretch.ring == ring and stretch.touches }
}

pub spec fn has_touching_shape(stretches: [Stretch], shape: Int) -> Bool {
  any stretch in stretches { stretch.shape == shape and stretch.touches }
}

// The stretch's ring blocks all of the inner square.
pub spec fn blocks_all(stretches: [Stretch], stretch: Stretch) -> Bool {
  blocks_inner(stretches, stretch) and not has_touching_ring(stretches, stretch.ring)
}

pub spec fn has_blocking_ring(stretches: [Stretch], shape: Int) -> Bool {
  any stretch in stretches { stretch.shape == shape and blocks_all(stretches, stretch) }
}

pub spec fn sides_of(stretches: [Stretch]) -> [Side] {
  stretches.flat_map(stretch => stretch.sides)
}

// Each of the stretch's fields says what it's meant to.
pub spec fn is_true(stretch: Stretch, all: [Side], inner: Square, outer: Square?) -> Bool {
  stretch.sides.size > 0
    and stretch.crosses == crosses_oddly(stretch.sides, stretch.ring, outer?.corner, inner.corner)
    and every side in stretch.sides {
      side.shape == stretch.shape
        and side.ring == stretch.ring
        and stretch.blocks_outer == ring_blocks(all, side, outer?.corner)
        and stretch.touches == touches(side.edge, inner)
    }
}

// The stretches are the outer region's list, cut into pieces.
pub spec fn are_list(stretches: [Stretch], all: [Side], inner: Square, outer: Square?) -> Bool {
  are_rings(all)
    and is_inside(inner, outer)
    and sides_of(stretches) == sides_in(all, outer)
    and every stretch in stretches { is_true(stretch, all, inner, outer) }
}

pub spec fn is_kept(stretches: [Stretch], stretch: Stretch) -> Bool {
  stretch.touches and not has_blocking_ring(stretches, stretch.shape)
}

pub spec fn is_covering(stretches: [Stretch], shape: Int) -> Bool {
  (any stretch in stretches { stretch.shape == shape })
    and not has_blocking_ring(stretches, shape)
    and not has_touching_shape(stretches, shape)
}

// The rules above, which see only the stretches, give what the whole map says of the inner square.
pub proof fn rules_give_the_inner_lists(
  stretches: [Stretch],
  all: [Side],
  inner: Square,
  outer: Square?,
) {
  require are_list(stretches, all, inner, outer)
  claim are_grouped(stretches)
  claim every stretch in stretches {
    every side in stretch.sides {
      blocks_inner(stretches, stretch) == ring_blocks(all, side, inner.corner)
        and is_kept(stretches, stretch) == counts(all, side, inner)
    }
  } by {
    stretch_knows_its_ring(stretches, stretch, side, all, inner, outer)
    stretches_know_their_shapes(stretches, stretch.shape, all, inner, outer)
  }

  claim every shape: Size {
    is_covering(stretches, shape) == (covers(all, shape, inner) and not covers(all, shape, outer))
  } by {
    stretches_know_their_shapes(stretches, shape, all, inner, outer)
  }

  order_groups(stretches, all, inner, outer)
}
