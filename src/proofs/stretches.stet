// Why a stretch can stand for all of its edges.
part of stretches

proof fn members(stretches: [Stretch]) {
  decreases stretches.size
  claim every stretch in stretches {
    every side in stretch.sides { sides_of(stretches).has(side) }
  }

  claim every side in sides_of(stretches) {
    any stretch in stretches { stretch.sides.has(side) }
  }

  if stretches.size > 0 { members(stretches[..stretches.size - 1]) }
}

proof fn order_groups(stretches: [Stretch], all: [Side], inner: Square, outer: Square?) {
  require are_in_order(sides_of(stretches))
  require every stretch in stretches { is_true(stretch, all, inner, outer) }
  decreases stretches.size
  claim are_grouped(stretches)

  last = stretches.last() else return
  earlier = stretches[..stretches.size - 1]
  order_groups(earlier, all, inner, outer)
  prove every stretch in earlier { precedes(stretch.sides[0], last.sides[0]) }
}

proof fn parities_add_up(
  stretches: [Stretch],
  ring: Int,
  all: [Side],
  inner: Square,
  outer: Square?,
) {
  require every stretch in stretches { is_true(stretch, all, inner, outer) }
  decreases stretches.size
  claim (crossing_count(stretches, ring) % 2 == 1)
    == crosses_oddly(sides_of(stretches), ring, outer?.corner, inner.corner)

  last = stretches.last() else return
  earlier = stretches[..stretches.size - 1]
  parities_add_up(earlier, ring, all, inner, outer)
  prove if last.ring != ring {
    crossings(last.sides, ring, outer?.corner, inner.corner) == 0
  }
}

proof fn stretch_knows_its_ring(
  stretches: [Stretch],
  stretch: Stretch,
  side: Side,
  all: [Side],
  inner: Square,
  outer: Square?,
) {
  require are_list(stretches, all, inner, outer), stretches.has(stretch), stretch.sides.has(side)
  claim sides_in(all, outer).has(side)
  claim blocks_inner(stretches, stretch) == ring_blocks(all, side, inner.corner)
  claim has_touching_ring(stretches, stretch.ring) == ring_touches(all, side.ring, inner)

  members(stretches)
  parities_add_up(stretches, stretch.ring, all, inner, outer)
  sides.list_knows_its_rings(all, side, inner, outer)
  prove every other in stretches { sides_of(stretches).has(other.sides[0]) }
}

proof fn stretches_know_their_shapes(
  stretches: [Stretch],
  shape: Int,
  all: [Side],
  inner: Square,
  outer: Square?,
) {
  require are_list(stretches, all, inner, outer)
  claim if has_shape(sides_in(all, outer), shape) {
    has_blocking_ring(stretches, shape) == is_shut_out(all, shape, inner)
  }

  claim is_covering(stretches, shape)
    == (covers(all, shape, inner) and not covers(all, shape, outer))

  listed = sides_in(all, outer)
  members(stretches)
  prove every stretch in stretches { listed.has(stretch.sides[0]) }
  prove every stretch in stretches {
    every side in stretch.sides {
      blocks_all(stretches, stretch)
        == (ring_blocks(all, side, inner.corner) and not ring_touches(all, side.ring, inner))
    }
  } by {
    stretch_knows_its_ring(stretches, stretch, side, all, inner, outer)
  }

  prove has_blocking_ring(stretches, shape) == any side in listed {
    side.shape == shape
      and ring_blocks(all, side, inner.corner)
      and not ring_touches(all, side.ring, inner)
  }

  sides.list_knows_its_shapes(all, shape, inner, outer)
}
