// Why a region's list can leave out the edges and the rings that it does.
part of sides

spec fn holds(region: Square?, point: Point) -> Bool {
  if region is some(square) { is_within(point, square) } else { true }
}

proof fn missing_side_is_irrelevant(edge: Edge, region: Square?, point: Point) {
  require holds(region, point)
  claim if not touches(edge, region) {
    not crosses(edge, region?.corner, point) and not is_on_edge(point, edge)
  }

  if region is some(square) and not meets(edge, square) {
    geometry.missing_edge_is_irrelevant(edge, square, square.corner, point)
  }
}

proof fn ring_has_one_shape(all: [Side], side: Side) {
  require are_rings(all), all.has(side)
  claim every other in all {
    if other.ring == side.ring { other.shape == side.shape and other.is_hole == side.is_hole }
  }
}

proof fn crossing_changes_blocking(all: [Side], side: Side, start: Point?, end: Point) {
  require are_rings(all), all.has(side)
  claim ring_blocks(all, side, end)
    == (ring_blocks(all, side, start) != crosses_oddly(all, side.ring, start, end))
}

proof fn missing_ring_is_irrelevant(all: [Side], side: Side, region: Square?, point: Point) {
  require are_rings(all),
    all.has(side),
    holds(region, point),
    not ring_touches(all, side.ring, region)
  claim ring_blocks(all, side, point) == ring_blocks(all, side, region?.corner)
  claim not is_on_ring(all, side.ring, point)

  prove every other in all {
    if other.ring == side.ring {
      not crosses(other.edge, region?.corner, point) and not is_on_edge(point, other.edge)
    }
  } by {
    missing_side_is_irrelevant(other.edge, region, point)
  }

  crossing_changes_blocking(all, side, region?.corner, point)
}

proof fn listed_ring_is_whole(all: [Side], side: Side, region: Square?, point: Point) {
  require are_rings(all),
    all.has(side),
    holds(region, point),
    not is_shut_out(all, side.shape, region)

  spec sides = sides_in(all, region)
  claim is_on_ring(sides, side.ring, point) == is_on_ring(all, side.ring, point)
  claim ring_blocks(all, side, point)
    == (ring_blocks(all, side, region?.corner)
      != crosses_oddly(sides, side.ring, region?.corner, point))

  ring_has_one_shape(all, side)
  prove every other in all {
    if other.ring == side.ring and not counts(all, other, region) {
      not crosses(other.edge, region?.corner, point) and not is_on_edge(point, other.edge)
    }
  } by {
    missing_side_is_irrelevant(other.edge, region, point)
  }

  prove crossings(sides, side.ring, region?.corner, point)
    == crossings(all, side.ring, region?.corner, point)
}

proof fn touching_ring_is_listed(all: [Side], side: Side, region: Square?) {
  require are_rings(all),
    all.has(side),
    ring_touches(all, side.ring, region),
    not is_shut_out(all, side.shape, region)
  claim any other in sides_in(all, region) {
    other.ring == side.ring and other.shape == side.shape and other.is_hole == side.is_hole
  }
}

proof fn shut_out_serves_nobody(all: [Side], square: Square, shape: Int, point: Point) {
  require are_rings(all), is_within(point, square), is_shut_out(all, shape, square)
  claim not is_served(all, shape, point)

  prove every side in all {
    if ring_blocks(all, side, square.corner) and not ring_touches(all, side.ring, square) {
      ring_blocks(all, side, point) and not is_on_ring(all, side.ring, point)
    }
  } by {
    missing_ring_is_irrelevant(all, side, square, point)
  }
}

pub proof fn inner_touches_less(all: [Side], inner: Square, outer: Square?) {
  require is_inside(inner, outer)
  claim every side in all {
    if touches(side.edge, inner) { touches(side.edge, outer) }
  } by {
    if outer is some(square) { geometry.part_meets_less(side.edge, inner, square) }
  }
}

// A shape that's shut out of a region, or covers it, does the same for each square inside it.
pub proof fn inner_inherits(all: [Side], shape: Int, inner: Square, outer: Square?) {
  require are_rings(all), is_inside(inner, outer)
  claim if is_shut_out(all, shape, outer) { is_shut_out(all, shape, inner) }
  claim if covers(all, shape, outer) { covers(all, shape, inner) }

  inner_touches_less(all, inner, outer)
  prove every side in all {
    if not ring_touches(all, side.ring, outer) {
      ring_blocks(all, side, inner.corner) == ring_blocks(all, side, outer?.corner)
        and not ring_touches(all, side.ring, inner)
    }
  } by {
    missing_ring_is_irrelevant(all, side, outer, inner.corner)
  }
}

pub proof fn list_is_in_order(all: [Side], region: Square?) {
  require are_rings(all)
  claim are_in_order(sides_in(all, region))
}

// What the outer region's list says of one of its edges is true of the whole map.
pub proof fn list_knows_its_rings(all: [Side], side: Side, inner: Square, outer: Square?) {
  require are_rings(all), is_inside(inner, outer), sides_in(all, outer).has(side)

  spec sides = sides_in(all, outer)
  claim ring_blocks(all, side, inner.corner)
    == (ring_blocks(all, side, outer?.corner)
      != crosses_oddly(sides, side.ring, outer?.corner, inner.corner))
  claim ring_touches(sides, side.ring, inner) == ring_touches(all, side.ring, inner)

  inner_touches_less(all, inner, outer)
  ring_has_one_shape(all, side)
  listed_ring_is_whole(all, side, outer, inner.corner)
}

pub proof fn list_knows_its_shapes(all: [Side], shape: Int, inner: Square, outer: Square?) {
  require are_rings(all), is_inside(inner, outer)

  spec sides = sides_in(all, outer)
  spec is_blocked = any side in sides {
    side.shape == shape
      and ring_blocks(all, side, inner.corner)
      and not ring_touches(all, side.ring, inner)
  }

  spec is_touched = any side in sides { side.shape == shape and touches(side.edge, inner) }
  claim if has_shape(sides, shape) { is_shut_out(all, shape, inner) == is_blocked }
  claim (covers(all, shape, inner) and not covers(all, shape, outer))
    == (has_shape(sides, shape) and not is_blocked and not is_touched)

  inner_touches_less(all, inner, outer)
  inner_inherits(all, shape, inner, outer)
  if is_shut_out(all, shape, outer) { return }

  prove every side in all {
    if side.shape == shape
        and ring_blocks(all, side, inner.corner)
        and not ring_touches(all, side.ring, inner) {
      is_blocked
    }
  } by {
    if ring_touches(all, side.ring, outer) {
      touching_ring_is_listed(all, side, outer)
    } else {
      missing_ring_is_irrelevant(all, side, outer, inner.corner)
    }
  }
}

pub proof fn inner_list_is_part(all: [Side], inner: Square, outer: Square?) {
  require are_rings(all), is_inside(inner, outer)
  claim sides_in(all, inner) == sides_in(all, outer).filter(side => counts(all, side, inner))

  inner_touches_less(all, inner, outer)
  prove every side in all {
    if counts(all, side, inner) { counts(all, side, outer) }
  } by {
    inner_inherits(all, side.shape, inner, outer)
  }

  filter_twice(all, side => counts(all, side, outer), side => counts(all, side, inner))
}

proof fn filter_twice(all: [Side], loose: fn(Side) -> Bool, strict: fn(Side) -> Bool) {
  require every side in all { loose(side) or not strict(side) }
  claim all.filter(strict) == all.filter(loose).filter(strict)

  if all.size > 0 { filter_twice(all[..all.size - 1], loose, strict) }
}

pub proof fn plane_has_everything(all: [Side]) {
  claim sides_in(all, none) == all
  claim every shape: Int { not covers(all, shape, none) }
}
