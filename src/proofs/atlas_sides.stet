// Why the edges with one id are just that ring's.
part of atlas_sides

pub proof fn id_splits(shape: Int, place: Int, bits: RingBits) {
  require shape >= 0, 0 <= place < 1 << bits
  claim shape_of(ring_id(shape, place, bits), bits) == shape
  claim place_of(ring_id(shape, place, bits), bits) == place
  claim ring_id(shape, place, bits) == ring_id(shape, 0, bits) + place >= 0
  claim ring_id(shape + 1, 0, bits) == ring_id(shape, 0, bits) + (1 << bits)
}

pub proof fn id_joins(id: Int, bits: RingBits) {
  claim id == ring_id(shape_of(id, bits), place_of(id, bits), bits)
  claim 0 <= place_of(id, bits) < 1 << bits
  claim (id >= 0) == (shape_of(id, bits) >= 0)
}

proof fn ids_keep_order(low: Int, high: Int, bits: RingBits) {
  claim if low <= high { shape_of(low, bits) <= shape_of(high, bits) }
}

// The ids that a shape doesn't use add nothing.
pub proof fn unused_ids(atlas: Atlas, shape: Int, place: Int) {
  require 0 <= shape < atlas.shapes.size,
    rings_in(atlas, atlas.shapes[shape]).size <= place <= 1 << atlas.ring_bits
  decreases (1 << atlas.ring_bits) - place
  claim sides_below(atlas, ring_id(shape + 1, 0, atlas.ring_bits))
    == sides_below(atlas, ring_id(shape, place, atlas.ring_bits))

  if place < 1 << atlas.ring_bits {
    id_splits(shape, place, atlas.ring_bits)
    unused_ids(atlas, shape, place + 1)
  }
}

proof fn below_has_its_rings(atlas: Atlas, end: Int) {
  decreases end
  claim every side in sides_below(atlas, end) {
    0 <= side.ring < end and ring_sides(atlas, side.ring).has(side)
  }

  if end > 0 { below_has_its_rings(atlas, end - 1) }
}

proof fn below_has_ring(atlas: Atlas, end: Int, id: Int) {
  require 0 <= id < end
  decreases end
  claim sides_below(atlas, end).filter(side => side.ring == id) == ring_sides(atlas, id)

  (earlier, last) = (sides_below(atlas, end - 1), ring_sides(atlas, end - 1))
  if id < end - 1 {
    below_has_ring(atlas, end - 1, id)
    filter_none(last, side => side.ring == id)
  } else {
    below_has_its_rings(atlas, end - 1)
    filter_none(earlier, side => side.ring == id)
    filter_all(last, side => side.ring == id)
  }
}

proof fn below_is_in_order(atlas: Atlas, end: Int) {
  decreases end
  claim are_in_order(sides_below(atlas, end))

  if end <= 0 { return }
  below_is_in_order(atlas, end - 1)
  below_has_its_rings(atlas, end - 1)
}

pub proof fn side_is_in_its_ring(atlas: Atlas, side: Side) {
  require all_sides(atlas).has(side)
  claim side == side_at(atlas, side.ring, side.index)
    and side.ring >= 0
    and 0 <= side.shape < atlas.shapes.size
  claim ring_with(atlas, side.ring) is some(ring)
    and ring.vertices.start <= side.index < ring.vertices.end - 1

  below_has_its_rings(atlas, ring_id(atlas.shapes.size, 0, atlas.ring_bits))
}

proof fn ring_is_in_all(atlas: Atlas, id: Int, ring: PackedRing) {
  require is_sound(atlas), ring_with(atlas, id) == ring

  spec edges = edges_along(points_of(ring, atlas.vertices.points))
  claim all_sides(atlas).filter(side => side.ring == id) == ring_sides(atlas, id)
  claim ring_sides(atlas, id).map(side => side.edge) == edges and is_loop(edges)

  (bits, count) = (atlas.ring_bits, atlas.shapes.size)
  id_joins(id, bits)
  id_splits(count, 0, bits)
  ids_keep_order(ring_id(count, 0, bits), id, bits)
  below_has_ring(atlas, ring_id(count, 0, bits), id)
  prove is_packed(ring, atlas.vertices.points)
  prove every i, edge in edges {
    edge_at(atlas.vertices.points, ring.vertices.start + i) == edge
  }
}

proof fn ring_counts(all: [Side], id: Int, start: Point?, end: Point) {
  spec edges = all.filter(side => side.ring == id).map(side => side.edge)
  claim crossings(all, id, start, end) == edges.count(edge => crosses(edge, start, end))
  claim is_on_ring(all, id, end) == any edge in edges { is_on_edge(end, edge) }

  if all.size > 0 { ring_counts(all[..all.size - 1], id, start, end) }
}

proof fn loop_is_closed(edges: [Edge], start: Point, end: Point) {
  require is_loop(edges)
  claim (
    edges.count(edge => crosses(edge, none, start)) + edges.count(edge => crosses(edge, none, end))
      + edges.count(edge => crosses(edge, start, end))
  ) % 2 == 0

  zones.chain_crossings(edges, start, end)
  count_same(edges, edge => crosses(edge, none, start), edge => passes_east_of(edge, start))
  count_same(edges, edge => crosses(edge, none, end), edge => passes_east_of(edge, end))
  count_same(edges, edge => crosses(edge, start, end), edge => separates(edge, start, end))
}

proof fn ring_is_closed(atlas: Atlas, id: Int) {
  require is_sound(atlas), ring_with(atlas, id) is not none
  claim is_closed(all_sides(atlas), id)

  ring = ring_with(atlas, id) else return
  all = all_sides(atlas)
  ring_is_in_all(atlas, id, ring)
  prove every start: Point, end: Point {
    (crosses_oddly(all, id, none, start) != crosses_oddly(all, id, none, end))
      == crosses_oddly(all, id, start, end)
  } by {
    loop_is_closed(edges_along(points_of(ring, atlas.vertices.points)), start, end)
    ring_counts(all, id, none, start)
    ring_counts(all, id, start, end)
  }
}

proof fn ring_has_a_side(atlas: Atlas, shape: Int, place: Int) {
  require is_sound(atlas),
    0 <= shape < atlas.shapes.size,
    0 <= place < outlines_of(atlas, shape).size or place == 0

  spec sides = ring_sides(atlas, ring_id(shape, place, atlas.ring_bits))
  claim sides.size > 0 and all_sides(atlas).has(sides[0])
  claim sides[0].shape == shape and place_of(sides[0].ring, atlas.ring_bits) == place

  id = ring_id(shape, place, atlas.ring_bits)
  id_splits(shape, place, atlas.ring_bits)
  ring_is_in_all(atlas, id, rings_in(atlas, atlas.shapes[shape])[place])
  filter_is(all_sides(atlas), side => side.ring == id)
}

proof fn side_answers_for_its_ring(atlas: Atlas, side: Side, point: Point) {
  require is_sound(atlas), all_sides(atlas).has(side)

  spec (all, place) = (all_sides(atlas), place_of(side.ring, atlas.ring_bits))
  claim outlines_of(atlas, side.shape).get(place) is some(ring)
    and (is_on_ring(all, side.ring, point) or not ring_blocks(all, side, point))
      == lets_in(edges_along(ring), place > 0, point)

  side_is_in_its_ring(atlas, side)
  ring = ring_with(atlas, side.ring) else return
  edges = edges_along(points_of(ring, atlas.vertices.points))
  ring_is_in_all(atlas, side.ring, ring)
  ring_counts(all, side.ring, none, point)
  count_same(edges, edge => crosses(edge, none, point), edge => passes_east_of(edge, point))
  prove every edge in edges { is_on_edge(point, edge) == lies_on(point, edge) }
}

pub proof fn side_has_its_vertices(atlas: Atlas, side: Side) {
  require is_sound(atlas), all_sides(atlas).has(side)
  claim 0 <= side.index < atlas.vertices.points.size - 1

  side_is_in_its_ring(atlas, side)
}

pub proof fn outline_touches_the_map(atlas: Atlas, shape: Int, map: Square) {
  require is_sound(atlas)
  require every each in atlas.shapes {
    atlas.vertices.points.get(atlas.rings[each.rings.start].vertices.start) is some(first)
      and is_within(first, map)
  }

  claim not covers(all_sides(atlas), shape, map)

  all = all_sides(atlas)
  prove every side in all { 0 <= side.shape < atlas.shapes.size } by {
    side_is_in_its_ring(atlas, side)
  }

  if not 0 <= shape < atlas.shapes.size { return }

  id_splits(shape, 0, atlas.ring_bits)
  ring_has_a_side(atlas, shape, 0)
  side = ring_sides(atlas, ring_id(shape, 0, atlas.ring_bits))[0]
  if not meets(side.edge, map) {
    geometry.missing_edge_is_irrelevant(side.edge, map, side.edge.from, side.edge.from)
  }
}
