// For proofs: an atlas as one list of edges, in the order of their rings' ids.
part proofs/atlas_sides

import ./atlas {
  Atlas, PackedRing, RingBits, edges_along, is_packed, is_sound, lets_in, outlines_of, points_of,
  rings_in, shape_serves,
}
import ./geometry { Edge, Point, Square, is_within, lies_on, meets, passes_east_of, separates }
import ./sides {
  Side, covers, are_in_order, are_rings, ring_blocks, crosses, crosses_oddly, crossings, is_closed,
  is_on_edge, is_on_ring, is_served,
}
import ./vertices { edge_at }
import ./zones { is_loop }

pub spec fn all_sides(atlas: Atlas) -> [Side] {
  opaque
  sides_below(atlas, ring_id(atlas.shapes.size, 0, atlas.ring_bits))
}

pub proof fn sides_are_rings(atlas: Atlas) {
  require is_sound(atlas)
  claim are_rings(all_sides(atlas))

  all = all_sides(atlas)
  below_is_in_order(atlas, ring_id(atlas.shapes.size, 0, atlas.ring_bits))
  prove every side in all { is_closed(all, side.ring) } by {
    side_is_in_its_ring(atlas, side)
    ring_is_closed(atlas, side.ring)
  }
}

pub proof fn sides_serve_as_shapes_do(atlas: Atlas, shape: Int, point: Point) {
  require is_sound(atlas)
  claim is_served(all_sides(atlas), shape, point) == shape_serves(atlas, shape, point)

  (all, rings) = (all_sides(atlas), outlines_of(atlas, shape))
  if shape_serves(atlas, shape, point) {
    ring_has_a_side(atlas, shape, 0)
    prove every side in all {
      if side.shape == shape {
        is_on_ring(all, side.ring, point) or not ring_blocks(all, side, point)
      }
    } by {
      side_answers_for_its_ring(atlas, side, point)
    }
  } else if is_served(all, shape, point) {
    prove every side in all { 0 <= side.shape < atlas.shapes.size } by {
      side_is_in_its_ring(atlas, side)
    }

    prove every place, ring in rings { lets_in(edges_along(ring), place > 0, point) } by {
      ring_has_a_side(atlas, shape, place)
      side_answers_for_its_ring(
        atlas,
        ring_sides(atlas, ring_id(shape, place, atlas.ring_bits))[0],
        point,
      )
    }
  }
}

pub spec fn ring_id(shape: Int, place: Int, bits: RingBits) -> Int {
  opaque
  (shape << bits) + place
}

pub spec fn shape_of(id: Int, bits: RingBits) -> Int {
  opaque
  id >> bits
}

pub spec fn place_of(id: Int, bits: RingBits) -> Int {
  opaque
  id - ((id >> bits) << bits)
}

// Not every id has a ring.
pub spec fn ring_with(atlas: Atlas, id: Int) -> PackedRing? {
  shape = atlas.shapes.get(shape_of(id, atlas.ring_bits)) else return none
  rings_in(atlas, shape).get(place_of(id, atlas.ring_bits))
}

pub spec fn side_at(atlas: Atlas, id: Int, index: Int) -> Side {
  Side {
    shape: shape_of(id, atlas.ring_bits),
    ring: id,
    is_hole: place_of(id, atlas.ring_bits) > 0,
    index,
    edge: edge_at(atlas.vertices.points, index),
  }
}

pub spec fn sides_between(atlas: Atlas, id: Int, start: Int, end: Int) -> [Side] {
  range_list(start, end).map(index => side_at(atlas, id, index))
}

pub spec fn ring_sides(atlas: Atlas, id: Int) -> [Side] {
  ring = ring_with(atlas, id) else return []
  sides_between(atlas, id, ring.vertices.start, ring.vertices.end - 1)
}

pub spec fn sides_below(atlas: Atlas, id: Int) -> [Side] {
  decreases id

  if id <= 0 { [] } else { sides_below(atlas, id - 1) + ring_sides(atlas, id - 1) }
}
