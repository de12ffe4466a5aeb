// Why adding a zone keeps an atlas sound, and leaves its other shapes alone.
part of atlas

proof fn earlier_shapes_stay(before: Atlas, after: Atlas, end: Int) {
  require is_sound_up_to(before, end), before.rings.is_prefix_of(after.rings)
  require before.vertices.points[..end].is_prefix_of(after.vertices.points)
  require before.shapes.size <= after.shapes.size
  require every i, shape in before.shapes { after.shapes[i].rings == shape.rings }
  claim every shape in 0..before.shapes.size {
    outlines_of(after, shape) == outlines_of(before, shape)
  }
}

proof fn new_shape_is_sound(before: Atlas, after: Atlas, start: Int, ring_ends: [Size]) {
  spec (points, first) = (before.vertices.points, before.rings.size)

  require is_sound_up_to(before, start), ring_ends.size > 0, are_closed(points, start, ring_ends)
  require after.rings.size == first + ring_ends.size, after.rings[..first] == before.rings
  require every j in 0..ring_ends.size {
    ring = after.rings[first + j]
    ring.vertices.start == ring_start(start, ring_ends, j)
      and ring.vertices.end == ring_ends[j]
      and is_packed(ring, points)
  }

  claim are_packed(after.rings, points)
  claim after.rings[first..].map(ring => points_of(ring, points))
    == rings_ending(points, start, ring_ends)
}

proof fn closing_keeps_edges(ring: Ring) { claim edges_along(closed(ring)) == edges_of(ring) }

proof fn shape_stays_in_bounds(atlas: Atlas, shape: Int, point: Point) {
  require is_sound(atlas), shape_serves(atlas, shape, point), 0 <= shape < atlas.shapes.size
  claim is_in_bounds(point, atlas.rings[atlas.shapes[shape].rings.start].bounds)

  (ring, points) = (atlas.rings[atlas.shapes[shape].rings.start], atlas.vertices.points)
  prove is_packed(ring, points)
  prove outlines_of(atlas, shape)[0] == points_of(ring, points)
  edges = edges_along(points_of(ring, points))

  zones.loop_stays_in_box(edges, ring.bounds.low, ring.bounds.high, point)
}

// Vertices and names that no shape has yet make no difference.
pub proof fn zones_stay(before: Atlas, after: Atlas, end: Int, zones: [Drawn]) {
  require is_sound_up_to(before, end), has_zones(before, zones)
  require after.rings == before.rings,
    after.shapes == before.shapes,
    before.names.is_prefix_of(after.names)
  require before.vertices.points[..end].is_prefix_of(after.vertices.points)
  claim has_zones(after, zones)

  earlier_shapes_stay(before, after, end)
}

pub proof fn zone_is_added(
  before: Atlas,
  after: Atlas,
  zones: [Drawn],
  shape: Int,
  restaurant: Size,
) {
  require has_zones(before, zones), after.names == before.names
  require 0 <= shape <= before.shapes.size, after.shapes.size == max(before.shapes.size, shape + 1)
  require restaurants_of(after, shape) == restaurants_of(before, shape) + [restaurant]
  require every other in 0..before.shapes.size {
    outlines_of(after, other) == outlines_of(before, other)
      and (other == shape or restaurants_of(after, other) == restaurants_of(before, other))
  }

  claim has_zones(after, zones + [zone_of(after, shape, restaurant)])

  prove every other in 0..before.shapes.size {
    every each in restaurants_of(before, other) {
      restaurants_of(after, other).has(each)
        and zone_of(after, other, each) == zone_of(before, other, each)
    }
  }
}

pub proof fn order_keeps_zones(before: Atlas, after: Atlas, zones: [Drawn]) {
  require has_zones(before, zones), is_permutation(after.shapes, before.shapes)
  require identical(after, Atlas { ..before, shapes: after.shapes })
  claim has_zones(after, zones)
}
