// Why adding a zone keeps an atlas sound, and leaves its other shapes alone.
part of atlas

proof fn earlier_shapes_stay(before: Atlas, after: Atlas, end: Int) {
  require is_sound_up_to(before, end), before.rings.is_prefix_of(after.rings)
  require before.vertices.points[..end].is_prefix_of(after.vertices.points)
  require before.shapes.size <= after.shapes.size
  require every i, shape in before.shapes { after.shapes[i].rings == shape.rings }
  claim every shape in 0..before.shapes.size {
    outlines_of(after, shape) == outlines_of(before, shape)
  } by {
    prove rings_in(after, after.shapes[shape]) == rings_in(before, before.shapes[shape])
  }

  prove every ring in before.rings {
    points_of(ring, after.vertices.points) == points_of(ring, before.vertices.points)
  } by {
    prove is_packed(ring, before.vertices.points[..end])
  }
}

proof fn new_shape_is_sound(before: Atlas, after: Atlas, start: Int, ring_ends: [Size]) {
  spec (points, first) = (before.vertices.points, before.rings.size)

  require is_sound_up_to(before, start), ring_ends.size > 0, are_closed(points, start, ring_ends)
  require after.rings.size == first + ring_ends.size, after.rings[..first] == before.rings
  require every j in 0..ring_ends.size {
    ring = after.rings[first + j]
    ring.vertices.start == ring_start(start, ring_ends, j)
      and ring.vertices.end == ring_ends[j]
      and is_packed(ring, points)
  }

  claim are_packed(after.rings, points)
  claim after.rings[first..].map(ring => points_of(ring, points))
    == rings_ending(points, start, ring_ends)

  unfold are_packed(before.rings, points[..start])
  prove every i, ring in after.rings {
    is_packed(ring, points)
      and ring.vertices.start == if i == 0 { 0 } else { after.rings[i - 1].vertices.end }
  } by {
    if i < first {
      prove is_packed(before.rings[i], points[..start])
    } else {
      prove ring == after.rings[first + (i - first)]
    }
  }
}

proof fn same_points_give_same_rings(
  points: [Point],
  rings: [PackedRing],
  start: Int,
  ring_ends: [Size],
) {
  require rings.size == ring_ends.size > 0, are_closed(points, start, ring_ends)
  require every i, ring in rings {
    is_closed(points, ring.vertices.start, ring.vertices.end)
      and (i == 0 or ring.vertices.start == rings[i - 1].vertices.end)
      and ring.vertices.end - rings[0].vertices.start == ring_ends[i] - start
  }

  spec (first, last) = (rings[0].vertices.start, rings[rings.size - 1].vertices.end)
  claim if every i in first..last { points.get(i) == points.get(start + i - first) } {
    rings.map(ring => points_of(ring, points)) == rings_ending(points, start, ring_ends)
  } by {
    prove every i, ring in rings {
      points_of(ring, points) == rings_ending(points, start, ring_ends)[i]
    }
  }
}

proof fn closing_keeps_edges(ring: Ring) { claim edges_along(closed(ring)) == edges_of(ring) }

proof fn shape_stays_in_bounds(atlas: Atlas, shape: Int, point: Point) {
  require is_sound(atlas), shape_serves(atlas, shape, point), 0 <= shape < atlas.shapes.size
  claim is_in_bounds(point, atlas.rings[atlas.shapes[shape].rings.start].bounds)

  (ring, points) = (atlas.rings[atlas.shapes[shape].rings.start], atlas.vertices.points)
  prove is_packed(ring, points)
  prove outlines_of(atlas, shape)[0] == points_of(ring, points)
  edges = edges_along(points_of(ring, points))
  prove lets_in(edges, false, point)
  prove is_loop(edges)
  prove every edge in edges {
    fit_in_box([edge.from, edge.to], ring.bounds.low, ring.bounds.high)
  }

  zones.loop_stays_in_box(edges, ring.bounds.low, ring.bounds.high, point)
}
