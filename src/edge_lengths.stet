// Adds up a map's edges, each once for every zone that has it.
part proofs/edge_lengths

import ./atlas {
  Atlas, PackedRing, Shape, edges_along, is_packed, is_sound, outlines_of, points_of,
  restaurants_of, rings_in,
}
import ./geometry { Edge, Point }
import ./vertices { Vertices }

// An edge can be almost 2^62 long, so even three may not add up in an Int.
pub data Totals { count: i128 = 0, length: i128 = 0 }

pub fn totals(atlas: Atlas) -> Totals {
  proved require is_sound(atlas)
  claim result.count == edge_count(atlas) and result.length == total_length(atlas)

  var sum = Totals {}
  for i, shape in atlas.shapes {
    invariant sum.count == range_list(0, i).sum(done => count_in(atlas, done))
    invariant sum.length == range_list(0, i).sum(done => length_in(atlas, done))

    one = shape_totals(atlas, shape)
    sum.count += one.count * shape.restaurants.size
    sum.length += one.length * shape.restaurants.size
  }

  sum
}

fn shape_totals(atlas: Atlas, shape: Shape) -> Totals {
  proved require is_sound(atlas) and atlas.shapes.has(shape)
  spec rings = rings_in(atlas, shape).map(ring => points_of(ring, atlas.vertices.points))
  claim result.count == rings.sum(ring => edges_along(ring).size)
  claim result.length == rings.sum(ring => edges_along(ring).sum(length_of))

  var sum = Totals {}
  for i, ring in atlas.rings[shape.rings.start..shape.rings.end] {
    invariant sum.count == rings[..i].sum(done => edges_along(done).size)
    invariant sum.length == rings[..i].sum(done => edges_along(done).sum(length_of))

    sum.count += ring.vertices.end - ring.vertices.start - 1
    sum.length += ring_length(ring, atlas.vertices)
  }

  sum
}

fn ring_length(ring: PackedRing, vertices: Vertices) -> i128 {
  proved require is_packed(ring, vertices.points)
  spec edges = edges_along(points_of(ring, vertices.points))
  claim result == edges.sum(length_of)

  var length: i128 = 0
  for index in ring.vertices.start..ring.vertices.end - 1 {
    invariant length == edges[..index - ring.vertices.start].sum(length_of)

    Edge { from, to } = vertices.edge(index)
    length += max((to.x - from.x).abs(), (to.y - from.y).abs())
  }

  length
}

// The rest are the terms that claims are stated in.

pub spec fn length_of(edge: Edge) -> Int {
  Edge { from, to } = edge
  max(max(to.x - from.x, from.x - to.x), max(to.y - from.y, from.y - to.y))
}

pub spec fn edge_count(atlas: Atlas) -> Int {
  range_list(0, atlas.shapes.size).sum(shape => count_in(atlas, shape))
}

pub spec fn total_length(atlas: Atlas) -> Int {
  range_list(0, atlas.shapes.size).sum(shape => length_in(atlas, shape))
}

spec fn count_in(atlas: Atlas, shape: Int) -> Int {
  outlines_of(atlas, shape).sum(ring => edges_along(ring).size) * restaurants_of(atlas, shape).size
}

spec fn length_in(atlas: Atlas, shape: Int) -> Int {
  outlines_of(atlas, shape).sum(ring => edges_along(ring).sum(length_of))
    * restaurants_of(atlas, shape).size
}

pub spec fn has_no_edge_over(atlas: Atlas, longest: Int) -> Bool {
  every shape in 0..atlas.shapes.size {
    every ring in outlines_of(atlas, shape) {
      every edge in edges_along(ring) { length_of(edge) <= longest }
    }
  }
}
