// Adds up a map's edges, each once for every zone that has it.
import ./atlas { Atlas, PackedRing }
import ./geometry { Edge }
import ./vertices { Vertices }

// An edge can be almost 2^62 long, so even three may not add up in an Int.
pub data Totals { count: i128 = 0, length: i128 = 0 }

pub fn totals(atlas: Atlas) -> Totals {
  var sum = Totals {}
  for shape in atlas.shapes {
    zone_count = i128(shape.restaurants.size)
    for ring in atlas.rings[shape.rings.start..shape.rings.end] {
      sum.count += zone_count * (ring.vertices.end - ring.vertices.start - 1)
      sum.length += zone_count * ring_length(ring, atlas.vertices)
    }
  }

  sum
}

fn ring_length(ring: PackedRing, vertices: Vertices) -> i128 {
  var length: i128 = 0
  for index in ring.vertices.start..ring.vertices.end - 1 {
    Edge { from, to } = vertices.edge(index)
    length += max((to.x - from.x).abs(), (to.y - from.y).abs())
  }

  length
}
