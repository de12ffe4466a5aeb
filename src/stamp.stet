// A file's *stamp* tells it from the files of other zones or limits. It's part of every checksum.
import xxh { Xxh64 }
import ./atlas { Atlas }
import ./buffer { word_size }
import ./limits { Limits }

// Hashes all that a compile reads, so two files that differ almost surely have different stamps.
pub fn of(atlas: Atlas, limits: Limits) -> u32 {
  var digest = Digest {}
  digest.add(limits.max_edges, limits.min_size)
  digest.add(atlas.names.size, atlas.shapes.size)
  for name in atlas.names { digest.hash.add("{name}\n") }

  for shape in atlas.shapes {
    digest.add(shape.rings.start, shape.rings.end)
    for i, restaurant in shape.restaurants { digest.add(restaurant, shape.restaurants.size - i) }
  }

  for ring in atlas.rings {
    digest.add(ring.vertices.start, ring.vertices.end)
    for index in ring.vertices.start..ring.vertices.end {
      vertex = atlas.vertices.at(index)
      digest.add(vertex.x, vertex.y)
    }
  }

  digest.flush()
  u32.wrap(digest.hash.digest())
}

const piece_size = 4096

// Numbers wait until there are enough of them to hash quickly.
type Digest { hash: Xxh64 = Xxh64.new(), piece: [u8; piece_size] = [0; piece_size], size: Size = 0 }

inline fn Digest.add(edit self, first: Int, second: Int) {
  if @size > piece_size - 2 * word_size { @flush() }
  @piece.store_le64(@size, u64.wrap(first))
  @piece.store_le64(@size + word_size, u64.wrap(second))
  @size += 2 * word_size
}

fn Digest.flush(edit self) {
  @hash.add(@piece[..@size])
  @size = 0
}
