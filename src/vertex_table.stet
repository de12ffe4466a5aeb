// The table of vertices, which a square's list of edges refers to. FORMAT.md has the layout.
import crc
import ./atlas { Atlas, RingBits }
import ./buffer { FieldSize, field_size, read_field, word_size }
import ./cells { Crossing, Piece }
import ./geometry { Bounds, Coordinate, Edge, Point }
import ./records { Link, Table, Writer, checksum_size, end_of_run, flush_size }
import ./source { Source, Unreadable }

// A record has a vertex less `lowest`, and then its ring's id in whatever bytes are left.
pub data VertexTable {
  table: Table,
  lowest: Point,
  coordinate_size: FieldSize,
  ring_bits: RingBits,
}

pub fn write<E>(edit writer: Writer, atlas: Atlas, add: fn([u8]) fails E) -> VertexTable {
  var bounds = Bounds.of(atlas.vertices.origin), ring_ids = List.filled(atlas.rings.size, 0)
  for index, shape in atlas.shapes {
    for ring in shape.rings.start..shape.rings.end {
      ring_ids[ring] = (index << atlas.ring_bits) + ring - shape.rings.start
      bounds = bounds.join(atlas.rings[ring].bounds)
    }
  }

  // A coordinate takes a byte even if they're all the same, since a link can't lead to an empty
  // body.
  extent = max(bounds.high.x - bounds.low.x, bounds.high.y - bounds.low.y)
  coordinate_size = field_size(max(extent, 1))
  id_size = field_size(ring_ids.max() else 0)
  first = Link { at: writer.position(), size: 2 * coordinate_size + id_size }
  record_size = first.size + checksum_size
  for i, ring in atlas.rings {
    start = writer.output.size
    writer.output.make_room((ring.vertices.end - ring.vertices.start) * record_size)
    for index in ring.vertices.start..ring.vertices.end {
      vertex = atlas.vertices.at(index)
      writer.output.put_field(vertex.x - bounds.low.x, coordinate_size)
      writer.output.put_field(vertex.y - bounds.low.y, coordinate_size)
      writer.output.put_field(ring_ids[i], id_size)
      writer.output.size += checksum_size
    }

    // Reading bytes just after they were stored in pieces is slow, so this is a second pass.
    for at in start..writer.output.size by record_size {
      checksum = crc.crc32c(0, writer.output.room[at..at + first.size])
      writer.output.room.store_le32(at + first.size, writer.sealed(checksum, at))
    }

    writer.end_all(start)
    if writer.output.size >= flush_size { writer.flush(add) }
  }

  table = Table { first, count: atlas.vertices.count() }
  VertexTable { table, lowest: bounds.low, coordinate_size, ring_bits: atlas.ring_bits }
}

// Reads a square's edges, as the shapes that cross it. Each Crossing's `restaurant` is a shape's
// index. `corner_bits` says whether each edge's ring blocks the square's corner.
pub fn VertexTable.read_crossing(
  self,
  edit source: Source,
  edges: [Size],
  corner_bits: [u8],
) -> List<Crossing> {
  if corner_bits.size * 8 < edges.size { fail Unreadable.damaged }

  var crossing = List<Crossing>(), scratch = List<u8>(), ring: Int? = none, start: Size = 0
  while start < edges.size {
    end = end_of_run(edges, start)
    var from: Point? = none
    @table.read(edit source, edges[start], edges[end - 1] + 2, edit scratch)
    for i in 0..=end - start {
      (to, id) = @decode(@table.row(scratch, i))
      if ring != id {
        if from is not none { fail Unreadable.damaged }
        @add_ring(edit crossing, id, (corner_bits[start / 8] >> (start % 8)) & 1 == 1)
        ring = id
      }

      if from is some(point) {
        edit shape = crossing[crossing.size - 1]
        edit piece = if shape.holes.is_empty() {
          shape.outline
        } else {
          shape.holes[shape.holes.size - 1]
        }

        piece.edges.push(Edge { from: point, to })
      }

      from = to
    }

    start = end
  }

  crossing
}

fn VertexTable.add_ring(self, edit crossing: List<Crossing>, id: Int, blocks_corner: Bool) {
  shape = Size.of(id >> @ring_bits) else fail Unreadable.damaged
  is_hole = id != shape << @ring_bits
  if not is_hole or crossing.last()?.restaurant != shape {
    // An outline that has no edge here encloses the square, or its holes wouldn't be listed.
    outline = Piece { encloses_corner: is_hole or not blocks_corner, edges: [] }
    crossing.push(Crossing { restaurant: shape, outline, holes: [] })
  }

  if is_hole {
    crossing[crossing.size - 1].holes.push(Piece { encloses_corner: blocks_corner, edges: [] })
  }
}

// Returns a vertex and its ring's id.
fn VertexTable.decode(self, body: [u8]) -> (Point, Int) {
  var at: Size = 0
  x = @read_coordinate(body, edit at, @lowest.x)
  y = @read_coordinate(body, edit at, @lowest.y)
  id_size = FieldSize.of(body.size - at) else fail Unreadable.damaged
  (Point { x, y }, read_field(body, edit at, id_size))
}

fn VertexTable.read_coordinate(self, body: [u8], edit at: Size, lowest: Int) -> Coordinate {
  sum = lowest.checked_add(read_field(body, edit at, @coordinate_size)) else fail Unreadable.damaged
  Coordinate.of(sum) else fail Unreadable.damaged
}
