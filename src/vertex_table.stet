// The table of vertices, which a square's list of edges refers to. FORMAT.md has the layout.
part proofs/vertex_table

import ./atlas { Atlas, PackedRing, RingBits, is_packed, is_sound }
import ./atlas_sides { all_sides, place_of, ring_id }
import ./blocks { is_set }
import ./buffer {
  FieldSize, field_bytes, field_in, field_size, fits, is_at, is_extended, read_field,
}
import ./geometry { Bounds, Coordinate, Edge, Point }
import ./listed_edges { ListedEdge }
import ./records {
  Link, Table, Writer, checksum_size, end_of_run, flush_size, is_at_rest, is_link, row_at, row_in,
}
import ./source { Source, Unreadable }

// A record has a vertex less `lowest`, and then its ring's id in whatever bytes are left.
pub data VertexTable {
  table: Table,
  lowest: Point,
  coordinate_size: FieldSize,
  ring_bits: RingBits,
}

pub fn write<E>(edit writer: Writer, atlas: Atlas, add: fn([u8]) fails E) -> VertexTable {
  proved require is_sound(atlas) and is_at_rest(writer)
  claim if succeeds {
    is_at_rest(writer) and (old writer).file.is_prefix_of(writer.file)
  }

  claim if succeeds {
    result.table.count == atlas.vertices.points.size and is_link(result.table.first)
  }

  claim every file: List<u8> {
    if succeeds and writer.file.is_prefix_of(file) { has_vertices(file, result, atlas) }
  }

  ids = ring_ids(atlas)
  table = plan_table(atlas, ids, writer.position())
  for i, ring in atlas.rings {
    invariant writer.file.size
      == row_start(table, if i == 0 { 0 } else { atlas.rings[i - 1].vertices.end })
    invariant every j in 0..i { has_ring(writer.file, table, atlas, atlas.rings[j], ids[j]) }

    put_ring(edit writer, table, atlas, ring, ids[i])

    if writer.output.size >= flush_size { writer.flush(add) }
  }

  prove every file: List<u8> {
    if writer.file.is_prefix_of(file) { has_vertices(file, table, atlas) }
  } by {
    rings_give_the_vertices(writer.file, file, table, atlas, ids)
  }

  table
}

fn ring_ids(atlas: Atlas) -> List<Int> {
  proved require is_sound(atlas)
  claim result.size == atlas.rings.size and every id in result { id >= 0 }
  claim every index in 0..atlas.shapes.size { has_ids(result, atlas, index) }

  var ids = List.filled(atlas.rings.size, 0)
  for index, shape in atlas.shapes {
    invariant every earlier in 0..index { has_ids(ids, atlas, earlier) }

    for ring in shape.rings.start..shape.rings.end {
      ids[ring] = (index << atlas.ring_bits) + ring - shape.rings.start
    }
  }

  ids
}

fn plan_table(atlas: Atlas, ids: [Int], at: Size) -> VertexTable {
  claim result.table.first.at == at
    and result.table.first.size > 0
    and result.ring_bits == atlas.ring_bits
  claim result.table.count == atlas.vertices.points.size
  claim has_room(result, atlas, ids)

  var bounds = Bounds.of(atlas.vertices.origin)
  for i, ring in atlas.rings {
    invariant every earlier in atlas.rings[..i] { bounds.join(earlier.bounds) == bounds }

    bounds = bounds.join(ring.bounds)
  }

  // A coordinate takes a byte even if they're all the same, since a link can't lead to an empty
  // body.
  extent = max(bounds.high.x - bounds.low.x, bounds.high.y - bounds.low.y)
  coordinate_size = field_size(max(extent, 1))
  first = Link { at, size: 2 * coordinate_size + field_size(ids.max() else 0) }
  table = Table { first, count: atlas.vertices.count() }
  VertexTable { table, lowest: bounds.low, coordinate_size, ring_bits: atlas.ring_bits }
}

inline fn put_ring(
  edit writer: Writer,
  table: VertexTable,
  atlas: Atlas,
  ring: PackedRing,
  id: Int,
) {
  proved require is_at_rest(writer) and writer.file.size == row_start(table, ring.vertices.start)
  proved require is_packed(ring, atlas.vertices.points) and 0 <= id_size(table) <= 8
  claim is_at_rest(writer) and (old writer).file.is_prefix_of(writer.file)
  claim writer.file.size == row_start(table, ring.vertices.end)
    and has_ring(writer.file, table, atlas, ring, id)

  (start, size, count) =
    (writer.output.size, table.table.first.size, ring.vertices.end - ring.vertices.start)
  writer.output.make_room(count * (size + checksum_size))
  spec var rows = List<u8>()
  for i in 0..count {
    invariant is_extended(writer.output, (old writer).output, rows)
      and rows.size == i * (size + checksum_size)
    invariant every j in 0..i {
      row_in(rows, 0, size, j)
        == vertex_bytes(table, atlas.vertices.points[ring.vertices.start + j], id)
    }

    vertex = atlas.vertices.at(ring.vertices.start + i)
    writer.output.put_field(vertex.x - table.lowest.x, table.coordinate_size)
    writer.output.put_field(vertex.y - table.lowest.y, table.coordinate_size)
    writer.output.put_field(id, size - 2 * table.coordinate_size)
    writer.output.put_field(0, checksum_size)
    spec rows += vertex_bytes(table, vertex, id) + field_bytes(0, checksum_size)
  }

  proof rows_keep_their_places(writer.output.room, start, rows, size, count)
  writer.end_rows(start, size, count)
}

// Reads a square's edges. `corner_bits` says whether each one's ring blocks the square's corner.
pub fn VertexTable.read_edges(
  self,
  edit source: Source,
  indexes: [Size],
  corner_bits: [u8],
) -> List<ListedEdge> {
  claim if succeeds {
    result.size == indexes.size and every i, listed in result {
      listed.index == indexes[i] and listed.is_blocking == bit_of(corner_bits, i)
    }
  }

  claim every contents: List<u8> {
    if succeeds and source.holds(contents) {
      every listed in result { is_in_file(listed, contents, self) }
    }
  }

  if corner_bits.size * 8 < indexes.size { fail Unreadable.damaged }

  var edges = List<ListedEdge>(), rows = List<u8>()
  edges.reserve_exact(indexes.size)
  while edges.size < indexes.size {
    invariant edges.size <= indexes.size
    invariant every i, listed in edges {
      listed.index == indexes[i] and listed.is_blocking == bit_of(corner_bits, i)
    }

    invariant every contents: List<u8> {
      if source.holds(contents) {
        every listed in edges { is_in_file(listed, contents, self) }
      }
    }

    (start, end) = (edges.size, end_of_run(indexes, edges.size))
    @table.read(edit source, indexes[start], indexes[end - 1] + 2, edit rows)
    for i in start..end {
      invariant edges.size == i
      invariant every j, listed in edges {
        listed.index == indexes[j] and listed.is_blocking == bit_of(corner_bits, j)
      }

      invariant every contents: List<u8> {
        if source.holds(contents) {
          every listed in edges { is_in_file(listed, contents, self) }
        }
      }

      (from, ring) = @decode(@table.row(rows, i - start))
      (to, next_ring) = @decode(@table.row(rows, i - start + 1))
      if next_ring != ring { fail Unreadable.damaged }

      is_blocking = (corner_bits[i / 8] >> (i % 8)) & 1 == 1
      listed = ListedEdge { ring, index: indexes[i], edge: Edge { from, to }, is_blocking }
      prove every contents: List<u8> {
        if source.holds(contents) { is_in_file(listed, contents, self) }
      } by {
        prove row_at(contents, @table, indexes[i]) == row_in(rows, 0, @table.first.size, i - start)
        prove row_at(contents, @table, indexes[i] + 1)
          == row_in(rows, 0, @table.first.size, i - start + 1)
      }

      edges.push(listed)
    }
  }

  edges
}

// Returns a vertex and its ring's id.
fn VertexTable.decode(self, body: [u8]) -> (Point, Int) {
  claim if succeeds { (result.0.x, result.0.y, result.1) == vertex_in(body, self) }

  var at: Size = 0
  x = @read_coordinate(body, edit at, @lowest.x)
  y = @read_coordinate(body, edit at, @lowest.y)
  size = FieldSize.of(body.size - at) else fail Unreadable.damaged
  (Point { x, y }, read_field(body, edit at, size))
}

fn VertexTable.read_coordinate(self, body: [u8], edit at: Size, lowest: Int) -> Coordinate {
  sum = lowest.checked_add(read_field(body, edit at, @coordinate_size)) else fail Unreadable.damaged
  Coordinate.of(sum) else fail Unreadable.damaged
}

// The rest are the terms that claims are stated in.

// The table has both ends of every edge of the map, with its ring's id.
pub spec fn has_vertices(file: [u8], table: VertexTable, atlas: Atlas) -> Bool {
  opaque
  table.ring_bits == atlas.ring_bits
    and every side in all_sides(atlas) { has_edge(file, table, side.index, side.edge, side.ring) }
}

pub spec fn is_in_file(listed: ListedEdge, file: [u8], table: VertexTable) -> Bool {
  has_edge(file, table, listed.index, listed.edge, listed.ring)
}

pub spec fn has_edge(file: [u8], table: VertexTable, index: Int, edge: Edge, ring: Int) -> Bool {
  vertex_in(row_at(file, table.table, index), table) == (edge.from.x, edge.from.y, ring)
    and vertex_in(row_at(file, table.table, index + 1), table) == (edge.to.x, edge.to.y, ring)
}

pub spec fn vertex_in(body: [u8], table: VertexTable) -> (Int, Int, Int) {
  opaque
  size = table.coordinate_size
  (
    table.lowest.x + field_in(body, 0, size),
    table.lowest.y + field_in(body, size, size),
    field_in(body, 2 * size, body.size - 2 * size),
  )
}

pub spec fn bit_of(bytes: [u8], i: Int) -> Bool {
  i >= 0 and is_set(bytes.get(i / 8) else 0, i % 8)
}
