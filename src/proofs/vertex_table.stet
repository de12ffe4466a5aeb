// Why each vertex that's written can be found by its index.
part of vertex_table

spec fn id_size(table: VertexTable) -> Int { table.table.first.size - 2 * table.coordinate_size }

spec fn row_start(table: VertexTable, index: Int) -> Int {
  table.table.first.at + index * (table.table.first.size + checksum_size)
}

spec fn vertex_bytes(table: VertexTable, point: Point, id: Int) -> [u8] {
  field_bytes(point.x - table.lowest.x, table.coordinate_size)
    + field_bytes(point.y - table.lowest.y, table.coordinate_size)
    + field_bytes(id, id_size(table))
}

spec fn has_ring(file: [u8], table: VertexTable, atlas: Atlas, ring: PackedRing, id: Int) -> Bool {
  opaque
  every index in ring.vertices.start..ring.vertices.end {
    atlas.vertices.points.get(index) is some(point)
      and is_at(file, row_start(table, index), vertex_bytes(table, point, id))
  }
}

proof fn ring_stays(
  file: [u8],
  longer: [u8],
  table: VertexTable,
  atlas: Atlas,
  ring: PackedRing,
  id: Int,
) {
  require file.is_prefix_of(longer), has_ring(file, table, atlas, ring, id)
  claim has_ring(longer, table, atlas, ring, id)
}

spec fn has_ids(ids: [Int], atlas: Atlas, index: Int) -> Bool {
  atlas.shapes.get(index) is some(shape) and every ring in shape.rings.start..shape.rings.end {
    ids.get(ring) == ring_id(index, ring - shape.rings.start, atlas.ring_bits)
  }
}

spec fn has_room(table: VertexTable, atlas: Atlas, ids: [Int]) -> Bool {
  0 <= id_size(table) <= 8
    and (every id in ids { id < pow256(id_size(table)) })
    and every ring in atlas.rings {
      table.lowest.x <= ring.bounds.low.x
        and table.lowest.y <= ring.bounds.low.y
        and max(ring.bounds.high.x - table.lowest.x, ring.bounds.high.y - table.lowest.y)
          < pow256(table.coordinate_size)
    }
}

proof fn rows_keep_their_places(room: [u8], start: Int, rows: [u8], size: Int, count: Int) {
  require size >= 0,
    0 <= start,
    start + rows.size <= room.size,
    room[start..start + rows.size] == rows
  require rows.size == count * (size + checksum_size)
  claim every i in 0..count { row_in(room, start, size, i) == row_in(rows, 0, size, i) }
}

proof fn vertex_reads_back(file: [u8], table: VertexTable, index: Int, point: Point, id: Int) {
  spec (size, x, y) = (table.coordinate_size, point.x - table.lowest.x, point.y - table.lowest.y)

  require is_at(file, row_start(table, index), vertex_bytes(table, point, id))
  require 0 <= id_size(table) <= 8, fits(x, size), fits(y, size), fits(id, id_size(table))

  claim vertex_in(row_at(file, table.table, index), table) == (point.x, point.y, id)

  body = vertex_bytes(table, point, id)
  prove row_at(file, table.table, index) == body
  buffer.field_reads_back(body, 0, x, size)
}

proof fn rings_give_the_vertices(
  written: [u8],
  file: [u8],
  table: VertexTable,
  atlas: Atlas,
  ids: [Int],
) {
  require is_sound(atlas), written.is_prefix_of(file), table.ring_bits == atlas.ring_bits
  require ids.size == atlas.rings.size, has_room(table, atlas, ids)
  require every index in 0..atlas.shapes.size { has_ids(ids, atlas, index) }
  require every i, ring in atlas.rings { has_ring(written, table, atlas, ring, ids[i]) }
  claim has_vertices(file, table, atlas)

  points = atlas.vertices.points
  prove every side in all_sides(atlas) {
    has_edge(file, table, side.index, side.edge, side.ring)
  } by {
    atlas_sides.side_is_in_its_ring(atlas, side)
    atlas_sides.id_joins(side.ring, atlas.ring_bits)
    i = atlas.shapes[side.shape].rings.start + place_of(side.ring, atlas.ring_bits)
    ring = atlas.rings[i]
    prove is_packed(ring, points)
    ring_stays(written, file, table, atlas, ring, side.ring)
    vertex_reads_back(file, table, side.index, points[side.index], side.ring)
    vertex_reads_back(file, table, side.index + 1, points[side.index + 1], side.ring)
  }
}
