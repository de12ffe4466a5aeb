// Writes and reads the bodies of a map and of its squares. FORMAT.md has the layouts.
part proofs/layout

import ./atlas { RingBits }
import ./buffer {
  Buffer, FieldSize, Number, field_bytes, field_in, field_size, fits, is_at, is_extended,
  number_bytes, number_end, number_in, read_field, read_number, word_size,
}
import ./geometry { Coordinate, Point, Square, lowest_coordinate }
import ./records { Link, Table, is_link, link_bytes, put_link, read_link, read_size }
import ./source { Unreadable }
import ./vertex_table { VertexTable }

pub const signature = "ZCELLS3\n"

// The second format differs only in having no stamp and no seals.
pub const unsealed_signature = "ZCELLS2\n"

// A square's corner bits are a number if it has no more edges than this, and else a record.
pub const most_inline_bits = 56

// What a divided square says about each of its quarters, and a map about its square.
pub data Entry {
  // The shapes that cover it, but don't cover the square around it.
  covering: Link = records.empty,
  is_divided: Bool = false,
  contents: Link = records.empty,  // Its own quarters if it's divided, and else its list of edges.
  inline_bits: Number = 0,
  linked_bits: Link = records.empty,
}

pub const largest_entry = 6 * word_size

pub data MapBody { at: Size, square: Square, names: Table, vertices: VertexTable, root: Entry }

// The size of each id in a list of a table's records.
pub fn id_size(table: Table) -> FieldSize {
  claim result > 0 and table.count <= pow256(result)

  field_size(max(table.count - 1, 1))
}

pub inline fn put_entry(edit buffer: Buffer, entry: Entry, edge_size: FieldSize) {
  claim is_extended(buffer, old buffer, entry_bytes(entry, edge_size))

  put_link(edit buffer, entry.covering)
  buffer.put_number(2 * entry.contents.size + Int(entry.is_divided))
  if entry.contents.size == 0 { return }

  buffer.put_number(entry.contents.at)
  if entry.is_divided { return }

  if entry.contents.size <= most_inline_bits * edge_size {
    buffer.put_number(entry.inline_bits)
  } else {
    put_link(edit buffer, entry.linked_bits)
  }
}

fn read_entry(body: [u8], edit at: Size, edge_size: FieldSize) -> Entry {
  spec start = old at
  claim every entry: Entry {
    if succeeds
        and is_entry(entry, edge_size)
        and is_at(body, start, entry_bytes(entry, edge_size)) {
      result == entry and at == start + entry_bytes(entry, edge_size).size
    }
  } by {
    entry_reads_back(body, start, entry, edge_size)
  }

  covering = read_link(body, edit at)
  heading = read_size(body, edit at)
  var entry = Entry { covering, is_divided: heading % 2 == 1 }
  if heading < 2 { return entry }

  entry.contents = Link { at: read_size(body, edit at), size: heading / 2 }
  if entry.is_divided { return entry }

  if entry.contents.size <= most_inline_bits * edge_size {
    entry.inline_bits = read_number(body, edit at)
  } else {
    entry.linked_bits = read_link(body, edit at)
  }

  entry
}

pub inline fn put_quarters(edit buffer: Buffer, quarters: [Entry; 4], edge_size: FieldSize) {
  proved require buffer.size <= buffer.room.size
  claim is_extended(buffer, old buffer, quarters_bytes(quarters, edge_size))

  buffer.make_room(4 * largest_entry)
  put_entry(edit buffer, quarters[0], edge_size)
  put_entry(edit buffer, quarters[1], edge_size)
  put_entry(edit buffer, quarters[2], edge_size)
  put_entry(edit buffer, quarters[3], edge_size)
}

pub fn decode_quarters(body: [u8], edge_size: FieldSize) -> [Entry; 4] {
  claim every quarters: [Entry; 4] {
    if succeeds and is_divided_body(body, quarters, edge_size) { result == quarters }
  }

  var at: Size = 0
  southwest = read_entry(body, edit at, edge_size)
  southeast = read_entry(body, edit at, edge_size)
  northwest = read_entry(body, edit at, edge_size)
  northeast = read_entry(body, edit at, edge_size)
  if at != body.size { fail Unreadable.damaged }

  [southwest, southeast, northwest, northeast]
}

// Adds the ids in a list to the end of `ids`.
pub fn decode_ids(body: [u8], size: FieldSize, edit ids: List<Size>) {
  proved require size > 0
  claim if succeeds { ids == old ids + ids_in(body, size) }

  var at: Size = 0
  while at < body.size {
    spec count = ids.size - (old ids).size

    invariant count >= 0 and at == count * size and at <= body.size
    invariant ids == old ids + range_list(0, count).map(i => field_in(body, i * size, size))

    ids.push(Size.of(read_field(body, edit at, size)) else fail Unreadable.damaged)
  }
}

pub fn put_map(edit buffer: Buffer, map: MapBody) {
  claim if old buffer.size <= (old buffer).room.size {
    is_extended(buffer, old buffer, map_bytes(map))
  }

  buffer.make_room(14 * word_size + largest_entry)
  buffer.put_number(map.at)
  put_point(edit buffer, map.square.corner)
  buffer.put_number(map.square.width.trailing_zeros())
  put_table(edit buffer, map.names)
  put_table(edit buffer, map.vertices.table)
  put_point(edit buffer, map.vertices.lowest)
  buffer.put_number(map.vertices.coordinate_size)
  buffer.put_number(map.vertices.ring_bits)
  put_entry(edit buffer, map.root, id_size(map.vertices.table))
}

pub fn decode_map(body: [u8]) -> MapBody {
  claim every map: MapBody {
    if succeeds and is_map(map) and body == map_bytes(map) { result == map }
  } by {
    map_reads_back(map)
  }

  var at: Size = 0
  own_offset = read_size(body, edit at)
  corner = read_point(body, edit at)
  level = read_number(body, edit at)
  if level > geometry.grid_width.trailing_zeros() { fail Unreadable.damaged }

  square = Square.at(corner, 1 << level) else fail Unreadable.damaged
  names = read_table(body, edit at)
  vertices = VertexTable {
    table: read_table(body, edit at),
    lowest: read_point(body, edit at),
    coordinate_size: FieldSize.of(read_number(body, edit at)) else fail Unreadable.damaged,
    ring_bits: RingBits.of(read_number(body, edit at)) else fail Unreadable.damaged,
  }

  root = read_entry(body, edit at, id_size(vertices.table))
  if at != body.size { fail Unreadable.damaged }

  MapBody { at: own_offset, square, names, vertices, root }
}

fn put_table(edit buffer: Buffer, table: Table) {
  claim is_extended(buffer, old buffer, table_bytes(table))

  put_link(edit buffer, table.first)
  buffer.put_number(table.count)
}

fn read_table(body: [u8], edit at: Size) -> Table {
  spec start = old at
  claim every table: Table {
    if succeeds and is_link(table.first) and is_at(body, start, table_bytes(table)) {
      result == table and at == start + table_bytes(table).size
    }
  } by {
    buffer.number_reads_back(body, start + link_bytes(table.first).size, table.count)
  }

  Table { first: read_link(body, edit at), count: read_size(body, edit at) }
}

fn put_point(edit buffer: Buffer, point: Point) {
  claim is_extended(buffer, old buffer, point_bytes(point))

  buffer.put_field(point.x - lowest_coordinate, word_size)
  buffer.put_field(point.y - lowest_coordinate, word_size)
}

fn read_point(body: [u8], edit at: Size) -> Point {
  spec start = old at
  claim every point: Point {
    if succeeds and is_at(body, start, point_bytes(point)) {
      result == point and at == start + point_bytes(point).size
    }
  } by {
    buffer.field_reads_back(body, start, point.x - lowest_coordinate, word_size)
  }

  x = Coordinate.of(read_field(body, edit at, word_size) + lowest_coordinate)
  y = Coordinate.of(read_field(body, edit at, word_size) + lowest_coordinate)
  Point { x: x else fail Unreadable.damaged, y: y else fail Unreadable.damaged }
}

// The rest are the terms that claims are stated in.

// The fields that aren't written for such an entry have their defaults.
pub spec fn is_entry(entry: Entry, edge_size: FieldSize) -> Bool {
  has_edges = not entry.is_divided and entry.contents.size > 0
  is_short = entry.contents.size <= most_inline_bits * edge_size
  is_link(entry.covering)
    and is_link(entry.contents)
    and is_link(entry.linked_bits)
    and (entry.inline_bits == 0 or (has_edges and is_short))
    and (entry.linked_bits == records.empty or (has_edges and not is_short))
}

pub spec fn entry_bytes(entry: Entry, edge_size: FieldSize) -> [u8] {
  opaque
  start = link_bytes(entry.covering) + number_bytes(2 * entry.contents.size + Int(entry.is_divided))
  if entry.contents.size == 0 { return start }

  linked = start + number_bytes(entry.contents.at)
  if entry.is_divided { return linked }
  if entry.contents.size <= most_inline_bits * edge_size {
    return linked + number_bytes(entry.inline_bits)
  }

  linked + link_bytes(entry.linked_bits)
}

pub spec fn quarters_bytes(quarters: [Entry; 4], edge_size: FieldSize) -> [u8] {
  entry_bytes(quarters[0], edge_size)
    + entry_bytes(quarters[1], edge_size)
    + entry_bytes(quarters[2], edge_size)
    + entry_bytes(quarters[3], edge_size)
}

pub spec fn is_divided_body(body: [u8], quarters: [Entry; 4], edge_size: FieldSize) -> Bool {
  opaque
  body == quarters_bytes(quarters, edge_size)
    and every entry in quarters { is_entry(entry, edge_size) }
}

pub spec fn is_map(map: MapBody) -> Bool {
  is_link(map.names.first)
    and is_link(map.vertices.table.first)
    and is_entry(map.root, id_size(map.vertices.table))
}

pub spec fn map_bytes(map: MapBody) -> [u8] {
  opaque
  number_bytes(map.at)
    + point_bytes(map.square.corner)
    + number_bytes(map.square.width.trailing_zeros())
    + table_bytes(map.names)
    + table_bytes(map.vertices.table)
    + point_bytes(map.vertices.lowest)
    + number_bytes(map.vertices.coordinate_size)
    + number_bytes(map.vertices.ring_bits)
    + entry_bytes(map.root, id_size(map.vertices.table))
}

pub spec fn ids_in(body: [u8], size: Int) -> [Int] {
  if size > 0 {
    range_list(0, body.size / size).map(i => field_in(body, i * size, size))
  } else {
    []
  }
}

pub spec fn are_ids(body: [u8], size: Int, ids: [Int]) -> Bool {
  opaque
  body.size == ids.size * size and ids_in(body, size) == ids
}

pub proof fn one_more_id(body: [u8], size: FieldSize, ids: [Int], id: Int) {
  require size > 0, are_ids(body, size, ids), fits(id, size)
  claim are_ids(body + field_bytes(id, size), size, ids + [id])

  longer = body + field_bytes(id, size)
  buffer.field_reads_back(longer, body.size, id, size)
  prove every i in 0..ids.size {
    field_in(longer, i * size, size) == field_in(body, i * size, size)
  }
}
