// Writes and reads the bodies of a map and of its squares. FORMAT.md has the layouts.
import ./atlas { RingBits }
import ./buffer { Buffer, FieldSize, Number, field_size, read_field, read_number, word_size }
import ./geometry { Coordinate, Point, Square, lowest_coordinate }
import ./records { Link, Table, put_link, read_link, read_size }
import ./source { Unreadable }
import ./vertex_table { VertexTable }

pub const signature = "ZCELLS3\n"

// The second format differs only in having no stamp and no seals.
pub const unsealed_signature = "ZCELLS2\n"

// A square's corner bits are a number if it has no more edges than this, and else a record.
pub const most_inline_bits = 56

// What a divided square says about each of its quarters, and a map about its square.
pub data Entry {
  // The shapes that cover it, but don't cover the square around it.
  covering: Link = records.empty,
  is_divided: Bool = false,
  contents: Link = records.empty,  // Its own quarters if it's divided, and else its list of edges.
  inline_bits: Number = 0,
  linked_bits: Link = records.empty,
}

pub const largest_entry = 6 * word_size

pub data MapBody { at: Size, square: Square, names: Table, vertices: VertexTable, root: Entry }

// The size of each id in a list of a table's records.
pub fn id_size(table: Table) -> FieldSize { field_size(max(table.count - 1, 1)) }

pub inline fn put_entry(edit buffer: Buffer, entry: Entry, edge_size: FieldSize) {
  put_link(edit buffer, entry.covering)
  buffer.put_number(2 * entry.contents.size + Int(entry.is_divided))
  if entry.contents.size == 0 { return }

  buffer.put_number(entry.contents.at)
  if entry.is_divided { return }

  if entry.contents.size <= most_inline_bits * edge_size {
    buffer.put_number(entry.inline_bits)
  } else {
    put_link(edit buffer, entry.linked_bits)
  }
}

fn read_entry(body: [u8], edit at: Size, edge_size: FieldSize) -> Entry {
  covering = read_link(body, edit at)
  heading = read_size(body, edit at)
  var entry = Entry { covering, is_divided: heading % 2 == 1 }
  if heading < 2 { return entry }

  entry.contents = Link { at: read_size(body, edit at), size: heading / 2 }
  if entry.is_divided { return entry }

  if entry.contents.size <= most_inline_bits * edge_size {
    entry.inline_bits = read_number(body, edit at)
  } else {
    entry.linked_bits = read_link(body, edit at)
  }

  entry
}

pub fn decode_quarters(body: [u8], edge_size: FieldSize) -> [Entry; 4] {
  var quarters = [Entry {}; 4], at: Size = 0
  for edit entry in quarters { entry = read_entry(body, edit at, edge_size) }
  if at != body.size { fail Unreadable.damaged }

  quarters
}

// Adds the ids in a list to the end of `ids`.
pub fn decode_ids(body: [u8], size: FieldSize, edit ids: List<Size>) {
  var at: Size = 0
  while at < body.size {
    ids.push(Size.of(read_field(body, edit at, size)) else fail Unreadable.damaged)
  }
}

pub fn put_map(edit buffer: Buffer, map: MapBody) {
  buffer.make_room(14 * word_size + largest_entry)
  buffer.put_number(map.at)
  put_point(edit buffer, map.square.corner)
  buffer.put_number(map.square.width.trailing_zeros())
  put_table(edit buffer, map.names)
  put_table(edit buffer, map.vertices.table)
  put_point(edit buffer, map.vertices.lowest)
  buffer.put_number(map.vertices.coordinate_size)
  buffer.put_number(map.vertices.ring_bits)
  put_entry(edit buffer, map.root, id_size(map.vertices.table))
}

pub fn decode_map(body: [u8]) -> MapBody {
  var at: Size = 0
  own_offset = read_size(body, edit at)
  corner = read_point(body, edit at)
  level = read_number(body, edit at)
  if level > geometry.grid_width.trailing_zeros() { fail Unreadable.damaged }

  square = Square.at(corner, 1 << level) else fail Unreadable.damaged
  names = read_table(body, edit at)
  vertices = VertexTable {
    table: read_table(body, edit at),
    lowest: read_point(body, edit at),
    coordinate_size: FieldSize.of(read_number(body, edit at)) else fail Unreadable.damaged,
    ring_bits: RingBits.of(read_number(body, edit at)) else fail Unreadable.damaged,
  }

  root = read_entry(body, edit at, id_size(vertices.table))
  if at != body.size { fail Unreadable.damaged }

  MapBody { at: own_offset, square, names, vertices, root }
}

fn put_table(edit buffer: Buffer, table: Table) {
  put_link(edit buffer, table.first)
  buffer.put_number(table.count)
}

fn read_table(body: [u8], edit at: Size) -> Table {
  Table { first: read_link(body, edit at), count: read_size(body, edit at) }
}

fn put_point(edit buffer: Buffer, point: Point) {
  buffer.put_field(point.x - lowest_coordinate, word_size)
  buffer.put_field(point.y - lowest_coordinate, word_size)
}

fn read_point(body: [u8], edit at: Size) -> Point {
  x = Coordinate.of(read_field(body, edit at, word_size) + lowest_coordinate)
  y = Coordinate.of(read_field(body, edit at, word_size) + lowest_coordinate)
  Point { x: x else fail Unreadable.damaged, y: y else fail Unreadable.damaged }
}
