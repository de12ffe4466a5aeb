// Answers for one address, from the few records of a cell file that concern it.
import ./geometry { Point }
import ./layout { MapBody, decode_ids, id_size, most_inline_bits }
import ./listed_edges { add_serving_shapes }
import ./name_table { Names }
import ./records { Link, checksum_size, read_record }
import ./source { Source, Unreadable }
import ./v1/lookup as v1_lookup
import ./v1/records as v1_records

pub data Answer { restaurants: Names, bytes_read: Int }

// The restaurants are sorted by name.
pub fn look_up(path: Path, address: Point) -> Answer {
  var source = Source.open(path)
  signature = source.read_signature()
  restaurants = if signature == layout.signature.bytes {
    source.read_stamp()
    restaurants_at(edit source, address)
  } else if signature == layout.unsealed_signature.bytes {
    restaurants_at(edit source, address)
  } else if signature == v1_records.signature.bytes {
    Names.of_sorted(v1_lookup.restaurants_at(edit source, address))
  } else {
    fail Unreadable.wrong_kind
  }

  Answer { restaurants, bytes_read: source.bytes_read }
}

fn restaurants_at(edit source: Source, address: Point) -> Names {
  map = read_map(edit source)
  if not map.square.has(address) { return Names.of_sorted([]) }

  name_table.read(edit source, map.names, shapes_at(edit source, map, address))
}

fn read_map(edit source: Source) -> MapBody {
  var body = List<u8>()
  source.read(source.size - 1, 1, edit body)
  size = body[0]
  at = Size.of(source.size - 1 - checksum_size - size) else fail Unreadable.damaged
  read_record(edit source, Link { at, size }, edit body)

  // If the file has lost its end, another record could be in the map's place.
  map = layout.decode_map(body)
  if map.at != at { fail Unreadable.damaged }

  map
}

// Follows the links down to the undivided square that holds the address, and returns the shapes
// that serve it, in order.
fn shapes_at(edit source: Source, map: MapBody, address: Point) -> List<Size> {
  require map.square.has(address)

  edge_size = id_size(map.vertices.table)
  var square = map.square, entry = map.root, shapes = List<Size>(), body = List<u8>()
  loop {
    read_record(edit source, entry.covering, edit body)
    decode_ids(body, id_size(map.names), edit shapes)
    read_record(edit source, entry.contents, edit body)
    if not entry.is_divided { break }

    // This also ends the search if the links go in a circle.
    if square.width == 1 { fail Unreadable.damaged }

    quarter = square.quarter_with(address)
    square = square.quarter(quarter)
    entry = layout.decode_quarters(body, edge_size)[quarter]
  }

  var edges = List<Size>()
  decode_ids(body, edge_size, edit edges)
  read_record(edit source, entry.linked_bits, edit body)
  if body.is_empty() and 0 < edges.size <= most_inline_bits {
    body.put_le64(u64(entry.inline_bits).reverse_bits() >> (64 - edges.size))
  }

  listed = map.vertices.read_edges(edit source, edges, body)
  add_serving_shapes(listed, map.vertices.ring_bits, square.corner, address, edit shapes)
  shapes.sort()
  shapes.dedup()
  shapes
}
