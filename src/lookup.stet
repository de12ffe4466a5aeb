// Answers for one address, from the few records of a cell file that concern it.
part proofs/lookup

import io
import ./atlas { Atlas, has_restaurant, has_zones, is_sound, outlines_of, shape_serves }
import ./atlas_sides { all_sides }
import ./blocks { is_set }
import ./cell_file {
  Basis, basis_of, ends_with_map, has_contents, has_edge_list, has_square, is_file_of, is_map_of,
  without_covering,
}
import ./first_format/bodies as first_bodies
import ./first_format/lookup as first_lookup
import ./first_format/records as first_records
import ./geometry { Point, Quarter, Square, is_within }
import ./layout { Entry, MapBody, decode_ids, id_size, ids_in, is_divided_body, most_inline_bits }
import ./limits { Limits }
import ./listed_edges {
  ListedEdge, add_serving_shapes, corner_bits_of, has_one_bit_for_each_ring, sides_of,
}
import ./name_table { Names, is_rising, is_sorted_from, items_for, listed }
import ./records { Link, body_at, checksum_size, read_record }
import ./runs { is_covering_list }
import ./sides { are_in_order, covers, is_served_by_list, sides_in }
import ./source { Source, Unreadable }
import ./square_lists { Goal, bits_of, edges_of }
import ./text_meaning { drawn }
import ./vertex_table { bit_of, is_in_file }
import ./zones { Zone, serves }

pub data Answer { restaurants: Names, bytes_read: Int }

// The restaurants are sorted by name.
pub fn look_up(path: Path, address: Point) -> Answer {
  claim never uses files except [files.read]
  claim never uses files except [Source.open, Source.read]  // So no read goes uncounted.

  // Whatever limits the file was compiled with, the answer is the outlines'.
  // - It says nothing of a lookup that's refused, or of the earlier formats.
  claim every contents: List<u8>, atlas: Atlas, limits: Limits {
    if succeeds and io.holds(path.display(), contents) and is_file_of(contents, atlas, limits) {
      is_answer(listed(result.restaurants), atlas, address)
    }
  }

  var file = CellFile.open(path)
  restaurants = file.restaurants_at(address)
  Answer { restaurants, bytes_read: file.bytes_read() }
}

// An open cell file, which can answer for any number of addresses. All that it keeps from one to
// the next is its map, and the count of bytes read.
pub type CellFile { source: Source, map: AnyMap }

// The second format is the current one without a stamp, so the same code reads both.
type AnyMap = second_or_current(MapBody) | first(first_bodies.MapBody)

// Reads just what a lookup of any address would.
pub fn CellFile.open(path: Path) -> CellFile {
  claim if succeeds { result.name() == path.display() }
  claim every contents: List<u8>, atlas: Atlas, limits: Limits {
    if succeeds and io.holds(path.display(), contents) and is_file_of(contents, atlas, limits) {
      result.is_open_on(contents, atlas, limits)
    }
  }

  var source = Source.open(path)
  signature = source.read_signature()
  map: AnyMap = if signature == layout.signature.bytes {
    source.read_stamp()
    :second_or_current(read_map(edit source))
  } else if signature == layout.unsealed_signature.bytes {
    :second_or_current(read_map(edit source))
  } else if signature == first_records.signature.bytes {
    :first(first_lookup.read_map(edit source))
  } else {
    fail Unreadable.wrong_kind
  }

  CellFile { source, map }
}

pub fn CellFile.restaurants_at(edit self, address: Point) -> Names {
  claim every contents: List<u8>, atlas: Atlas, limits: Limits {
    if succeeds and io.holds(@name(), contents) and (old self).is_open_on(contents, atlas, limits) {
      is_answer(listed(result), atlas, address)
    }
  }

  // So the same goes for the next address, whatever this one was.
  claim @name() == (old self).name()
  claim every contents: List<u8>, atlas: Atlas, limits: Limits {
    @is_open_on(contents, atlas, limits) == (old self).is_open_on(contents, atlas, limits)
  }

  match @map {
    :second_or_current(map) => names_at(edit @source, map, address)
    :first(map) => Names.of_sorted(first_lookup.restaurants_at(edit @source, map, address))
  }
}

pub fn CellFile.bytes_read(self) -> Int { @source.bytes_read }

pub spec fn CellFile.name(self) -> Str { @source.name() }

// What it kept is right for a file with these contents, which was compiled from this atlas.
pub spec fn CellFile.is_open_on(self, contents: [u8], atlas: Atlas, limits: Limits) -> Bool {
  @source.size == contents.size
    and @map is :second_or_current(map)
    and is_map_of(contents, map, atlas, limits)
}

// The names are just those of the restaurants that serve the address, each once and in order.
pub spec fn is_answer(names: [List<u8>], atlas: Atlas, address: Point) -> Bool {
  is_rising(names) and every name: List<u8> { names.has(name) == delivers(atlas, name, address) }
}

pub spec fn delivers(atlas: Atlas, name: [u8], address: Point) -> Bool {
  any shape in 0..atlas.shapes.size {
    shape_serves(atlas, shape, address) and has_restaurant(atlas, shape, name)
  }
}

// That answer, in terms of the zones themselves. Both parsers claim that a text has these zones.
pub proof fn answer_follows_the_zones(
  names: [List<u8>],
  atlas: Atlas,
  zones: [Zone],
  address: Point,
) {
  require is_sound(atlas),
    has_zones(atlas, zones.map(zone => drawn(zone))),
    is_answer(names, atlas, address)
  claim every name: List<u8> {
    names.has(name) == any zone in zones { zone.restaurant.bytes == name and serves(zone, address) }
  } by {
    shapes_serve_as_zones_do(atlas, zones, name, address)
  }
}

fn names_at(edit source: Source, map: MapBody, address: Point) -> Names {
  claim every contents: List<u8>, atlas: Atlas, limits: Limits {
    if succeeds and source.holds(contents) and is_map_of(contents, map, atlas, limits) {
      is_answer(listed(result), atlas, address)
    }
  }

  if not map.square.has(address) { return Names.of_sorted([]) }

  shapes = shapes_at(edit source, map, address)
  names = name_table.read(edit source, map.names, shapes)
  prove every contents: List<u8>, atlas: Atlas, limits: Limits {
    if source.holds(contents) and is_map_of(contents, map, atlas, limits) {
      is_answer(listed(names), atlas, address)
    }
  } by {
    shapes_give_the_answer(contents, map, atlas, limits, address, shapes, listed(names))
  }

  names
}

fn read_map(edit source: Source) -> MapBody {
  claim every contents: List<u8>, map: MapBody {
    if succeeds and source.holds(contents) and ends_with_map(contents, map) { result == map }
  }

  var body = List<u8>()
  source.read(source.size - 1, 1, edit body)
  size = body[0]
  at = Size.of(source.size - 1 - checksum_size - size) else fail Unreadable.damaged
  read_record(edit source, Link { at, size }, edit body)

  // If the file has lost its end, another record could be in the map's place.
  found = layout.decode_map(body)
  if found.at != at { fail Unreadable.damaged }

  found
}

// Returns the shapes that serve the address, in order.
fn shapes_at(edit source: Source, map: MapBody, address: Point) -> List<Size> {
  require map.square.has(address)
  claim every contents: List<u8>, atlas: Atlas, limits: Limits {
    if succeeds and source.holds(contents) and is_map_of(contents, map, atlas, limits) {
      are_serving(result, atlas, address)
    }
  }

  var shapes = List<Size>()
  (square, entry) = descend(edit source, map, address, edit shapes)
  spec covering = shapes
  edges = read_edge_list(edit source, map, entry)
  add_serving_shapes(edges, map.vertices.ring_bits, square.corner, address, edit shapes)
  prove every contents: List<u8>, atlas: Atlas, limits: Limits {
    if source.holds(contents) and is_map_of(contents, map, atlas, limits) {
      are_serving(shapes, atlas, address)
    }
  } by {
    square_reads_back(contents, map, atlas, limits, square, entry, edges)
    lists_give_the_shapes(atlas, square, address, covering, edges, shapes)
  }

  shapes.sort()
  shapes.dedup()
  shapes
}

// Follows the links down to the undivided square that holds the address, and gathers the shapes
// that cover it.
fn descend(
  edit source: Source,
  map: MapBody,
  address: Point,
  edit shapes: List<Size>,
) -> (Square, Entry) {
  require map.square.has(address), shapes.is_empty()
  claim if succeeds { result.0.has(address) and not result.1.is_divided }
  claim every contents: List<u8>, atlas: Atlas, limits: Limits {
    if succeeds and source.holds(contents) and is_map_of(contents, map, atlas, limits) {
      are_covering(shapes, atlas, result.0)
        and has_contents(
          contents,
          without_covering(result.1),
          result.0,
          basis_of(map, atlas, limits),
        )
    }
  }

  var square = map.square, entry = map.root, body = List<u8>()
  spec var outer: Square? = none
  prove every atlas: Atlas { are_covering(shapes, atlas, none) } by {
    sides.plane_has_everything(all_sides(atlas))
  }

  loop {
    invariant is_within(address, square) and sides.is_inside(square, outer)
    invariant every contents: List<u8>, atlas: Atlas, limits: Limits {
      if source.holds(contents) and is_map_of(contents, map, atlas, limits) {
        are_covering(shapes, atlas, outer)
          and has_square(contents, entry, square, outer, basis_of(map, atlas, limits))
      }
    }

    spec earlier = shapes
    read_record(edit source, entry.covering, edit body)
    decode_ids(body, id_size(map.names), edit shapes)
    prove every contents: List<u8>, atlas: Atlas, limits: Limits {
      if source.holds(contents) and is_map_of(contents, map, atlas, limits) {
        are_covering(shapes, atlas, square)
      }
    } by {
      coverings_add_up(atlas, square, outer, earlier, ids_in(body, id_size(map.names)), shapes)
    }

    if not entry.is_divided { return (square, entry) }

    // This also ends the search if the links go in a circle.
    if square.width == 1 { fail Unreadable.damaged }

    read_record(edit source, entry.contents, edit body)
    quarter = square.quarter_with(address)
    quarters = layout.decode_quarters(body, id_size(map.vertices.table))
    prove every contents: List<u8>, atlas: Atlas, limits: Limits {
      if source.holds(contents) and is_map_of(contents, map, atlas, limits) {
        has_square(
          contents,
          quarters[quarter],
          square.quarter(quarter),
          square,
          basis_of(map, atlas, limits),
        )
      }
    } by {
      link_leads_to_its_quarter(
        contents,
        entry,
        square,
        basis_of(map, atlas, limits),
        quarters,
        quarter,
      )
    }

    spec outer = square
    (square, entry) = (square.quarter(quarter), quarters[quarter])
  }
}

fn read_edge_list(edit source: Source, map: MapBody, entry: Entry) -> List<ListedEdge> {
  claim every contents: List<u8> {
    if succeeds and source.holds(contents) { are_edges_of_entry(result, contents, map, entry) }
  }

  var indexes = List<Size>(), body = List<u8>()
  read_record(edit source, entry.contents, edit body)
  decode_ids(body, id_size(map.vertices.table), edit indexes)
  read_record(edit source, entry.linked_bits, edit body)
  if body.is_empty() and 0 < indexes.size <= most_inline_bits {
    put_inline_bits(edit body, u64(entry.inline_bits), indexes.size)
  }

  map.vertices.read_edges(edit source, indexes, body)
}

// Turns so many bits, of which the last is lowest, into bytes like those of a record.
inline fn put_inline_bits(edit bytes: List<u8>, bits: u64, count: Int) {
  spec word = bits.reverse_bits() >> (64 - count)
  proved require bytes.is_empty() and 0 < count <= 64
  claim every i in 0..count { bit_of(bytes, i) == is_set(bits, count - 1 - i) } by {
    prove is_set(word, i) == is_set(bits, count - 1 - i) by bits
    prove is_set(u8.wrap(word >> (8 * (i / 8))), i % 8) == is_set(word, i) by bits
    prove bytes[i / 8] == u8.wrap(word >> (8 * (i / 8))) by { cases i / 8 }  // Saves a long search.
  }

  bytes.put_le64(bits.reverse_bits() >> (64 - count))
}
