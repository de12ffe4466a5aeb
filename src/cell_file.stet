// For proofs: what it means for some bytes to be the cell file of an atlas. The compiler is proved
// to write such a file, and a lookup to give the outlines' answer from any such file.
import ./atlas { Atlas, is_sound, shape_serves }
import ./blocks { is_set }
import ./buffer { FieldSize, is_at }
import ./geometry { Point, Square, is_within }
import ./layout {
  Entry, MapBody, id_size, ids_in, is_divided_body, is_map, map_bytes, most_inline_bits,
}
import ./limits { Limits }
import ./name_table { has_names }
import ./patches { edges_counted }
import ./records { Link, body_at, checksum_size }
import ./runs { is_covering_list }
import ./square_lists { Goal, bits_of, edges_of }
import ./vertex_table { bit_of, has_vertices }

pub spec fn is_file_of(file: [u8], atlas: Atlas, limits: Limits) -> Bool {
  opaque
  is_at(file, 0, layout.signature.bytes) and any map: MapBody {
    ends_with_map(file, map) and is_map_of(file, map, atlas, limits)
  }
}

pub spec fn ends_with_map(file: [u8], map: MapBody) -> Bool {
  body = map_bytes(map)
  is_map(map)
    and file.last() is some(size)
    and size == body.size
    and is_at(file, file.size - 1 - checksum_size - size, body)
}

pub spec fn is_map_of(file: [u8], map: MapBody, atlas: Atlas, limits: Limits) -> Bool {
  opaque
  is_sound(atlas)
    and holds_every_address(map.square, atlas)
    and has_names(file, map.names, atlas)
    and has_vertices(file, map.vertices, atlas)
    and has_square(file, map.root, map.square, none, basis_of(map, atlas, limits))
}

// No address that's served is off the map.
pub spec fn holds_every_address(square: Square, atlas: Atlas) -> Bool {
  every shape in 0..atlas.shapes.size {
    every point: Point {
      if shape_serves(atlas, shape, point) { is_within(point, square) }
    }
  }
}

// What every square of one file goes by.
pub spec data Basis { atlas: Atlas, limits: Limits, edge_size: FieldSize, shape_size: FieldSize }

pub spec fn basis_of(map: MapBody, atlas: Atlas, limits: Limits) -> Basis {
  Basis { atlas, limits, edge_size: id_size(map.vertices.table), shape_size: id_size(map.names) }
}

// The entry leads to the right lists for this square, and so on down.
pub spec fn has_square(
  file: [u8],
  entry: Entry,
  square: Square,
  outer: Square?,
  basis: Basis,
) -> Bool {
  has_covering(file, entry.covering, square, outer, basis)
    and has_contents(file, without_covering(entry), square, basis)
}

pub spec fn has_covering(
  file: [u8],
  link: Link,
  square: Square,
  outer: Square?,
  basis: Basis,
) -> Bool {
  is_covering_list(ids_in(body_at(file, link), basis.shape_size), basis.atlas, square, outer)
}

pub spec fn without_covering(entry: Entry) -> Entry { Entry { ..entry, covering: records.empty } }

// A square is divided exactly when it's crowded and large, and then each quarter has its own entry.
pub spec fn has_contents(file: [u8], entry: Entry, square: Square, basis: Basis) -> Bool {
  opaque

  decreases square.width

  if not is_crowded_and_large(basis.atlas, square, basis.limits) {
    return not entry.is_divided
      and has_edge_list(file, entry, Goal { atlas: basis.atlas, square }, basis.edge_size)
  }

  entry.is_divided and any quarters: [Entry; 4] {
    is_divided_body(body_at(file, entry.contents), quarters, basis.edge_size) and every i in 0..4 {
      has_covering(file, quarters[i].covering, square.quarter(i), square, basis)
        and has_contents(file, without_covering(quarters[i]), square.quarter(i), basis)
    }
  }
}

pub spec fn is_crowded_and_large(atlas: Atlas, square: Square, limits: Limits) -> Bool {
  edges_counted(atlas, square) > limits.max_edges and square.width > limits.min_size
}

pub spec fn has_edge_list(file: [u8], entry: Entry, goal: Goal, edge_size: FieldSize) -> Bool {
  opaque
  bits = bits_of(goal)
  ids_in(body_at(file, entry.contents), edge_size) == edges_of(goal)
    and if bits.size <= most_inline_bits {
      entry.linked_bits == records.empty
        and every i, bit in bits { is_set(u64(entry.inline_bits), bits.size - 1 - i) == bit }
    } else {
      every i, bit in bits { bit_of(body_at(file, entry.linked_bits), i) == bit }
    }
}
