// Why the records on the way down to one square give the outlines' answer.
part of lookup

spec fn are_serving(shapes: [Size], atlas: Atlas, address: Point) -> Bool {
  every shape: Size { shapes.has(shape) == shape_serves(atlas, shape, address) }
}

spec fn are_covering(shapes: [Size], atlas: Atlas, region: Square?) -> Bool {
  opaque
  every shape: Size { shapes.has(shape) == covers(all_sides(atlas), shape, region) }
}

proof fn coverings_add_up(
  atlas: Atlas,
  square: Square,
  outer: Square?,
  earlier: [Size],
  list: [Int],
  shapes: [Size],
) {
  require is_sound(atlas), sides.is_inside(square, outer), are_covering(earlier, atlas, outer)
  require is_covering_list(list, atlas, square, outer), shapes == earlier + list
  claim are_covering(shapes, atlas, square)

  atlas_sides.sides_are_rings(atlas)
  prove every shape: Size { shapes.has(shape) == covers(all_sides(atlas), shape, square) } by {
    sides.inner_inherits(all_sides(atlas), shape, square, outer)
  }
}

proof fn link_leads_to_its_quarter(
  file: [u8],
  entry: Entry,
  square: Square,
  basis: Basis,
  decoded: [Entry; 4],
  quarter: Quarter,
) {
  require square.width > 1,
    entry.is_divided,
    has_contents(file, without_covering(entry), square, basis)
  require every quarters: [Entry; 4] {
    if is_divided_body(body_at(file, entry.contents), quarters, basis.edge_size) {
      decoded == quarters
    }
  }

  claim has_square(file, decoded[quarter], square.quarter(quarter), square, basis)
}

spec fn are_edges_of_entry(edges: [ListedEdge], file: [u8], map: MapBody, entry: Entry) -> Bool {
  bits = body_at(file, entry.linked_bits)
  is_inline = bits.size == 0 and edges.size <= most_inline_bits
  edges.map(edge => edge.index)
      == ids_in(body_at(file, entry.contents), id_size(map.vertices.table))
    and every i, edge in edges {
      is_in_file(edge, file, map.vertices)
        and edge.is_blocking
          == if is_inline {
            is_set(u64(entry.inline_bits), edges.size - 1 - i)
          } else {
            bit_of(bits, i)
          }
    }
}

spec fn is_list_of(edges: [ListedEdge], atlas: Atlas, square: Square) -> Bool {
  sides_of(edges, atlas.ring_bits) == sides_in(all_sides(atlas), square)
    and corner_bits_of(edges) == bits_of(Goal { atlas, square })
}

// The square that a lookup decodes is the one that was written.
proof fn square_reads_back(
  file: [u8],
  map: MapBody,
  atlas: Atlas,
  limits: Limits,
  square: Square,
  entry: Entry,
  edges: [ListedEdge],
) {
  require is_map_of(file, map, atlas, limits),
    not entry.is_divided,
    are_edges_of_entry(edges, file, map, entry)
  require has_contents(file, without_covering(entry), square, basis_of(map, atlas, limits))
  claim is_sound(atlas)
    and map.vertices.ring_bits == atlas.ring_bits
    and is_list_of(edges, atlas, square)

  (goal, written) = (Goal { atlas, square }, sides_in(all_sides(atlas), square))
  unfold is_map_of(file, map, atlas, limits)
  unfold has_edge_list(file, without_covering(entry), goal, id_size(map.vertices.table))
  prove edges.map(edge => edge.index) == edges_of(goal) and edges.size == written.size
  prove every i, side in written { sides_of(edges, atlas.ring_bits)[i] == side } by {
    prove edges.map(edge => edge.index)[i] == edges_of(goal)[i]
    atlas_sides.side_is_in_its_ring(atlas, side)
  }

  prove every i, edge in edges { edge.is_blocking == bits_of(goal)[i] }
}

proof fn lists_give_the_shapes(
  atlas: Atlas,
  square: Square,
  address: Point,
  covering: [Size],
  edges: [ListedEdge],
  shapes: [Size],
) {
  spec written = sides_of(edges, atlas.ring_bits)

  require is_sound(atlas),
    is_within(address, square),
    are_covering(covering, atlas, square),
    is_list_of(edges, atlas, square)
  require every shape: Size {
    if are_in_order(written) and has_one_bit_for_each_ring(edges) {
      shapes.has(shape)
        == (covering.has(shape)
          or is_served_by_list(written, corner_bits_of(edges), square.corner, shape, address))
    }
  }

  claim are_serving(shapes, atlas, address)

  all = all_sides(atlas)
  atlas_sides.sides_are_rings(atlas)
  sides.list_is_in_order(all, square)

  prove every shape: Size { shapes.has(shape) == shape_serves(atlas, shape, address) } by {
    sides.lists_give_the_answer(all, square, shape, address)
    atlas_sides.sides_serve_as_shapes_do(atlas, shape, address)
  }
}

proof fn shapes_give_the_answer(
  file: [u8],
  map: MapBody,
  atlas: Atlas,
  limits: Limits,
  address: Point,
  shapes: [Size],
  names: [List<u8>],
) {
  require is_map_of(file, map, atlas, limits), are_serving(shapes, atlas, address)
  require is_sorted_from(names, items_for(file, map.names, shapes))
  claim is_answer(names, atlas, address)

  prove every shape in shapes { shape < atlas.shapes.size } by {
    unfold shape_serves(atlas, shape, address)
  }

  name_table.rows_give_the_names(file, map.names, atlas, shapes, names)
}

proof fn shapes_serve_as_zones_do(all: Atlas, zones: [Zone], name: [u8], address: Point) {
  spec written = zones.map(zone => drawn(zone))
  spec is_by_shape = any shape in 0..all.shapes.size {
    shape_serves(all, shape, address) and has_restaurant(all, shape, name)
  }

  spec is_by_zone = any zone in zones { zone.restaurant.bytes == name and serves(zone, address) }

  require is_sound(all), has_zones(all, written)

  claim is_by_shape == is_by_zone

  prove every i, zone in zones {
    every shape in 0..all.shapes.size {
      if outlines_of(all, shape) == written[i].rings {
        shape_serves(all, shape, address) == serves(zone, address)
      }
    }
  } by {
    atlas.shape_serves_as_its_zone_does(all, shape, zone, address)
  }
}
