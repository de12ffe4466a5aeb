// Why each part of an entry or a map is found where the one before it ends.
part of layout

spec fn table_bytes(table: Table) -> [u8] {
  opaque
  link_bytes(table.first) + number_bytes(table.count)
}

spec fn point_bytes(point: Point) -> [u8] {
  opaque
  field_bytes(point.x - lowest_coordinate, word_size)
    + field_bytes(point.y - lowest_coordinate, word_size)
}

spec fn is_number_at(body: [u8], at: Int, number: Int) -> Bool {
  number_in(body, at) == number and number_end(body, at) == at + number_bytes(number).size
}

proof fn entry_reads_back(body: [u8], at: Int, entry: Entry, edge_size: FieldSize) {
  require is_at(body, at, entry_bytes(entry, edge_size))

  spec heading = 2 * entry.contents.size + Int(entry.is_divided)
  spec second = at + link_bytes(entry.covering).size
  spec third = second + number_bytes(heading).size
  spec fourth = third + number_bytes(entry.contents.at).size
  spec end = at + entry_bytes(entry, edge_size).size
  claim is_at(body, at, link_bytes(entry.covering)) and is_number_at(body, second, heading)
  claim if entry.contents.size == 0 {
    end == third
  } else {
    is_number_at(body, third, entry.contents.at)
  }

  claim if entry.contents.size > 0 {
    if entry.is_divided {
      end == fourth
    } else if entry.contents.size <= most_inline_bits * edge_size {
      is_number_at(body, fourth, entry.inline_bits) and end == number_end(body, fourth)
    } else {
      is_at(body, fourth, link_bytes(entry.linked_bits))
        and end == fourth + link_bytes(entry.linked_bits).size
    }
  }

  buffer.number_reads_back(body, second, heading)
  if entry.contents.size == 0 { return }

  buffer.number_reads_back(body, third, entry.contents.at)
  if not entry.is_divided and entry.contents.size <= most_inline_bits * edge_size {
    buffer.number_reads_back(body, fourth, entry.inline_bits)
  }
}

proof fn map_reads_back(map: MapBody) {
  spec body = map_bytes(map)
  spec level = map.square.width.trailing_zeros()
  spec corner_at = number_bytes(map.at).size
  spec level_at = corner_at + point_bytes(map.square.corner).size
  spec names_at = level_at + number_bytes(level).size
  spec vertices_at = names_at + table_bytes(map.names).size
  spec lowest_at = vertices_at + table_bytes(map.vertices.table).size
  spec size_at = lowest_at + point_bytes(map.vertices.lowest).size
  spec bits_at = size_at + number_bytes(map.vertices.coordinate_size).size
  spec root_at = bits_at + number_bytes(map.vertices.ring_bits).size
  claim is_number_at(body, 0, map.at) and is_at(body, corner_at, point_bytes(map.square.corner))
  claim is_number_at(body, level_at, level) and 1 << level == map.square.width
  claim is_at(body, names_at, table_bytes(map.names))
    and is_at(body, vertices_at, table_bytes(map.vertices.table))
  claim is_at(body, lowest_at, point_bytes(map.vertices.lowest))
  claim is_number_at(body, size_at, map.vertices.coordinate_size)
    and is_number_at(body, bits_at, map.vertices.ring_bits)
  claim is_at(body, root_at, entry_bytes(map.root, id_size(map.vertices.table)))

  unfold map_bytes(map)
  buffer.number_reads_back(body, 0, map.at)
  buffer.number_reads_back(body, level_at, level)
  buffer.number_reads_back(body, size_at, map.vertices.coordinate_size)
  buffer.number_reads_back(body, bits_at, map.vertices.ring_bits)
}
