// What a row of names means, and why each one reads back.
part of name_table

pub spec data Item { rank: Int, name: List<u8> }

// The names from `at` on, as FORMAT.md has them.
spec fn items_from(file: [u8], bytes: [u8], at: Int, links: Int) -> [Item] {
  decreases (links, bytes.size - at)

  if not 0 <= at < bytes.size or bytes[at] == 0 { return [] }
  (heading, middle) = (number_in(bytes, at), number_end(bytes, at))
  (second, end, size) = (number_in(bytes, middle), number_end(bytes, middle), max(heading / 2, 0))
  if heading % 2 == 0 {
    rest = if end + size < bytes.size { items_from(file, bytes, end + size, links) } else { [] }
    return [Item { rank: second, name: between(bytes, end, end + size) }] + rest
  }

  linked = if links > 0 {
    items_from(file, between(file, second, second + size), 0, links - 1)
  } else {
    []
  }

  linked + if end < bytes.size { items_from(file, bytes, end, links) } else { [] }
}

pub spec fn items_for(file: [u8], table: Table, shapes: [Size]) -> [Item] {
  shapes.flat_map(shape => items_from(file, row_at(file, table, shape), 0, most_links))
}

spec fn items_in(names: Names) -> [Item] {
  names.spans.map(span => Item {
    rank: span.rank,
    name: between(names.text.bytes, span.start, span.end),
  })
}

spec fn are_among(items: [Item], others: [Item]) -> Bool {
  every item in items { others.has(item) }
}

spec fn are_same(items: [Item], others: [Item]) -> Bool {
  are_among(items, others) and are_among(others, items)
}

// The items include all that these bytes lead to, through any number of links.
spec fn has_all_from(items: [Item], file: [u8], bytes: [u8]) -> Bool {
  every links: Int { are_among(items_from(file, bytes, 0, links), items) }
}

spec fn has_followed(items: [Item], file: [u8], followed: Set<Link>) -> Bool {
  every link in followed { has_all_from(items, file, body_at(file, link)) }
}

spec fn item_of(names: [Name], ranks: [Size], restaurant: Int) -> Item {
  Item {
    rank: ranks.get(restaurant) else 0,
    name: if names.get(restaurant) is some(name) { name.bytes } else { [] },
  }
}

// A restaurant that has a shape twice in a row is written once.
spec fn items_of(names: [Name], ranks: [Size], restaurants: [Size]) -> [Item] {
  claim every restaurant in restaurants { result.has(item_of(names, ranks, restaurant)) }
  claim every item in result {
    any restaurant in restaurants { item == item_of(names, ranks, restaurant) }
  }

  last = restaurants.last() else return []
  earlier = restaurants[..restaurants.size - 1]
  items_of(names, ranks, earlier)
    + if earlier.last() == last { [] } else { [item_of(names, ranks, last)] }
}

spec fn is_ranking(names: [Name], ranks: [Size]) -> Bool {
  ranks.size == names.size and every i in 0..names.size {
    every j in 0..names.size {
      are_ranked(item_of(names, ranks, i), item_of(names, ranks, j))
    }
  }
}

spec fn are_ranked(one: Item, other: Item) -> Bool {
  (one.rank != other.rank or one.name == other.name)
    and (one.rank >= other.rank or one.name < other.name)
}

spec fn lists_names(file: [u8], table: Table, atlas: Atlas, ranks: [Size]) -> Bool {
  opaque
  is_ranking(atlas.names, ranks) and every i, shape in atlas.shapes {
    items_from(file, row_at(file, table, i), 0, most_links)
      == items_of(atlas.names, ranks, shape.restaurants)
  }
}

// If the items' ranks are in the order of their names, these are those names, sorted and once each.
pub spec fn is_sorted_from(names: [List<u8>], items: [Item]) -> Bool {
  opaque
  are_all_ranked = every one in items {
    every other in items { are_ranked(one, other) }
  }

  not are_all_ranked
    or (is_rising(names)
      and (every item in items { names.has(item.name) })
      and every name in names {
        any item in items { item.name == name }
      })
}

spec fn are_rows(rows: Rows) -> Bool {
  rows.ends.size == rows.rows.size
    and rows.buffer.size <= rows.buffer.room.size
    and rows.buffer.size == (rows.ends.last() else 0)
    and every i, row in rows.rows {
      start = if i == 0 { 0 } else { rows.ends[i - 1] }
      is_at(held(rows.buffer), start, row) and rows.ends[i] == start + row.size
    }
}

spec fn link_item(link: Link) -> [u8] { number_bytes(2 * link.size + 1) + number_bytes(link.at) }

spec fn stands_for(file: [u8], row: [u8], items: [u8]) -> Bool {
  row == items or any link: Link {
    row == link_item(link) and link.size == items.size and is_at(file, link.at, items)
  }
}

spec data Place { file: List<u8>, bytes: List<u8>, at: Int, links: Int }

// Wherever this part is put, in any file that begins with `written`, it's read as these items.
spec fn spells(written: [u8], part: [u8], links: Int, items: [Item]) -> Bool {
  opaque
  every place: Place {
    if written.is_prefix_of(place.file) and place.links >= links { is_read_as(place, part, items) }
  }
}

spec fn is_read_as(place: Place, part: [u8], items: [Item]) -> Bool {
  opaque
  Place { file, bytes, at, links } = place
  not is_at(bytes, at, part)
    or items_from(file, bytes, at, links) == items + items_from(file, bytes, at + part.size, links)
}

spec fn spell_names(written: [u8], rows: [List<u8>], names: [Name], ranks: [Size]) -> Bool {
  every i, row in rows { spells(written, row, 1, [item_of(names, ranks, i)]) }
}

proof fn spelled_here(written: [u8], part: [u8], links: Int, items: [Item], place: Place) {
  require spells(written, part, links, items),
    written.is_prefix_of(place.file),
    place.links >= links
  require is_at(place.bytes, place.at, part)
  claim items_from(place.file, place.bytes, place.at, place.links)
    == items + items_from(place.file, place.bytes, place.at + part.size, place.links)
}

proof fn spelling_stays(written: [u8], longer: [u8], part: [u8], links: Int, items: [Item]) {
  about spells(written, part, links, items), written.is_prefix_of(longer)
  claim if spells(written, part, links, items) and written.is_prefix_of(longer) {
    spells(longer, part, links, items)
  }
}

proof fn name_is_spelled(written: [u8], rank: Size, name: [u8]) {
  require 0 < name.size < 1 << 60

  spec part = number_bytes(2 * name.size) + number_bytes(rank) + name
  claim spells(written, part, 0, [Item { rank, name }])

  prove every place: Place { is_read_as(place, part, [Item { rank, name }]) } by {
    if is_at(place.bytes, place.at, part) {
      buffer.number_reads_back(place.bytes, place.at, 2 * name.size)
      buffer.number_reads_back(place.bytes, number_end(place.bytes, place.at), rank)
    }
  }
}

proof fn both_are_spelled(
  written: [u8],
  links: Int,
  first: [u8],
  items: [Item],
  second: [u8],
  more: [Item],
) {
  require spells(written, first, links, items), spells(written, second, links, more)
  claim spells(written, first + second, links, items + more)
}

proof fn link_is_spelled(written: [u8], link: Link, body: [u8], links: Size, items: [Item]) {
  require spells(written, body, links, items), link.size == body.size, is_at(written, link.at, body)
  claim spells(written, link_item(link), links + 1, items)

  prove every place: Place {
    if written.is_prefix_of(place.file) and place.links > links {
      is_read_as(place, link_item(link), items)
    }
  } by {
    if is_at(place.bytes, place.at, link_item(link)) {
      buffer.number_reads_back(place.bytes, place.at, 2 * link.size + 1)
      buffer.number_reads_back(place.bytes, number_end(place.bytes, place.at), link.at)
      spelled_here(written, body, links, items, Place {
        file: place.file,
        bytes: body,
        at: 0,
        links: place.links - 1,
      })
    }
  }
}

proof fn row_is_spelled(
  written: [u8],
  longer: [u8],
  row: [u8],
  body: [u8],
  links: Size,
  items: [Item],
) {
  require spells(written, body, links, items),
    written.is_prefix_of(longer),
    stands_for(longer, row, body)
  claim spells(longer, row, links + 1, items)

  prove every link: Link {
    if link.size == body.size and is_at(longer, link.at, body) {
      spells(longer, link_item(link), links + 1, items)
    }
  } by {
    link_is_spelled(longer, link, body, links, items)
  }
}

spec fn padded(row: [u8], size: Int) -> [u8] { row + repeated_byte(0, max(size - row.size, 0)) }

spec fn has_row(file: [u8], table: Table, i: Int, row: [u8]) -> Bool {
  size = table.first.size
  row.size <= size
    and (size == 0 or is_at(file, table.first.at + i * (size + checksum_size), padded(row, size)))
}

proof fn row_reads_back(
  linked: [u8],
  written: [u8],
  file: [u8],
  table: Table,
  i: Int,
  row: [u8],
  items: [Item],
) {
  require linked.is_prefix_of(written), written.is_prefix_of(file)
  require spells(linked, row, most_links, items), has_row(written, table, i, row)
  claim items_from(file, row_at(file, table, i), 0, most_links) == items
}

proof fn repeats_are_dropped(sorted: [NameSpan]) {
  require every i in 1..sorted.size { sorted[i - 1].rank <= sorted[i].rank }

  spec kept = sorted.deduped_by(span => span.rank)
  claim every i in 1..kept.size { kept[i - 1].rank < kept[i].rank }
  claim every span in kept { sorted.has(span) }
  claim every span in sorted {
    any other in kept { other.rank == span.rank }
  }
}

proof fn ranks_give_the_order(before: Names, after: Names) {
  require after.text == before.text,
    every i in 1..after.spans.size { after.spans[i - 1].rank < after.spans[i].rank }
  require every span in after.spans { before.spans.has(span) }
  require every span in before.spans {
    any other in after.spans { other.rank == span.rank }
  }

  claim is_sorted_from(listed(after), items_in(before))
}

proof fn items_for_shapes(file: [u8], table: Table, atlas: Atlas, ranks: [Size], shapes: [Size]) {
  require lists_names(file, table, atlas, ranks),
    every shape in shapes { shape < atlas.shapes.size }
  decreases shapes.size
  claim every item in items_for(file, table, shapes) {
    any shape in shapes {
      any restaurant in restaurants_of(atlas, shape) {
        item == item_of(atlas.names, ranks, restaurant)
      }
    }
  }

  claim every shape in shapes {
    every restaurant in restaurants_of(atlas, shape) {
      items_for(file, table, shapes).has(item_of(atlas.names, ranks, restaurant))
    }
  }

  last = shapes.last() else return
  earlier = shapes[..shapes.size - 1]
  items_for_shapes(file, table, atlas, ranks, earlier)
  unfold lists_names(file, table, atlas, ranks)
  prove items_for(file, table, shapes)
    == items_for(file, table, earlier) + items_of(atlas.names, ranks, restaurants_of(atlas, last))
}

proof fn ranked_rows_give_the_names(
  file: [u8],
  table: Table,
  atlas: Atlas,
  ranks: [Size],
  shapes: [Size],
  names: [List<u8>],
) {
  require is_sound(atlas),
    lists_names(file, table, atlas, ranks),
    every shape in shapes { shape < atlas.shapes.size }
  require is_sorted_from(names, items_for(file, table, shapes))
  claim are_names_of(names, atlas, shapes)

  items_for_shapes(file, table, atlas, ranks, shapes)
}
