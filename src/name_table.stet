// The table that says which restaurants have each shape. FORMAT.md has the layout.
//
// A shape's names are in the table itself if they're short, so that a lookup gets those of several
// neighbouring shapes with one read.
part proofs/name_table

import ./atlas { Atlas, are_distinct, has_restaurant, is_sound, restaurants_of }
import ./buffer { Buffer, between, held, is_at, number_bytes, number_end, number_in, word_size }
import ./records {
  Link, Table, Writer, body_at, checksum_size, end_of_run, flush_size, is_at_rest, is_link,
  read_record, read_size, row_at,
}
import ./source { Source, Unreadable }
import ./zones { Name, is_name }

// A longer name is stored once, and linked to from each shape that has it.
const longest_repeated_name = 64

// The table can link to a list of names, and that to a long name.
const most_links = 2

// A list of lists of bytes.
type Rows {
  buffer: Buffer = Buffer {},
  ends: List<Size> = [],
  rows: ProofOnly<List<List<u8>>> = proof_only([]),
}

fn Rows.row(self, i: Size) -> [u8] {
  proved require are_rows(self)
  claim @rows.get(i) == result

  @buffer.room[(if i == 0 { 0 } else { @ends[i - 1] })..@ends[i]]
}

// Adds a row with these items, or with a link to them if they take more bytes than `limit`.
fn Rows.add(edit self, edit writer: Writer, items: [u8], limit: Size) {
  proved require are_rows(self) and is_at_rest(writer)
  claim are_rows(self) and is_at_rest(writer) and (old writer).file.is_prefix_of(writer.file)
  claim @rows.size == (old @rows).size + 1 and (old @rows).is_prefix_of(@rows)
  claim stands_for(writer.file, @rows[(old @rows).size], items)

  spec var row = items
  if items.size <= limit {
    @buffer.make_room(items.size)
    @buffer.put_bytes(items)
  } else {
    start = writer.output.size
    writer.output.make_room(items.size)
    writer.output.put_bytes(items)
    link = writer.end_global(start)
    @buffer.make_room(2 * word_size)
    @buffer.put_number(2 * link.size + 1)
    @buffer.put_number(link.at)
    spec row = link_item(link)
  }

  prove held(@buffer) == held(old @buffer) + row and held(old @buffer).is_prefix_of(held(@buffer))
  @ends.push(@buffer.size)
  @rows = proof_only(@rows + [row])
}

pub fn write<E>(edit writer: Writer, atlas: Atlas, add: fn([u8]) fails E) -> Table {
  proved require is_at_rest(writer) and are_distinct(atlas.names)
  claim if succeeds {
    is_at_rest(writer) and (old writer).file.is_prefix_of(writer.file)
  }

  claim if succeeds { result.count == atlas.shapes.size and is_link(result.first) }
  claim every file: List<u8> {
    if succeeds and writer.file.is_prefix_of(file) { has_names(file, result, atlas) }
  }

  ranks = ranks_of(atlas.names)
  names = name_rows(edit writer, atlas.names, ranks)
  shapes = shape_rows(edit writer, atlas, names, proof_only(ranks))
  spec linked = writer.file
  table = put_table(edit writer, shapes, add)
  prove every file: List<u8> {
    if writer.file.is_prefix_of(file) { lists_names(file, table, atlas, ranks) }
  } by {
    prove every i in 0..atlas.shapes.size {
      items_from(file, row_at(file, table, i), 0, most_links)
        == items_of(atlas.names, ranks, atlas.shapes[i].restaurants)
    } by {
      row_reads_back(
        linked,
        writer.file,
        file,
        table,
        i,
        shapes.rows[i],
        items_of(atlas.names, ranks, atlas.shapes[i].restaurants),
      )
    }
  }

  table
}

// Gives each name its place in sorted order, which saves a lookup from comparing any.
fn ranks_of(names: [Name]) -> List<Size> {
  proved require are_distinct(names)
  claim is_ranking(names, result)

  order = List.filled_by(names.size, i => i).sorted_by(i => names[i][..])

  var ranks: List<Size> = List.filled(names.size, 0)
  for rank, i in order {
    invariant every earlier in 0..rank { ranks[order[earlier]] == earlier }

    ranks[i] = rank
  }

  ranks
}

fn name_rows(edit writer: Writer, names: [Name], ranks: [Size]) -> Rows {
  proved require is_at_rest(writer) and ranks.size == names.size
  claim are_rows(result) and is_at_rest(writer) and (old writer).file.is_prefix_of(writer.file)
  claim result.rows.size == names.size and spell_names(writer.file, result.rows, names, ranks)

  var rows = Rows {}, item = Buffer {}
  for i, name in names {
    invariant are_rows(rows) and is_at_rest(writer) and (old writer).file.is_prefix_of(writer.file)
    invariant rows.rows.size == i and spell_names(writer.file, rows.rows, names, ranks)

    item.size = 0
    item.make_room(2 * word_size + name.size)
    item.put_number(2 * name.size)
    item.put_number(ranks[i])
    item.put_bytes(name)
    proof name_is_spelled(writer.file, ranks[i], name.bytes)
    spec before = writer.file
    rows.add(edit writer, item.bytes(), longest_repeated_name)
    proof row_is_spelled(before, writer.file, rows.rows[i], held(item), 0, [
      item_of(names, ranks, i),
    ])
  }

  rows
}

fn shape_rows(
  edit writer: Writer,
  atlas: Atlas,
  names: Rows,
  ranks: ProofOnly<List<Size>>,
) -> Rows {
  proved require is_at_rest(writer)
    and are_rows(names)
    and spell_names(writer.file, names.rows, atlas.names, ranks)
  claim are_rows(result) and is_at_rest(writer) and (old writer).file.is_prefix_of(writer.file)
  claim result.rows.size == atlas.shapes.size and every i, row in result.rows {
    spells(writer.file, row, most_links, items_of(atlas.names, ranks, atlas.shapes[i].restaurants))
  }

  // Every record of the table is as long as the longest, so a few long ones are kept out of it.
  limit = 2 * names.buffer.size / max(atlas.names.size, 1)
  var rows = Rows {}, items = Buffer {}
  for i, shape in atlas.shapes {
    // Row j spells the names of shape j, by way of any links into what has been written.
    invariant are_rows(rows) and is_at_rest(writer) and (old writer).file.is_prefix_of(writer.file)
    invariant rows.rows.size == i and every j, row in rows.rows {
      spells(
        writer.file,
        row,
        most_links,
        items_of(atlas.names, ranks, atlas.shapes[j].restaurants),
      )
    }

    items.size = 0
    for j, restaurant in shape.restaurants {
      spec so_far = items_of(atlas.names, ranks, shape.restaurants[..j])

      invariant items.size <= items.room.size and spells((old writer).file, held(items), 1, so_far)

      if j > 0 and restaurant == shape.restaurants[j - 1] { continue }

      row = names.row(restaurant)
      proof both_are_spelled((old writer).file, 1, held(items), so_far, row, [
        item_of(atlas.names, ranks, restaurant),
      ])
      items.make_room(row.size)
      items.put_bytes(row)
    }

    rows.add(edit writer, items.bytes(), limit)
    proof row_is_spelled(
      (old writer).file,
      writer.file,
      rows.rows[i],
      held(items),
      1,
      items_of(atlas.names, ranks, shape.restaurants),
    )
  }

  rows
}

fn put_table<E>(edit writer: Writer, shapes: Rows, add: fn([u8]) fails E) -> Table {
  proved require is_at_rest(writer) and are_rows(shapes)
  claim if succeeds {
    is_at_rest(writer) and (old writer).file.is_prefix_of(writer.file)
  }

  claim if succeeds {
    result.count == shapes.rows.size
      and is_link(result.first)
      and every i, row in shapes.rows { has_row(writer.file, result, i, row) }
  }

  var longest: Size = 0
  for i in 0..shapes.ends.size { longest = max(longest, shapes.row(i).size) }

  if longest == 0 {
    return Table { first: records.empty, count: shapes.ends.size }
  }

  table = Table { first: Link { at: writer.position(), size: longest }, count: shapes.ends.size }
  padding = List.filled(longest, u8(0))
  for i in 0..table.count {
    invariant writer.file.size == table.first.at + i * (longest + checksum_size)
    invariant every j in 0..i { has_row(writer.file, table, j, shapes.rows[j]) }

    (start, row) = (writer.output.size, shapes.row(i))
    writer.output.make_room(longest)
    writer.output.put_bytes(row)
    writer.output.put_bytes(padding[row.size..])
    prove records.body_from(writer, start) == padded(row, longest)
    _ = writer.end_unique(start)
    if writer.output.size >= flush_size { writer.flush(add) }
  }

  table
}

// Names in one piece of memory, since each page that a lookup touches is much of its time.
pub type Names { text: Text = "", spans: List<NameSpan> = [] }
  claim every span in @spans { span.start <= span.end <= @text.size }

data NameSpan { rank: Size, start: Size, end: Size }

pub Names is Equal

pub fn Names.of_sorted(names: [Text]) -> Names {
  claim if names.is_empty() { listed(result).size == 0 }

  var all = Names {}
  for rank, name in names { all.add(name, rank) }
  all
}

pub fn Names.each(self, visit: fn(Str)) {
  for span in @spans { visit(@text[span.start..span.end]) }
}

pub fn Names.list(self) -> List<Text> {
  claim result.map(name => name.bytes) == listed(self)

  @spans.map(span => copy @text[span.start..span.end])
}

fn Names.add(edit self, name: Str, rank: Size) {
  claim items_in(self) == items_in(old self) + [Item { rank, name: name.bytes }]

  start = @text.size
  @text.add(name)
  @spans.push(NameSpan { rank, start, end: @text.size })
}

fn Names.sort(edit self) {
  claim is_sorted_from(listed(self), items_in(old self))

  @spans.sort_by_int(span => span.rank)
  spec sorted = @spans
  @spans.dedup_by(span => span.rank)
  proof repeats_are_dropped(sorted)
  proof ranks_give_the_order(old self, self)
}

// Returns the names of the restaurants that have these shapes, sorted and without repeats.
pub fn read(edit source: Source, table: Table, shapes: [Size]) -> Names {
  claim every contents: List<u8> {
    if succeeds and source.holds(contents) {
      is_sorted_from(listed(result), items_for(contents, table, shapes))
    }
  }

  if shapes.size > table.count or not table.fits_in(source) { fail Unreadable.damaged }

  var names = Names {}, followed = Set<Link>(), rows = List<u8>(), start: Size = 0
  names.text.reserve(shapes.size * table.first.size)
  names.spans.reserve_exact(shapes.size)
  while start < shapes.size {
    invariant start <= shapes.size and every contents: List<u8> {
      if source.holds(contents) {
        are_same(items_in(names), items_for(contents, table, shapes[..start]))
          and has_followed(items_in(names), contents, followed)
      }
    }

    end = end_of_run(shapes, start)
    table.read(edit source, shapes[start], shapes[end - 1] + 1, edit rows)
    for i in start..end {
      invariant every contents: List<u8> {
        if source.holds(contents) {
          are_same(items_in(names), items_for(contents, table, shapes[..i]))
            and has_followed(items_in(names), contents, followed)
        }
      }

      row = table.row(rows, i - start)

      read_items(edit source, row, most_links, edit names, edit followed)
    }

    start = end
  }

  names.sort()
  names
}

// Many shapes can link to one record, so this skips the links whose names have all been added.
fn read_items(
  edit source: Source,
  items: [u8],
  links_left: Size,
  edit names: Names,
  edit followed: Set<Link>,
) {
  claim source.size == (old source).size and source.name() == (old source).name()
  claim every contents: List<u8> {
    if succeeds
        and source.holds(contents)
        and has_followed(items_in(old names), contents, old followed) {
      has_followed(items_in(names), contents, followed)
        and are_among(items_in(old names), items_in(names))
        and are_among(
          items_in(names),
          items_in(old names) + items_from(contents, items, 0, links_left),
        )
        and has_all_from(items_in(names), contents, items)
    }
  }

  var at: Size = 0
  while at < items.size and items[at] != 0 {
    invariant every contents: List<u8> {
      if source.holds(contents) and has_followed(items_in(old names), contents, old followed) {
        has_followed(items_in(names), contents, followed)
          and are_among(items_in(old names), items_in(names))
          and are_among(
            items_in(names) + items_from(contents, items, at, links_left),
            items_in(old names) + items_from(contents, items, 0, links_left),
          )
          and every links: Int {
            are_among(
              items_from(contents, items, 0, links),
              items_in(names) + items_from(contents, items, at, links),
            )
          }
      }
    }

    heading = read_size(items, edit at)
    size = heading / 2
    if heading % 2 == 0 {
      rank = read_size(items, edit at)
      name = items.slice(at, at + size)?.utf8() else fail Unreadable.damaged
      if not is_name(name) { fail Unreadable.damaged }

      names.add(name, rank)
      at += size
    } else {
      if links_left == 0 { fail Unreadable.damaged }

      link = Link { at: read_size(items, edit at), size }
      if followed.has(link) { continue }

      var body = List<u8>()
      read_record(edit source, link, edit body)
      names.text.reserve(body.size)
      read_items(edit source, body, links_left - 1, edit names, edit followed)
      followed.add(link)
    }
  }
}

// The rest are the terms that claims are stated in.

pub spec fn listed(names: Names) -> [List<u8>] { items_in(names).map(item => item.name) }

// The names are those of the restaurants that have these shapes, each once and in order.
pub spec fn are_names_of(names: [List<u8>], atlas: Atlas, shapes: [Size]) -> Bool {
  is_rising(names) and every name: List<u8> {
    names.has(name) == any shape in shapes { has_restaurant(atlas, shape, name) }
  }
}

pub spec fn is_rising(names: [List<u8>]) -> Bool {
  every i in 1..names.size { names[i - 1] < names[i] }
}

// Each shape's row has the names of just its restaurants.
pub spec fn has_names(file: [u8], table: Table, atlas: Atlas) -> Bool {
  opaque
  any ranks: List<Size> { lists_names(file, table, atlas, ranks) }
}

// So what `read` claims to return is right for those shapes.
pub proof fn rows_give_the_names(
  file: [u8],
  table: Table,
  atlas: Atlas,
  shapes: [Size],
  names: [List<u8>],
) {
  require is_sound(atlas),
    has_names(file, table, atlas),
    every shape in shapes { shape < atlas.shapes.size }
  require is_sorted_from(names, items_for(file, table, shapes))
  claim are_names_of(names, atlas, shapes)

  prove every ranks: List<Size> {
    if lists_names(file, table, atlas, ranks) { are_names_of(names, atlas, shapes) }
  } by {
    ranked_rows_give_the_names(file, table, atlas, ranks, shapes, names)
  }
}
