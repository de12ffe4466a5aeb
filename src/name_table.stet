// The table that says which restaurants have each shape. FORMAT.md has the layout.
//
// A shape's names are in the table itself if they're short, so that a lookup gets those of several
// neighbouring shapes with one read.
import ./atlas { Atlas }
import ./buffer { Buffer, word_size }
import ./records { Link, Table, Writer, end_of_run, flush_size, read_record, read_size }
import ./source { Source, Unreadable }
import ./zones { Name, is_name }

// A longer name is stored once, and linked to from each shape that has it.
const longest_repeated_name = 64

// The table can link to a list of names, and that to a long name.
const most_links = 2

// A list of lists of bytes.
data Rows { buffer: Buffer = Buffer {}, ends: List<Size> = [] }

fn Rows.row(self, i: Size) -> [u8] {
  @buffer.room[(if i == 0 { 0 } else { @ends[i - 1] })..@ends[i]]
}

// Adds a row with these items, or with a link to them if they take more bytes than `limit`.
fn Rows.add(edit self, edit writer: Writer, items: [u8], limit: Int) {
  if items.size <= limit {
    @buffer.make_room(items.size)
    @buffer.put_bytes(items)
  } else {
    start = writer.output.size
    writer.output.make_room(items.size)
    writer.output.put_bytes(items)
    link = writer.end_global(start)
    @buffer.make_room(2 * word_size)
    @buffer.put_number(2 * link.size + 1)
    @buffer.put_number(link.at)
  }

  @ends.push(@buffer.size)
}

pub fn write<E>(edit writer: Writer, atlas: Atlas, add: fn([u8]) fails E) -> Table {
  var names = Rows {}, items = Buffer {}
  for (name, rank) in ranked(atlas.names) {
    items.size = 0
    items.make_room(2 * word_size + name.size)
    items.put_number(2 * name.size)
    items.put_number(rank)
    items.put_bytes(name)
    names.add(edit writer, items.bytes(), longest_repeated_name)
  }

  // Every record of the table is as long as the longest, so a few long ones are kept out of it.
  limit = 2 * names.buffer.size / max(atlas.names.size, 1)
  var shapes = Rows {}, longest = 0
  for i, shape in atlas.shapes {
    items.size = 0
    for j, restaurant in shape.restaurants {
      if j > 0 and restaurant == shape.restaurants[j - 1] { continue }

      items.make_room(names.row(restaurant).size)
      items.put_bytes(names.row(restaurant))
    }

    shapes.add(edit writer, items.bytes(), limit)
    longest = max(longest, shapes.row(i).size)
  }

  first = Link { at: writer.position(), size: longest }
  padding = List.filled(longest, u8(0))
  for i in 0..atlas.shapes.size {
    start = writer.output.size
    writer.output.make_room(longest)
    writer.output.put_bytes(shapes.row(i))
    writer.output.put_bytes(padding[shapes.row(i).size..])
    _ = writer.end_unique(start)
    if writer.output.size >= flush_size { writer.flush(add) }
  }

  Table { first, count: atlas.shapes.size }
}

// Gives each name its place in sorted order, which saves a lookup from comparing any.
fn ranked(names: [Name]) -> List<(Str, Size)> {
  var pairs: List<(Str, Size)> = names.map(name => (name[..], 0))
  for rank, i in List.filled_by(names.size, i => i).sorted_by(i => names[i][..]) {
    pairs[i].1 = rank
  }

  pairs
}

// Names in one piece of memory, since each page that a lookup touches is much of its time.
pub type Names {
  lines: Text = "",

  // A rank for each line as they're read, and then where the lines start, in the order to print
  // them.
  order: List<Int> = [],
}

pub Names is Equal

pub fn Names.of_sorted(names: [Text]) -> Names {
  var result = Names {}
  for name in names { result.add(name, result.lines.size) }
  result
}

pub fn Names.each(self, visit: fn(Str)) {
  for start in @order { visit(@lines[start..].cut('\n').0) }
}

pub fn Names.list(self) -> List<Text> {
  var names = List<Text>()
  @each(name => names.push(name))
  names
}

fn Names.add(edit self, name: Str, rank: Int) {
  @lines.add(name)
  @lines.push('\n')
  @order.push(rank)
}

fn Names.sort(edit self) {
  bits = @lines.size.bit_width()
  var start = 0
  for edit key in @order {
    if key.bit_width() + bits > 62 { fail Unreadable.damaged }

    key = (key << bits) + start
    start += @lines.bytes[start..].find_or_end('\n') + 1
  }

  @order.sort()
  @order.dedup_by(key => key >> bits)
  for edit key in @order { key &= (1 << bits) - 1 }
}

// Returns the names of the restaurants that have these shapes, sorted and without repeats.
pub fn read(edit source: Source, table: Table, shapes: [Size]) -> Names {
  var names = Names {}, scratch = List<u8>(), start: Size = 0
  names.lines.reserve(shapes.size * table.first.size)
  names.order.reserve_exact(shapes.size)
  while start < shapes.size {
    end = end_of_run(shapes, start)
    table.read(edit source, shapes[start], shapes[end - 1] + 1, edit scratch)
    for i in 0..end - start {
      read_items(edit source, table.row(scratch, i), most_links, edit names)
    }

    start = end
  }

  names.sort()
  names
}

fn read_items(edit source: Source, items: [u8], links_left: Int, edit names: Names) {
  var at: Size = 0
  while at < items.size and items[at] != 0 {
    heading = read_size(items, edit at)
    size = heading / 2
    if heading % 2 == 0 {
      rank = read_size(items, edit at)
      name = items.slice(at, at + size)?.utf8() else fail Unreadable.damaged
      if not is_name(name) { fail Unreadable.damaged }

      names.add(name, rank)
      at += size
    } else {
      if links_left == 0 { fail Unreadable.damaged }

      var body = List<u8>()
      read_record(edit source, Link { at: read_size(items, edit at), size }, edit body)
      names.lines.reserve(body.size)
      read_items(edit source, body, links_left - 1, edit names)
    }
  }
}
