import system { FakeDisk }
import ./atlas_text
import ./record_files { open_stamped, save_stamped }

with Fs, Disk, FileInfo, FileControl = FakeDisk.new()

// Saves the table of a map whose shape i belongs to the restaurants in owners[i].
fn save_table(owners: [[Text]]) -> Table {
  var text = ""
  for i, names in owners {
    for name in names { text.add("restaurant {name}\noutline 0,0 9,0 {i},9\n") }
  }

  var atlas = atlas_text.parse(text)
  atlas.shapes.sort_by(shape => shape.rings.start)  // This puts them back in the text's order.

  save_stamped("cells", (edit writer, add) => write(edit writer, atlas, add))
}

data Owners { first: u8, more: List<u8>, is_wanted: Bool }

// Some of these are too long for the table, and some for a list.
fn names_of(shapes: [Owners]) -> List<List<Text>> {
  shapes.map(shape => ([shape.first] + shape.more).map(n => "{n % 7}é".repeat(n % 29 + 1)))
}

test "any shapes' names read back, sorted and once each" (shapes: List<Owners>) {
  owners = names_of(shapes)
  table = save_table(owners.map(names => names[..]))

  var source = open_stamped("cells"), wanted = List<Size>(), expected = Set<Text>()
  for i, shape in shapes {
    if not shape.is_wanted { continue }
    wanted.push(i)
    expected.extend(owners[i])
  }

  expect read(edit source, table, wanted).list() == expected.keys().sorted()
}

test "reading every shape's names takes each byte of their records once" (shapes: List<Owners>) {
  owners = names_of(shapes + shapes)
  table = save_table(owners.map(names => names[..]))

  var file = open_stamped("cells")
  _ = read(edit file, table, List.filled_by(owners.size, i => i))
  expect file.bytes_read == file.size - source.signature_size
}

test "a long name is stored once, and doesn't lengthen the others' records" {
  (long, short): (List<Text>, List<Text>) = (["x".repeat(1000)], ["Wok"])
  table = save_table(List.filled(20, long[..]) + [short[..]])
  expect Fs.files["cells"].size == 12 + (1003 + 4) + 21 * (5 + 4)

  var source = open_stamped("cells")
  expect read(edit source, table, [20]).list() == ["Wok"] and source.bytes_read == 4 + 9
  expect read(edit source, table, [21]) fails Unreadable.damaged
}

test "a long name is read once, however many of its shapes serve the address" {
  long: List<Text> = ["x".repeat(1000)]
  table = save_table(List.filled(20, long[..]))

  var source = open_stamped("cells")
  expect read(edit source, table, List.filled_by(20, i => i)).list() == long
  expect source.bytes_read == 4 + (1003 + 4) + 20 * (3 + 4)
}

test "names that make no sense are refused" {
  _ = save_table([])
  var source = open_stamped("cells"), names = Names {}, followed = Set<Link>()
  items: List<u8> = each([2 << 3, 0, '\n'], [2 << 3, 0, 0xff], [4 << 3, 0, 'a'], [3 << 3, 6 << 3])
  expect read_items(
    edit source,
    items,
    each(0, 1),
    edit names,
    edit followed,
  ) fails Unreadable.damaged
}

test "rows that are said to be larger than the file are refused" {
  table = save_table([["Wok"]])
  var source = open_stamped("cells")
  vast = Table { ..table, first: Link { ..table.first, size: 1 << 50 } }
  expect read(edit source, vast, [0]) fails Unreadable.damaged
}
