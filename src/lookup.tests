import crc
import sim
import system { FakeDisk }
import ./atlas_text
import ./buffer
import ./compiler { Summary }
import ./layout { Entry }
import ./limits { Limits }
import ./models/model { Sketch }
import ./models/plain_compiler
import ./record_files { open_stamped }
import ./records { Writer }
import ./samples
import ./zone_text
import ./zones { map_square }

with Fs, Disk, FileInfo, FileControl = FakeDisk.new()

type FewEdges = Int where 0 <= it <= 12
type SmallSize = Int where 1 <= it <= 17
type Sketches = List<Sketch> where it.size <= 6

const town = """
  restaurant Wok
  outline 0,0 15,0 15,15 0,15
  hole 2,2 5,2 5,5 2,5
  restaurant Deli
  outline 0,0 15,0 0,15
  outline 0,0 9,9 0,9
  """

// Only the plain compiler still writes the first one.
type Format = first | current

// Saves the file as "cells".
fn compile(text: Str, max_edges: Size, min_size: Int, format: Format = :current) -> Summary {
  limits = Limits { max_edges, min_size }
  match format {
    :first => {
      plain = plain_compiler.compile(zone_text.parse(text), limits)
      Fs.files["cells"] = plain.file
      Summary { undivided_squares: plain.undivided_squares, file_size: plain.file.size }
    }
    :current => {
      var file = List<u8>()
      summary = compiler.compile(atlas_text.parse(text), limits, bytes => file.extend(bytes))
      expect summary.file_size == file.size
      Fs.files["cells"] = file
      summary
    }
  }
}

test "whatever the limits, a file gives the model's answers" (
  sketches: Sketches,
  max_edges: FewEdges,
  min_size: SmallSize,
) {
  set_time_limit(120s)
  zones = model.zones_of(sketches)
  for format in Format.all {
    _ = compile(model.text_of(zones), max_edges, min_size, format)
    for point in model.all_points() {
      expect look_up("cells", point).restaurants.list() == model.names_at(zones, point)
    }
  }
}

type Addresses = List<(model.Small, model.Small)> where it.size <= 20

test "an open file answers each address as a lookup does, and reads its map only once" (
  sketches: Sketches,
  max_edges: FewEdges,
  addresses: Addresses,
  format: Format,
) {
  _ = compile(model.text_of(model.zones_of(sketches)), max_edges, 1, format)

  var file = CellFile.open("cells")
  opening = file.bytes_read()
  for (x, y) in addresses {
    (alone, before) = (look_up("cells", Point { x, y }), file.bytes_read())
    expect file.restaurants_at(Point { x, y }) == alone.restaurants
    expect opening + file.bytes_read() - before == alone.bytes_read
  }
}

test "a file has the plain compiler's squares, and gives its answers" (_seed: u8) {
  set_time_limit(120s)
  text = samples.any_map()
  zones = zone_text.parse(text)
  map = map_square(zones)
  limits = Limits {
    max_edges: sim.one_of([0, 5, 32, 99, 9999]),
    min_size: max(map.width >> Sim.below(7), 1),
  }

  plain = plain_compiler.compile(zones, limits)
  Fs.files["plain"] = plain.file
  expect compile(text, limits.max_edges, limits.min_size).undivided_squares
    == plain.undivided_squares

  for zone in zones {
    for ring in [zone.outline] + zone.holes {
      edges = ring.edges()
      edge = edges[Sim.below(edges.size)]
      middle = Point { x: (edge.from.x + edge.to.x) / 2, y: (edge.from.y + edge.to.y) / 2 }
      for address in [
        edge.from,
        middle,
        Point { x: edge.from.x, y: map.corner.y + map.width / 2 },
      ] {
        expect look_up("cells", address).restaurants.list()
          == look_up("plain", address).restaurants.list()
      }
    }
  }
}

// With pieces of no size, each neighbourhood's local records are forgotten as soon as it's done.
test "forgetting local records never stores one twice" (_seed: u8) {
  set_time_limit(120s)
  atlas = atlas_text.parse(samples.any_map())
  limits = Limits {
    max_edges: sim.one_of([0, 5, 32]),
    min_size: max(atlas.map_square().width >> 7, 1),
  }

  files = [0, Int.max_value()].map(piece_size => {
    var file = List<u8>()
    _ = compiler.compile(atlas, limits, piece_size, bytes => file.extend(bytes))
    file
  })

  expect files[0] == files[1]
}

test "a map that's a single point serves it" {
  _ = compile("restaurant A\noutline 5,5 5,5 5,5 5,5", each(0, 99), 1)
  expect look_up("cells", Point { x: 5, y: 5 }).restaurants.list() == ["A"]
}

test "a restaurant is named once, even where its zones overlap" {
  _ = compile(town, each(0, 99), 1, each(Format.all))
  expect look_up("cells", Point { x: 1, y: 6 }).restaurants.list() == ["Deli", "Wok"]
}

test "dividing stops at either limit" {
  format = each(Format.all)
  box = "restaurant A\noutline 0,0 15,0 15,15 0,15\n"
  expect compile(box, 4, 1, format).undivided_squares == 1
  expect compile(box, 3, 1, format).undivided_squares == 4
  expect compile(box, 0, 16, format).undivided_squares == 1
  expect compile(box, 0, 8, format).undivided_squares == 4
  expect compile(box, 0, 7, format).undivided_squares == 16

  // Only the corners are divided.
  expect compile(box, 1, 1, format).undivided_squares == 4 * (3 + 3 + 4)

  // A shared edge counts for each zone.
  expect compile(box + box, 7, 1, format).undivided_squares == 4
}

test "thousands of squares with the same lists make a small file" {
  summary = compile("restaurant A\noutline 0,0 1023,0 1023,1023 0,1023", 0, 1, each(Format.all))
  expect summary.undivided_squares > 10_000 and summary.file_size < 2000
}

fn answer_unless_refused(address: Point) -> Answer? {
  look_up("cells", address) catch Unreadable(_) { return none }
}

test "a damaged byte is refused if it's among those counted as read, and harmless if not" {
  size = compile(town, 2, 2, each(Format.all)).file_size
  address = Point { x: each(1, 3, 14, 99), y: 4 }
  answer = look_up("cells", address)

  var refusals = 0
  for at in 0..size {
    Fs.files["cells"][at] ^= 0x10
    if answer_unless_refused(address) is some(given) {
      expect given == answer
    } else {
      refusals += 1
    }

    Fs.files["cells"][at] ^= 0x10
  }

  expect refusals == answer.bytes_read and answer.bytes_read < size / 3
}

fn file_of(text: Str, max_edges: Size) -> List<u8> {
  _ = compile(text, max_edges, 2)
  Fs.files["cells"]
}

const wok = "restaurant Wok\noutline 0,0 4,0 0,4\n"
const pho = "restaurant Pho\noutline 10,10 14,10 10,14\n"

test "a file that begins as another one does is refused" {
  (both, other) = (file_of(wok + pho, 32), file_of(pho, 32))
  for size in source.signature_size + source.stamp_size..=other.size {
    Fs.files["cells"] = other[..size] + both[size..]
    expect answer_unless_refused(Point { x: 1, y: 1 }) is none
  }
}

test "two names that have changed places are refused" {
  file = file_of(wok + pho, 32)
  (first, second) = (file[12..21], file[21..30])
  expect first.contains("Wok") and second.contains("Pho")
  Fs.files["cells"] = concat([file[..12], second, first, file[30..]])
  expect answer_unless_refused(Point { x: 1, y: 1 }) is none
}

// These files are so alike that their records are mostly at the same offsets.
test "a stretch from elsewhere in the file, or from another file, changes no answer" (_seed: u8) {
  set_time_limit(120s)
  (text, max_edges) = sim.one_of([
    (town, 2),
    (town, 3),
    (town.replace("Wok", "Pho"), 2),
    (town.replace("9,9", "9,8"), 2),
    (town.replace("2,2 5,2", "2,2 5,3"), 2),
  ])

  (other, file) = (file_of(text, max_edges), file_of(town, 2))
  addresses = List.filled_by(8, _ => Point { x: Sim.below(16), y: Sim.below(16) })
  answers = addresses.map(address => look_up("cells", address))
  for _ in 0..20 {
    // Vertices take 7 bytes, and names 10.
    to = 1 + Sim.below(file.size - 1)
    from = (to + sim.one_of([0, 0, 7, -7, 10, -10, Sim.below(99)])).clamp(0, other.size)
    size = Sim.below(min(file.size - to, other.size - from) + 1)
    Fs.files["cells"] = concat([file[..to], other[from..from + size], file[to + size..]])
    if Fs.files["cells"] == other { continue }

    for i, address in addresses {
      if answer_unless_refused(address) is some(given) { expect given == answers[i] }
    }
  }
}

test "a file that has lost its end is refused, even for an address off the map" {
  _ = compile(town, 2, 2)
  while Fs.files["cells"].pop() is not none {
    expect answer_unless_refused(Point { x: 99, y: 4 }) is none
  }
}

fn seal_at(file: [u8], at: Int) -> u32 { file.load_le32(source.signature_size) +% u32.wrap(at) }

// Finds each record by its checksum.
fn records_of(file: [u8]) -> List<Link> {
  var links = List<Link>(), at = source.signature_size + source.stamp_size
  for end in at..file.size {
    if end > at and file.le32(end) == crc.crc32c(0, file[at..end]) ^ seal_at(file, at) {
      links.push(Link { at, size: end - at })
      at = end + checksum_size
    }
  }

  expect at == file.size - 1
  links
}

// Puts a number of any magnitude into a record, and makes the checksum right again. Only the map,
// which is last, can change its size.
fn forge(file: [u8], link: Link) -> List<u8> {
  var number = buffer.Buffer {}
  number.make_room(buffer.word_size)
  number.put_number((1 << Sim.below(61)) - Sim.below(2))

  var body = copy file[link.at..link.at + link.size]
  (at, rest) = (Sim.below(body.size), file[link.at + link.size + checksum_size..])
  is_map = rest.size == 1
  replaced = if is_map { (body[at] & 7) + 1 } else { number.size }
  body.replace_range(at, min(at + replaced, body.size), copy number.bytes())
  if not is_map { body.truncate(link.size) }

  checksum = crc.crc32c(0, body) ^ seal_at(file, link.at)
  end: List<u8> = if is_map { [u8(body.size)] } else { copy rest }
  concat([file[..link.at], body, checksum.le_bytes()[..], end])
}

test "whatever its records say, a file is refused or answered, and never crashes" (_seed: u8) {
  set_time_limit(120s)
  file = file_of("{town}\nrestaurant {"Long ".repeat(20)}\noutline 0,0 15,0 0,15", each(8, 99))
  links = records_of(file)
  for _ in 0..50 {
    link = sim.one_of([links[Sim.below(links.size)], links[links.size - 1]])
    Fs.files["cells"] = forge(file, link)
    _ = answer_unless_refused(Point { x: Sim.below(16), y: Sim.below(16) })
  }
}

test "links that go in a circle are refused" {
  _ = compile(town, 99, 1)
  var source = open_stamped("cells"), file = copy Fs.files["cells"]
  map = read_map(edit source)

  // Each entry takes 5 bytes: 1 for its covering list, and 2 each for this size and offset.
  root = Entry { is_divided: true, contents: Link { at: file.size, size: 20 } }
  var writer = Writer.start(file[4..], file.load_le32(8), _ => {})
  writer.output.make_room(4 * layout.largest_entry)
  for _ in 0..4 { layout.put_entry(edit writer.output, root, 1) }
  expect writer.end_unique(0) == root.contents
  writer.flush(bytes => file.extend(bytes))

  Fs.files["cells"] = file
  source = open_stamped("cells")
  expect shapes_at(edit source, MapBody { ..map, root }, Point { x: 5, y: 5 }) fails :damaged
}
