type SmallSize = Int where 1 <= it <= 1000
data Sketch { covering: SmallSize?, size: SmallSize?, at: Size, is_divided: Bool, bits: Number }

// Returns an entry as a compile could write it, for edges that take two bytes each.
fn entry_of(sketch: Sketch) -> Entry {
  covering = if sketch.covering is some(size) {
    Link { at: sketch.at, size }
  } else {
    records.empty
  }

  size = sketch.size else return Entry { covering }
  entry = Entry { covering, is_divided: sketch.is_divided, contents: Link { at: sketch.at, size } }
  if sketch.is_divided { return entry }
  if size <= 2 * most_inline_bits { return Entry { ..entry, inline_bits: sketch.bits } }
  Entry { ..entry, linked_bits: Link { at: sketch.at / 2, size: size / 16 } }
}

fn encoded_map(corner: Point, level: u8, root: Sketch) -> (MapBody, List<u8>)? {
  table = Table { first: Link { at: root.at, size: 9 }, count: 1000 }
  map = MapBody {
    at: root.at,
    square: try Square.at(corner, 1 << (Int(level) % 63)),
    names: Table { ..table, count: 7 },
    vertices: VertexTable { table, lowest: corner, coordinate_size: 3, ring_bits: 4 },
    root: entry_of(root),
  }

  var buffer = Buffer {}
  put_map(edit buffer, map)
  (map, copy buffer.bytes())
}

test "a divided square reads back" (sketches: [Sketch; 4]) {
  var buffer = Buffer {}
  put_quarters(
    edit buffer,
    [entry_of(sketches[0]), entry_of(sketches[1]), entry_of(sketches[2]), entry_of(sketches[3])],
    2,
  )
  expect decode_quarters(buffer.bytes(), 2)[..] == sketches.map(sketch => entry_of(sketch))
}

test "a map reads back, and its size fits in a byte" (corner: Point, level: u8, root: Sketch) {
  (map, body) = encoded_map(corner, level, root) else return
  expect decode_map(body) == map and body.size < 256
  expect decode_map(body[..body.size - 1]) fails Unreadable.damaged
  expect decode_map(body + [0]) fails Unreadable.damaged
}

test "a map with any byte changed is read or refused, without a panic" (at: u8, byte: u8) {
  root = Sketch { covering: 1, size: 1, at: 8, is_divided: false, bits: 0 }
  (_, body) = encoded_map(Point { x: 0, y: 0 }, 4, root) else panic("it's on the grid")
  var changed = copy body
  changed[Int(at) % body.size] = byte
  _ = decode_map(changed) catch reason {
    expect reason == :damaged
    return
  }
}

test "a square or a list that makes no sense is refused" {
  var ids = List<Size>()
  expect decode_quarters([0; 7], 1) fails Unreadable.damaged
  expect decode_quarters([0; 9], 1) fails Unreadable.damaged
  expect decode_ids([1, 0, 2], 2, edit ids) fails Unreadable.damaged
}
