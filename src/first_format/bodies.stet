// Writes and reads the body of each kind of record. FORMAT.md has the layouts.
import cursor { Cursor }
import leb128
import cursor/low_bits
import /src/first_format/cells { Crossing, Piece }
import /src/geometry { Coordinate, Edge, Point, Square, Width }
import /src/source { Unreadable }
import /src/zones { Name }
import ./records { Link }

pub data MapBody { square: Square, root: Link }

// The corner bits belong to the square and not to its edge list, so that squares which the same
// edges cross can share that list, whichever side of the edges their corners are on.
pub data Leaf { covering: Link, crossing: Link, corner_bits: List<u8> }

pub type SquareBody = divided(quarters: [Link; 4]) | undivided(Leaf)

const divided_tag = 0
const undivided_tag = 1

const origin = Point { x: 0, y: 0 }

pub fn encode_map(map: MapBody) -> List<u8> {
  var body = List<u8>()
  put_point(edit body, origin, map.square.corner)
  put_number(edit body, map.square.width)
  put_number(edit body, map.root)
  body
}

pub fn decode_map(body: [u8]) -> MapBody {
  decode(body, (edit input) => {
    corner = read_point(edit input, origin)
    width = Width.of(input.varint()) else fail Unreadable.damaged
    square = Square.at(corner, width) else fail Unreadable.damaged
    MapBody { square, root: input.varint_size() }
  })
}

pub fn encode_square(square: SquareBody) -> List<u8> {
  var body = List<u8>()
  match square {
    :divided(quarters) => {
      body.push(divided_tag)
      for link in quarters { put_number(edit body, link) }
    }
    :undivided(leaf) => {
      body.push(undivided_tag)
      put_number(edit body, leaf.covering)
      put_number(edit body, leaf.crossing)
      body.extend(leaf.corner_bits)
    }
  }

  body
}

pub fn decode_square(body: [u8]) -> SquareBody {
  decode(body, (edit input) => match input.u8() {
    bodies.divided_tag => {
      var quarters: [Link; 4] = [0; 4]
      for edit link in quarters { link = input.varint_size() }
      SquareBody.divided(quarters)
    }
    bodies.undivided_tag => SquareBody.undivided(Leaf {
      covering: input.varint_size(),
      crossing: input.varint_size(),
      corner_bits: copy input.bytes(input.remaining()),
    })
    else => fail Unreadable.damaged
  })
}

// Sorting makes the steps small, and gives equal sets of restaurants equal bodies.
pub fn encode_covering(take restaurants: List<Link>) -> List<u8> {
  restaurants.sort()
  restaurants.dedup()

  var body = List<u8>(), previous = 0
  for link in restaurants {
    put_number(edit body, link - previous)
    previous = link
  }

  body
}

pub fn decode_covering(body: [u8]) -> List<Link> {
  decode(body, (edit input) => {
    var restaurants = List<Link>(), link: Link = 0
    while not input.is_at_end() {
      link = Link.of(link + input.varint_size()) else fail Unreadable.damaged
      restaurants.push(link)
    }

    restaurants
  })
}

pub fn encode_crossing(crossing: [Crossing]) -> List<u8> {
  var body = List<u8>(), previous = origin
  for zone in crossing {
    put_number(edit body, zone.restaurant)
    put_number(edit body, zone.holes.size)
    put_edges(edit body, edit previous, zone.outline.edges)
    for hole in zone.holes { put_edges(edit body, edit previous, hole.edges) }
  }

  body
}

pub fn encode_corner_bits(crossing: [Crossing]) -> List<u8> {
  var bits = low_bits.Writer.new()
  for zone in crossing {
    bits.put(Int(zone.outline.encloses_corner), 1)
    for hole in zone.holes { bits.put(Int(hole.encloses_corner), 1) }
  }

  bits.finish()
}

pub fn decode_crossing(body: [u8], corner_bits: [u8]) -> List<Crossing> {
  decode(body, (edit input) => {
    var crossing = List<Crossing>(), bits = low_bits.reader(corner_bits), previous = origin
    while not input.is_at_end() {
      restaurant = input.varint_size()
      hole_count = input.varint_size()
      outline = read_piece(edit input, edit bits, edit previous)
      var holes = List<Piece>()
      for _ in 0..hole_count { holes.push(read_piece(edit input, edit bits, edit previous)) }
      crossing.push(Crossing { restaurant, outline, holes })
    }

    crossing
  })
}

pub fn decode_name(body: [u8]) -> Name {
  text = body.utf8() else fail Unreadable.damaged
  Name.of(text) else fail Unreadable.damaged
}

// Runs `parse`, which has to use up the whole body.
fn decode<T>(body: [u8], parse: fn(edit Cursor) -> T fails cursor.Error | Unreadable) -> T {
  var input = cursor.new(body)
  value = parse(edit input) catch cursor.Error(_) { fail Unreadable.damaged }
  if not input.is_at_end() { fail Unreadable.damaged }

  value
}

fn put_number(edit body: List<u8>, number: Int) { leb128.put(edit body, u64(number)) }

fn put_edges(edit body: List<u8>, edit previous: Point, edges: [Edge]) {
  put_number(edit body, edges.size)
  for edge in edges {
    put_point(edit body, previous, edge.from)
    put_point(edit body, edge.from, edge.to)
    previous = edge.to
  }
}

fn read_piece(edit input: Cursor, edit bits: low_bits.Reader, edit previous: Point) -> Piece {
  var edges = List<Edge>()
  for _ in 0..input.varint_size() {
    from = read_point(edit input, previous)
    previous = read_point(edit input, from)
    edges.push(Edge { from, to: previous })
  }

  Piece { encloses_corner: bits.unsigned(1) == 1, edges }
}

fn put_point(edit body: List<u8>, previous: Point, point: Point) {
  leb128.put_zigzag(edit body, point.x - previous.x)
  leb128.put_zigzag(edit body, point.y - previous.y)
}

fn read_point(edit input: Cursor, previous: Point) -> Point {
  Point { x: read_coordinate(edit input, previous.x), y: read_coordinate(edit input, previous.y) }
}

fn read_coordinate(edit input: Cursor, previous: Int) -> Coordinate {
  sum = previous.checked_add(input.zigzag_varint()) else fail Unreadable.damaged
  Coordinate.of(sum) else fail Unreadable.damaged
}
