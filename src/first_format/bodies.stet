// Reads the body of each kind of record. FORMAT.md has the layouts.
import cursor { Cursor }
import cursor/low_bits
import /src/first_format/cells { Crossing, Piece }
import /src/geometry { Coordinate, Edge, Point, Square, Width }
import /src/source { Unreadable }
import /src/zones { Name }
import ./records { Link }

pub data MapBody { square: Square, root: Link }

// The corner bits belong to the square and not to its edge list, so that squares which the same
// edges cross can share that list, whichever side of the edges their corners are on.
pub data Leaf { covering: Link, crossing: Link, corner_bits: List<u8> }

pub type SquareBody = divided(quarters: [Link; 4]) | undivided(Leaf)

pub const divided_tag = 0
pub const undivided_tag = 1

pub const origin = Point { x: 0, y: 0 }

pub fn decode_map(body: [u8]) -> MapBody {
  decode(body, (edit input) => {
    corner = read_point(edit input, origin)
    width = Width.of(input.varint()) else fail Unreadable.damaged
    square = Square.at(corner, width) else fail Unreadable.damaged
    MapBody { square, root: input.varint_size() }
  })
}

pub fn decode_square(body: [u8]) -> SquareBody {
  decode(body, (edit input) => match input.u8() {
    bodies.divided_tag => {
      var quarters: [Link; 4] = [0; 4]
      for edit link in quarters { link = input.varint_size() }
      SquareBody.divided(quarters)
    }
    bodies.undivided_tag => SquareBody.undivided(Leaf {
      covering: input.varint_size(),
      crossing: input.varint_size(),
      corner_bits: copy input.bytes(input.remaining()),
    })
    else => fail Unreadable.damaged
  })
}

pub fn decode_covering(body: [u8]) -> List<Link> {
  decode(body, (edit input) => {
    var restaurants = List<Link>(), link: Link = 0
    while not input.is_at_end() {
      link = Link.of(link + input.varint_size()) else fail Unreadable.damaged
      restaurants.push(link)
    }

    restaurants
  })
}

pub fn decode_crossing(body: [u8], corner_bits: [u8]) -> List<Crossing> {
  decode(body, (edit input) => {
    var crossing = List<Crossing>(), bits = low_bits.reader(corner_bits), previous = origin
    while not input.is_at_end() {
      restaurant = input.varint_size()
      hole_count = input.varint_size()
      outline = read_piece(edit input, edit bits, edit previous)
      var holes = List<Piece>()
      for _ in 0..hole_count { holes.push(read_piece(edit input, edit bits, edit previous)) }
      crossing.push(Crossing { restaurant, outline, holes })
    }

    crossing
  })
}

pub fn decode_name(body: [u8]) -> Name {
  text = body.utf8() else fail Unreadable.damaged
  Name.of(text) else fail Unreadable.damaged
}

// Runs `parse`, which has to use up the whole body.
fn decode<T>(body: [u8], parse: fn(edit Cursor) -> T fails cursor.Error | Unreadable) -> T {
  var input = cursor.new(body)
  value = parse(edit input) catch cursor.Error(_) { fail Unreadable.damaged }
  if not input.is_at_end() { fail Unreadable.damaged }

  value
}

fn read_piece(edit input: Cursor, edit bits: low_bits.Reader, edit previous: Point) -> Piece {
  var edges = List<Edge>()
  for _ in 0..input.varint_size() {
    from = read_point(edit input, previous)
    previous = read_point(edit input, from)
    edges.push(Edge { from, to: previous })
  }

  Piece { encloses_corner: bits.unsigned(1) == 1, edges }
}

fn read_point(edit input: Cursor, previous: Point) -> Point {
  Point { x: read_coordinate(edit input, previous.x), y: read_coordinate(edit input, previous.y) }
}

fn read_coordinate(edit input: Cursor, previous: Int) -> Coordinate {
  sum = previous.checked_add(input.zigzag_varint()) else fail Unreadable.damaged
  Coordinate.of(sum) else fail Unreadable.damaged
}
