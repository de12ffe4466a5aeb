import leb128
import /src/models/encoding {
  encode_corner_bits, encode_covering, encode_crossing, encode_map, encode_square,
}

test "a map reads back" (corner: Point, level: u8, root: Link) {
  square = Square.at(corner, 1 << (Int(level) % 63)) else return
  expect decode_map(encode_map(MapBody { square, root })) == MapBody { square, root }
}

test "a square reads back" (square: SquareBody) {
  expect decode_square(encode_square(square)) == square
}

test "a covering list reads back as a sorted set" (restaurants: List<Link>) {
  expect decode_covering(encode_covering(restaurants)) == Set.of(restaurants).keys().sorted()
}

test "an edge list reads back" (crossing: List<Crossing>) {
  expect decode_crossing(encode_crossing(crossing), encode_corner_bits(crossing)) == crossing
}

test "an edge list, worked by hand" {
  edge = Edge { from: Point { x: 3, y: -1 }, to: Point { x: 5, y: -1 } }
  crossing = [
    Crossing {
      restaurant: 20,
      outline: Piece { encloses_corner: true, edges: [] },
      holes: [Piece { encloses_corner: false, edges: [edge] }],
    },
  ]
  expect encode_crossing(crossing) == [20, 1, 0, 1, 6, 1, 4, 0]
  expect encode_corner_bits(crossing) == [0b01]
}

test "a body that makes no sense is refused" {
  expect decode_map([0, 0, 3, 20]) fails Unreadable.damaged  // The width isn't a power of two.
  expect decode_map([0, 0, 4, 20, 0]) fails Unreadable.damaged
  expect decode_square([2]) fails Unreadable.damaged
  expect decode_square([0, 20, 20, 20]) fails Unreadable.damaged
  expect decode_covering([0x80]) fails Unreadable.damaged
  expect decode_crossing([20, 0, 0], []) fails Unreadable.damaged
  expect decode_name("two\nlines") fails Unreadable.damaged
}

test "a square or a point that's off the grid is refused" {
  var map = List<u8>()
  leb128.put_zigzag(edit map, each(geometry.highest_coordinate, Int.max_value()))
  map.extend([0, 2, 20])
  expect decode_map(map) fails Unreadable.damaged
}
