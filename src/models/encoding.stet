// Writes the first format's bodies and records, as src/first_format/FORMAT.md lays them out.
// Only the tests run this, for the plain compiler and to try that format's reader.
import crc
import leb128
import cursor/low_bits
import /src/first_format/bodies { MapBody, SquareBody, divided_tag, origin, undivided_tag }
import /src/first_format/cells { Crossing }
import /src/first_format/records { Link, header_size, signature, smallest_record }
import /src/geometry { Edge, Point }

pub fn encode_map(map: MapBody) -> List<u8> {
  var body = List<u8>()
  put_point(edit body, origin, map.square.corner)
  put_number(edit body, map.square.width)
  put_number(edit body, map.root)
  body
}

pub fn encode_square(square: SquareBody) -> List<u8> {
  var body = List<u8>()
  match square {
    :divided(quarters) => {
      body.push(divided_tag)
      for link in quarters { put_number(edit body, link) }
    }
    :undivided(leaf) => {
      body.push(undivided_tag)
      put_number(edit body, leaf.covering)
      put_number(edit body, leaf.crossing)
      body.extend(leaf.corner_bits)
    }
  }

  body
}

// Sorting makes the steps small, and gives equal sets of restaurants equal bodies.
pub fn encode_covering(take restaurants: List<Link>) -> List<u8> {
  restaurants.sort()
  restaurants.dedup()

  var body = List<u8>(), previous = 0
  for link in restaurants {
    put_number(edit body, link - previous)
    previous = link
  }

  body
}

pub fn encode_crossing(crossing: [Crossing]) -> List<u8> {
  var body = List<u8>(), previous = origin
  for zone in crossing {
    put_number(edit body, zone.restaurant)
    put_number(edit body, zone.holes.size)
    put_edges(edit body, edit previous, zone.outline.edges)
    for hole in zone.holes { put_edges(edit body, edit previous, hole.edges) }
  }

  body
}

pub fn encode_corner_bits(crossing: [Crossing]) -> List<u8> {
  var bits = low_bits.Writer.new()
  for zone in crossing {
    bits.put(Int(zone.outline.encloses_corner), 1)
    for hole in zone.holes { bits.put(Int(hole.encloses_corner), 1) }
  }

  bits.finish()
}

fn put_number(edit body: List<u8>, number: Int) { leb128.put(edit body, u64(number)) }

fn put_edges(edit body: List<u8>, edit previous: Point, edges: [Edge]) {
  put_number(edit body, edges.size)
  for edge in edges {
    put_point(edit body, previous, edge.from)
    put_point(edit body, edge.from, edge.to)
    previous = edge.to
  }
}

fn put_point(edit body: List<u8>, previous: Point, point: Point) {
  leb128.put_zigzag(edit body, point.x - previous.x)
  leb128.put_zigzag(edit body, point.y - previous.y)
}

pub type Writer {
  output: List<u8> = List.filled(header_size, u8(0)),
  links: Map<List<u8>, Link> = Map(),
}

pub fn Writer.new() -> Writer { Writer {} }

// Returns the link to a record with this body, which is only written if there isn't one yet.
pub fn Writer.add(edit self, body: [u8]) -> Link {
  require body.size < 1 << (7 * smallest_record)

  if @links.get(body) is some(link) { return link }

  link = @output.size
  leb128.put(edit @output, u64(body.size))
  @output.extend(body)
  @output.put_le32(crc.crc32(0, @output[link..]))
  @links[copy body] = link
  link
}

// Returns the file, with a header that links to the record that a reader should start from.
pub fn Writer.finish(take self, start: Link) -> List<u8> {
  var header = copy signature.bytes
  header.put_le64(u64(start))
  header.put_le32(crc.crc32(0, header))
  @output[..header_size].copy_from(header)
  take @output
}
