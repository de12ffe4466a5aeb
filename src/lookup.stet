// Answers for one address, from the few records of a cell file that concern it.
import ./bodies { MapBody }
import ./cells { Cell }
import ./geometry { Point }
import ./records { Reader, Unreadable }

pub data Answer { restaurants: List<Text>, bytes_read: Int }

// The restaurants are sorted by name.
pub fn look_up(path: Path, address: Point) -> Answer {
  var reader = Reader.open(path), restaurants = List<Text>()
  map = bodies.decode_map(reader.read_record(reader.read_start()))
  if map.square.has(address) {
    for link in read_cell(edit reader, map, address).restaurants_at(address) {
      restaurants.push(bodies.decode_name(reader.read_record(link)))
    }
  }

  restaurants.sort()
  Answer { restaurants, bytes_read: reader.bytes_read }
}

// Follows the links down to the undivided square that holds the address.
fn read_cell(edit reader: Reader, map: MapBody, address: Point) -> Cell {
  require map.square.has(address)
  claim if succeeds { result.square.has(address) }

  var square = map.square, link = map.root
  loop {
    match bodies.decode_square(reader.read_record(link)) {
      :divided(quarters) => {
        // This also ends the search if the links go in a circle.
        if square.width == 1 { fail Unreadable.damaged }

        quarter = square.quarter_with(address)
        square = square.quarter(quarter)
        link = quarters[quarter]
      }
      :undivided(leaf) => return Cell {
        square,
        covering: bodies.decode_covering(reader.read_record(leaf.covering)),
        crossing: bodies.decode_crossing(reader.read_record(leaf.crossing), leaf.corner_bits),
      }
    }
  }
}
