// Answers for one address, from a cell file in the first format.
import /src/first_format/cells { Cell }
import /src/geometry { Point }
import /src/source { Source, Unreadable }
import ./bodies { MapBody }
import ./records { read_record }

// The file's signature has been read already.
pub fn read_map(edit source: Source) -> MapBody {
  start = records.read_start(edit source)
  bodies.decode_map(read_record(edit source, start))
}

// Returns the restaurants, sorted by name.
pub fn restaurants_at(edit source: Source, map: MapBody, address: Point) -> List<Text> {
  var restaurants = List<Text>()
  if map.square.has(address) {
    for link in read_cell(edit source, map, address).restaurants_at(address) {
      restaurants.push(bodies.decode_name(read_record(edit source, link)))
    }
  }

  restaurants.sorted()
}

// Follows the links down to the undivided square that holds the address.
fn read_cell(edit source: Source, map: MapBody, address: Point) -> Cell {
  require map.square.has(address)
  claim if succeeds { result.square.has(address) }

  var square = map.square, link = map.root
  loop {
    match bodies.decode_square(read_record(edit source, link)) {
      :divided(quarters) => {
        // This also ends the search if the links go in a circle.
        if square.width == 1 { fail Unreadable.damaged }

        quarter = square.quarter_with(address)
        square = square.quarter(quarter)
        link = quarters[quarter]
      }
      :undivided(leaf) => return Cell {
        square,
        covering: bodies.decode_covering(read_record(edit source, leaf.covering)),
        crossing: bodies.decode_crossing(read_record(edit source, leaf.crossing), leaf.corner_bits),
      }
    }
  }
}
