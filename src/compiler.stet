// Divides a map of zones into a tree of squares, and lays that tree out as a cell file.
import ./bodies { Leaf, MapBody }
import ./cells { Cell, Limits }
import ./records { Link, Writer }
import ./zones { Zone, map_square }

pub data Compiled { file: List<u8>, undivided_squares: Int }

// Only the cells on the way to the current square are held at any time.
type Builder { limits: Limits, writer: Writer = Writer.new(), undivided_squares: Int = 0 }

// Where many zones share a border, no amount of dividing separates their edges, so all of that
// border is cut into squares of the minimum size. Tying that size to the map keeps their number
// down, whatever the grid's unit is.
pub fn default_min_size(zones: [Zone]) -> Int { max(map_square(zones).width / 4096, 1) }

pub fn compile(zones: [Zone], limits: Limits) -> Compiled {
  var builder = Builder { limits }

  // A restaurant's id is the link to its name, so all of its zones have the same one.
  var restaurants = List<Link>()
  for zone in zones { restaurants.push(builder.writer.add(zone.restaurant)) }

  map = Cell.of_map(zones, restaurants)
  root = builder.add_square(map)
  start = builder.writer.add(bodies.encode_map(MapBody { square: map.square, root }))
  Builder { writer, undivided_squares, .. } = take builder
  Compiled { file: writer.finish(start), undivided_squares }
}

fn Builder.add_square(edit self, cell: Cell) -> Link {
  if cell.should_divide(@limits) { @add_divided(cell) } else { @add_undivided(cell) }
}

fn Builder.add_divided(edit self, cell: Cell) -> Link {
  var quarters: [Link; 4] = [0; 4]
  for quarter in 0..4 { quarters[quarter] = @add_square(cell.quarter(quarter)) }
  @writer.add(bodies.encode_square(:divided(quarters)))
}

fn Builder.add_undivided(edit self, cell: Cell) -> Link {
  @undivided_squares += 1
  leaf = Leaf {
    covering: @writer.add(bodies.encode_covering(cell.covering)),
    crossing: @writer.add(bodies.encode_crossing(cell.crossing)),
    corner_bits: bodies.encode_corner_bits(cell.crossing),
  }

  @writer.add(bodies.encode_square(:undivided(leaf)))
}
