// Divides a map of zones into a tree of squares, and lays that tree out in the first file format.
// Only the tests run this. It's the model that src/compiler.stet is compared with.
import /src/first_format/bodies { Leaf, MapBody }
import /src/first_format/cells { Cell }
import /src/first_format/records { Link }
import /src/limits { Limits }
import /src/zones { Zone, map_square }
import ./dividing { is_crowded_and_large, is_well_formed, matches_outlines }
import ./encoding { Writer }

pub data Compiled { file: List<u8>, undivided_squares: Int }

// What a tree is built from. `restaurants` has the id of each zone's restaurant.
data Plan { zones: [Zone], restaurants: [Link], limits: Limits }

// Only the cells on the way to the current square are held at any time.
type Builder { writer: Writer = Writer.new(), undivided_squares: Int = 0 }

// The smaller of the map's width / 4096 and a quarter of the average edge's length, and at least 1.
pub fn default_min_size(zones: [Zone]) -> Int {
  if zones.is_empty() { return 1 }

  lengths = zones
    .flat_map(zone => [zone.outline] + zone.holes)
    .flat_map(ring => ring.edges())
    .map(edge => i128(max((edge.to.x - edge.from.x).abs(), (edge.to.y - edge.from.y).abs())))

  max(min(map_square(zones).width / 4096, Int(lengths.sum() / lengths.size / 4)), 1)
}

pub fn compile(zones: [Zone], limits: Limits) -> Compiled {
  var builder = Builder {}

  // A restaurant's id is the link to its name, so all of its zones have the same one.
  var restaurants = List<Link>()
  for zone in zones { restaurants.push(builder.writer.add(zone.restaurant)) }

  map = dividing.map_cell(zones, restaurants)
  root = builder.add_square(Plan { zones, restaurants, limits }, map)
  start = builder.writer.add(encoding.encode_map(MapBody { square: map.square, root }))
  Builder { writer, undivided_squares, .. } = take builder
  Compiled { file: writer.finish(start), undivided_squares }
}

fn Builder.add_square(edit self, plan: Plan, cell: Cell) -> Link {
  proved require is_right(cell, plan)

  if dividing.should_divide(cell, plan.limits) {
    @add_divided(plan, cell)
  } else {
    @add_undivided(plan, cell)
  }
}

fn Builder.add_divided(edit self, plan: Plan, cell: Cell) -> Link {
  proved require is_right(cell, plan) and is_crowded_and_large(cell, plan.limits)

  var quarters: [Link; 4] = [0; 4]
  for quarter in 0..4 {
    quarters[quarter] = @add_square(plan, dividing.quarter_of(cell, quarter))
  }

  @writer.add(encoding.encode_square(:divided(quarters)))
}

fn Builder.add_undivided(edit self, plan: Plan, cell: Cell) -> Link {
  // Whatever the limits are, each square that's written agrees with the outlines at every point.
  proved require is_right(cell, plan) and not is_crowded_and_large(cell, plan.limits)

  @undivided_squares += 1
  leaf = Leaf {
    covering: @writer.add(encoding.encode_covering(cell.covering)),
    crossing: @writer.add(encoding.encode_crossing(cell.crossing)),
    corner_bits: encoding.encode_corner_bits(cell.crossing),
  }

  @writer.add(encoding.encode_square(:undivided(leaf)))
}

spec fn is_right(cell: Cell, plan: Plan) -> Bool {
  is_well_formed(cell) and matches_outlines(cell, plan.zones, plan.restaurants)
}
