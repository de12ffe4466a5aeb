// All of a map's zones, packed into a few flat lists.
//
// A *shape* is an outline with its holes. Zones that are written the same way share one shape, so
// that the work on a border is done once, however many restaurants have it.
import ./geometry { Bounds, Point, Square }
import ./vertices { Span, Vertices }
import ./zones { Name }

pub data Shape {
  rings: Span,              // These are indexes of `Atlas.rings`. The outline comes first.
  restaurants: List<Size>,  // There's an index of `Atlas.names` for each zone with this shape.
}

// A ring's last vertex repeats its first. So an edge is named by the index of the vertex that it
// starts from, and ends at the next.
pub data PackedRing { vertices: Span, bounds: Bounds }

pub data Atlas {
  vertices: Vertices = Vertices.new(),
  rings: List<PackedRing> = [],
  shapes: List<Shape> = [],
  names: List<Name> = [],
  has_shared_shapes: Bool = false,

  // A ring's id is its shape's index, followed by this many bits for its place in that shape.
  ring_bits: RingBits = 0,
}

pub type RingBits = Int where 0 <= it <= 56

pub fn Atlas.zone_count(self) -> Int { @shapes.sum(shape => shape.restaurants.size) }

pub fn Atlas.outline(self, shape: Shape) -> PackedRing { @rings[shape.rings.start] }

// Returns the smallest square that holds every outline.
pub fn Atlas.map_square(self) -> Square {
  var bounds = Bounds.of(if @shapes.is_empty() { Point { x: 0, y: 0 } } else { @vertices.at(0) })
  for shape in @shapes { bounds = bounds.join(@outline(shape).bounds) }
  Square.around(bounds.low, bounds.high)
}

// Puts shapes of about the same size and place next to each other. Those tend to serve the same
// addresses, so a lookup finds their names in a few runs of the file.
pub fn Atlas.sort_shapes(edit self) {
  map = @map_square()
  shift = max(map.width.trailing_zeros() - curve_levels, 0)
  @shapes.sort_by_int(shape => {
    Bounds { low, high } = @rings[shape.rings.start].bounds
    x = (low.x + (high.x - low.x) / 2 - map.corner.x) >> shift
    y = (low.y + (high.y - low.y) / 2 - map.corner.y) >> shift
    size = ((high.x - low.x) >> shift) + ((high.y - low.y) >> shift)

    // Shapes are in one class if their areas are within about a factor of two.
    ((size * size).bit_width() << (2 * curve_levels)) + place_on_curve(x, y)
  })
}

const curve_levels = 12

// Returns how far along a Hilbert curve a point is.
fn place_on_curve(x: Int, y: Int) -> Int {
  var across = x, up = y, place = 0
  for level in reverse 0..curve_levels {
    (east, north) = ((across >> level) & 1, (up >> level) & 1)
    place = 4 * place + ((3 * east) ^ north)
    if north == 0 { (across, up) = (up ^ -east, across ^ -east) }
  }

  place
}

// Adds a zone whose rings are the last vertices, from `start` on, and end at `ring_ends`. If it has
// the shape that's guessed, it shares that, and its vertices are dropped. Returns its shape.
pub fn Atlas.add_zone(
  edit self,
  restaurant: Size,
  start: Size,
  ring_ends: [Size],
  guess: Size?,
) -> Size {
  if guess is some(shape) and @is_repeated(@shapes[shape], start, ring_ends) {
    @vertices.truncate(start)
    @shapes[shape].restaurants.push(restaurant)
    @has_shared_shapes = true
    return shape
  }

  rings = Span { start: @rings.size, end: @rings.size + ring_ends.size }
  for i, end in ring_ends {
    span = Span { start: if i == 0 { start } else { ring_ends[i - 1] }, end }
    @rings.push(PackedRing { vertices: span, bounds: @vertices.bounds(span) })
  }

  @ring_bits = max(@ring_bits, (ring_ends.size - 1).bit_width())
  @shapes.push(Shape { rings, restaurants: [restaurant] })
  @shapes.size - 1
}

fn Atlas.is_repeated(self, shape: Shape, start: Size, ring_ends: [Size]) -> Bool {
  rings = @rings[shape.rings.start..shape.rings.end]
  if rings.size != ring_ends.size { return false }

  whole = Span { start: rings[0].vertices.start, end: rings[rings.size - 1].vertices.end }
  for i, ring in rings {
    if ring.vertices.end - whole.start != ring_ends[i] - start { return false }
  }

  @vertices.repeats(whole, start)
}
