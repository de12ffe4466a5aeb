// All of a map's zones, packed into a few flat lists.
//
// A *shape* is an outline with its holes. Zones that are written the same way share one shape, so
// that the work on a border is done once, however many restaurants have it.
part proofs/atlas

import ./geometry { Bounds, Edge, Point, Square, is_within, lies_on, passes_east_of }
import ./text_meaning { Drawn, closed }
import ./vertices { Span, Vertices, is_in_bounds }
import ./zones { Name, Ring, Zone, edges_of, serves }

pub data Shape {
  rings: Span,              // These are indexes of `Atlas.rings`. The outline comes first.
  restaurants: List<Size>,  // There's an index of `Atlas.names` for each zone with this shape.
}

// A ring's last vertex repeats its first. So an edge is named by the index of the vertex that it
// starts from, and ends at the next.
pub data PackedRing { vertices: Span, bounds: Bounds }

pub data Atlas {
  vertices: Vertices = Vertices.new(),
  rings: List<PackedRing> = [],
  shapes: List<Shape> = [],
  names: List<Name> = [],
  has_shared_shapes: Bool = false,

  // A ring's id is its shape's index, followed by this many bits for its place in that shape.
  ring_bits: RingBits = 0,
}

pub type RingBits = Int where 0 <= it <= 56

pub fn Atlas.zone_count(self) -> Int { @shapes.sum(shape => shape.restaurants.size) }

pub fn Atlas.outline(self, shape: Shape) -> PackedRing { @rings[shape.rings.start] }

// Returns the smallest square that holds every outline.
pub fn Atlas.map_square(self) -> Square {
  proved require is_sound(self)

  claim every shape in @shapes {
    @vertices.points.get(@rings[shape.rings.start].vertices.start) is some(first)
      and is_within(first, result)
  }

  // No address that's served is off the map.
  claim every shape in 0..@shapes.size {
    every point: Point {
      if shape_serves(self, shape, point) { is_within(point, result) }
    }
  }

  var bounds = Bounds.of(if @shapes.is_empty() { Point { x: 0, y: 0 } } else { @vertices.at(0) })
  for i, shape in @shapes {
    invariant every earlier in @shapes[..i] {
      bounds.join(@rings[earlier.rings.start].bounds) == bounds
    }

    bounds = bounds.join(@outline(shape).bounds)
  }

  prove every shape in 0..@shapes.size {
    every point: Point {
      if shape_serves(self, shape, point) { is_in_bounds(point, bounds) }
    }
  } by {
    shape_stays_in_bounds(self, shape, point)
  }

  prove every shape in @shapes {
    @vertices.points.get(@rings[shape.rings.start].vertices.start) is some(first)
      and is_in_bounds(first, bounds)
  }

  Square.around(bounds.low, bounds.high)
}

// Puts shapes of about the same size and place next to each other. Those tend to serve the same
// addresses, so a lookup finds their names in a few runs of the file.
pub fn Atlas.sort_shapes(edit self) {
  proved require is_sound(self)
  claim is_sound(self)

  // Nothing else changes.
  claim is_permutation(@shapes, old @shapes)
    and identical(self, Atlas { ..old self, shapes: @shapes })

  map = @map_square()
  shift = max(map.width.trailing_zeros() - curve_levels, 0)
  @shapes.sort_by_int(shape => {
    Bounds { low, high } = @rings[shape.rings.start].bounds
    x = (low.x + (high.x - low.x) / 2 - map.corner.x) >> shift
    y = (low.y + (high.y - low.y) / 2 - map.corner.y) >> shift
    size = ((high.x - low.x) >> shift) + ((high.y - low.y) >> shift)

    // Shapes are in one class if their areas are within about a factor of two.
    ((size * size).bit_width() << (2 * curve_levels)) + place_on_curve(x, y)
  })
}

const curve_levels = 12

// Returns how far along a Hilbert curve a point is.
fn place_on_curve(x: Int, y: Int) -> Int {
  var across = x, up = y, place = 0
  for level in reverse 0..curve_levels {
    (east, north) = ((across >> level) & 1, (up >> level) & 1)
    place = 4 * place + ((3 * east) ^ north)
    if north == 0 { (across, up) = (up ^ -east, across ^ -east) }
  }

  place
}

// Adds a zone whose rings are the last vertices, from `start` on, and end at `ring_ends`. If it has
// the shape that's guessed, it shares that, and its vertices are dropped. Returns its shape.
pub fn Atlas.add_zone(
  edit self,
  restaurant: Size,
  start: Size,
  ring_ends: [Size],
  guess: Size?,
) -> Size {
  proved require is_sound_up_to(self, start) and restaurant < @names.size
  proved require ring_ends.size > 0 and are_closed(@vertices.points, start, ring_ends)
  claim is_sound(self) and @names == old @names

  // Whether or not it's shared, the shape has just these rings, and no other shape changes.
  claim result < @shapes.size
    and outlines_of(self, result) == rings_ending((old @vertices).points, start, ring_ends)
  claim restaurants_of(self, result) == restaurants_of(old self, result) + [restaurant]
  claim @shapes.size == max(old @shapes.size, result + 1) and result <= old @shapes.size
  claim every shape in 0..old @shapes.size {
    outlines_of(self, shape) == outlines_of(old self, shape)
      and (shape == result or restaurants_of(self, shape) == restaurants_of(old self, shape))
  }

  spec before = self
  if guess is some(shape) and @is_repeated(@shapes[shape], start, ring_ends) {
    @vertices.truncate(start)
    @shapes[shape].restaurants.push(restaurant)
    @has_shared_shapes = true
    proof earlier_shapes_stay(before, self, start)
    return shape
  }

  rings = Span { start: @rings.size, end: @rings.size + ring_ends.size }
  for i, end in ring_ends {
    invariant @rings.size == before.rings.size + i and @rings[..before.rings.size] == before.rings

    span = Span { start: if i == 0 { start } else { ring_ends[i - 1] }, end }
    @rings.push(PackedRing { vertices: span, bounds: @vertices.bounds(span) })
  }

  @ring_bits = max(@ring_bits, (ring_ends.size - 1).bit_width())
  @shapes.push(Shape { rings, restaurants: [restaurant] })
  proof new_shape_is_sound(before, self, start, ring_ends)
  @shapes.size - 1
}

fn Atlas.is_repeated(self, shape: Shape, start: Size, ring_ends: [Size]) -> Bool {
  proved require is_sound_up_to(self, start) and @shapes.has(shape)
  proved require are_closed(@vertices.points, start, ring_ends)
  claim if result {
    rings_in(self, shape).map(ring => points_of(ring, @vertices.points))
      == rings_ending(@vertices.points, start, ring_ends)
  }

  rings = @rings[shape.rings.start..shape.rings.end]
  if rings.size != ring_ends.size { return false }

  whole = Span { start: rings[0].vertices.start, end: rings[rings.size - 1].vertices.end }
  for i, ring in rings {
    invariant every j in 0..i { rings[j].vertices.end - whole.start == ring_ends[j] - start }

    if ring.vertices.end - whole.start != ring_ends[i] - start { return false }
  }

  @vertices.repeats(whole, start)
}

// The rest are the terms that claims are stated in.

// What it means for a shape to serve an address. The lemma below ties it to `serves`.
pub spec fn shape_serves(atlas: Atlas, shape: Int, point: Point) -> Bool {
  opaque
  0 <= shape < atlas.shapes.size and every place, ring in outlines_of(atlas, shape) {
    lets_in(edges_along(ring), place > 0, point)
  }
}

pub proof fn shape_serves_as_its_zone_does(atlas: Atlas, shape: Int, zone: Zone, point: Point) {
  require outlines_of(atlas, shape) == [closed(zone.outline)] + zone.holes.map(hole => closed(hole))
  claim shape_serves(atlas, shape, point) == serves(zone, point)

  closing_keeps_edges(zone.outline)
}

pub spec fn lets_in(edges: [Edge], is_hole: Bool, point: Point) -> Bool {
  (any edge in edges { lies_on(point, edge) })
    or (edges.count(edge => passes_east_of(edge, point)) % 2 == 1) != is_hole
}

pub spec fn edges_along(ring: [Point]) -> [Edge] {
  range_list(0, ring.size - 1).map(i => Edge { from: ring[i], to: ring[i + 1] })
}

// The vertices of a shape's outline, and then those of each hole. Each ends with its first again.
pub spec fn outlines_of(atlas: Atlas, shape: Int) -> [List<Point>] {
  found = atlas.shapes.get(shape) else return []
  rings_in(atlas, found).map(ring => points_of(ring, atlas.vertices.points))
}

pub spec fn restaurants_of(atlas: Atlas, shape: Int) -> [Size] {
  if atlas.shapes.get(shape) is some(found) { found.restaurants } else { [] }
}

pub spec fn has_restaurant(atlas: Atlas, shape: Int, name: [u8]) -> Bool {
  any restaurant in restaurants_of(atlas, shape) {
    atlas.names.get(restaurant) is some(own) and own.bytes == name
  }
}

// The atlas has each of these zones, and no other.
pub spec fn has_zones(atlas: Atlas, zones: [Drawn]) -> Bool {
  opaque
  (every zone in zones { has_zone(atlas, zone) }) and every shape in 0..atlas.shapes.size {
    every restaurant in restaurants_of(atlas, shape) {
      zones.has(zone_of(atlas, shape, restaurant))
    }
  }
}

pub spec fn has_zone(atlas: Atlas, zone: Drawn) -> Bool {
  any shape in 0..atlas.shapes.size {
    any restaurant in restaurants_of(atlas, shape) { zone == zone_of(atlas, shape, restaurant) }
  }
}

pub spec fn zone_of(atlas: Atlas, shape: Int, restaurant: Int) -> Drawn {
  Drawn { name: name_of(atlas, restaurant), rings: outlines_of(atlas, shape) }
}

pub spec fn name_of(atlas: Atlas, restaurant: Int) -> [u8] {
  if atlas.names.get(restaurant) is some(name) { name.bytes } else { [] }
}

pub spec fn rings_in(atlas: Atlas, shape: Shape) -> [PackedRing] {
  Span { start, end } = shape.rings
  if start <= end <= atlas.rings.size { atlas.rings[start..end] } else { [] }
}

pub spec fn points_of(ring: PackedRing, points: [Point]) -> [Point] {
  between(points, ring.vertices.start, ring.vertices.end)
}

// The atlas is fit to compile, and has no name twice.
pub spec fn is_finished(atlas: Atlas) -> Bool { is_sound(atlas) and are_distinct(atlas.names) }

pub spec fn are_distinct(names: [Name]) -> Bool {
  every j in 0..names.size {
    every i in 0..j { names[i] != names[j] }
  }
}

pub spec fn is_sound(atlas: Atlas) -> Bool { is_sound_up_to(atlas, atlas.vertices.points.size) }

// The rings take up just the vertices before `end`.
pub spec fn is_sound_up_to(atlas: Atlas, end: Int) -> Bool {
  0 <= end <= atlas.vertices.points.size
    and are_packed(atlas.rings, atlas.vertices.points[..end])
    and are_apart(atlas.shapes)
    and every shape in atlas.shapes {
      shape.rings.start < shape.rings.end <= atlas.rings.size
        and shape.rings.end - shape.rings.start <= 1 << atlas.ring_bits
        and shape.restaurants.size > 0
        and (atlas.has_shared_shapes or shape.restaurants.size == 1)
        and every restaurant in shape.restaurants { restaurant < atlas.names.size }
    }
}

pub spec fn are_packed(rings: [PackedRing], points: [Point]) -> Bool {
  opaque
  points.size == (rings.last()?.vertices.end else 0) and every i, ring in rings {
    is_packed(ring, points)
      and ring.vertices.start == if i == 0 { 0 } else { rings[i - 1].vertices.end }
  }
}

pub spec fn is_packed(ring: PackedRing, points: [Point]) -> Bool {
  Span { start, end } = ring.vertices
  is_closed(points, start, end) and every i in start..end { is_in_bounds(points[i], ring.bounds) }
}

pub spec fn are_apart(shapes: [Shape]) -> Bool {
  every j in 0..shapes.size {
    every i in 0..j {
      shapes[i].rings.end <= shapes[j].rings.start or shapes[j].rings.end <= shapes[i].rings.start
    }
  }
}

pub spec fn is_closed(points: [Point], start: Int, end: Int) -> Bool {
  0 <= start and start + 4 <= end <= points.size and points[start] == points[end - 1]
}

// The points from `start` on are closed rings, which end at `ring_ends`.
pub spec fn are_closed(points: [Point], start: Int, ring_ends: [Size]) -> Bool {
  points.size == ring_start(start, ring_ends, ring_ends.size) and every i, end in ring_ends {
    start <= ring_start(start, ring_ends, i)
      and is_closed(points, ring_start(start, ring_ends, i), end)
  }
}

pub spec fn ring_start(start: Int, ring_ends: [Size], i: Int) -> Int {
  ring_ends.get(i - 1) else start
}

pub spec fn rings_ending(points: [Point], start: Int, ring_ends: [Size]) -> [List<Point>] {
  range_list(0, ring_ends.size)
    .map(i => between(points, ring_start(start, ring_ends, i), ring_start(start, ring_ends, i + 1)))
}

spec fn between(points: [Point], start: Int, end: Int) -> [Point] {
  if 0 <= start <= end <= points.size { points[start..end] } else { [] }
}
