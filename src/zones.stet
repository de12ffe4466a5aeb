// Delivery zones, as their outlines describe them.
part proofs/zones

import ./geometry {
  Edge, Point, Square, is_within, lies_between_rays, lies_on, passes_east_of, separates,
}

// A name is printed on a line of its own, so it can't hold anything that would break that line.
pub type Name = Text where is_name(it)

// A closed shape. Its last vertex is joined to its first.
pub data Ring { vertices: List<Point> } where vertices.size >= 3

// A restaurant can have any number of zones. A zone's holes don't affect the others.
pub data Zone { restaurant: Name, outline: Ring, holes: List<Ring> }

const printable_ascii = ascii_set_where(byte => byte is ' '..='~')

pub fn is_name(text: Str) -> Bool {
  claim if result { text.size > 0 }

  for char in text[text.skip(0, printable_ascii)..].chars {
    if char.is_unsafe_to_print() { return false }
  }

  not text.is_empty()
}

pub fn Ring.edges(self) -> List<Edge> {
  claim result == edges_of(self)

  List.filled_by(@vertices.size, i => Edge {
    from: @vertices[i],
    to: @vertices[if i + 1 < @vertices.size { i + 1 } else { 0 }],
  })
}

// Returns the smallest square that holds every outline.
pub fn map_square(zones: [Zone]) -> Square {
  // No address that's served is off the map.
  claim every zone in zones {
    every point: Point {
      if serves(zone, point) { is_within(point, result) }
    }
  }

  start = if zones.first() is some(zone) { zone.outline.vertices[0] } else { Point { x: 0, y: 0 } }
  var low = start, high = start
  for i, zone in zones {
    for vertex in zone.outline.vertices {
      invariant every done in zones[..i] { fit_in_box(done.outline.vertices, low, high) }

      low = Point { x: min(low.x, vertex.x), y: min(low.y, vertex.y) }
      high = Point { x: max(high.x, vertex.x), y: max(high.y, vertex.y) }
    }
  }

  prove every zone in zones {
    every point: Point {
      if serves(zone, point) { low.x <= point.x <= high.x and low.y <= point.y <= high.y }
    }
  } by {
    ring_stays_in_box(zone.outline, low, high, point)
  }

  Square.around(low, high)
}

// What it means for a zone to serve an address. Lookups are proved against this.
pub spec fn serves(zone: Zone, point: Point) -> Bool {
  (is_on(point, zone.outline) or is_enclosed(point, zone.outline))
    and every hole in zone.holes { is_on(point, hole) or not is_enclosed(point, hole) }
}

pub spec fn is_on(point: Point, ring: Ring) -> Bool {
  any edge in edges_of(ring) { lies_on(point, edge) }
}

pub spec fn is_enclosed(point: Point, ring: Ring) -> Bool {
  edges_of(ring).count(edge => passes_east_of(edge, point)) % 2 == 1
}

pub spec fn edges_of(ring: Ring) -> [Edge] {
  size = ring.vertices.size
  range_list(0, size).map(i => Edge { from: ring.vertices[i], to: ring.vertices[(i + 1) % size] })
}

// This checks `serves` itself, on a shape where the right answer needs no geometry. No courier is
// sent into the park, and nobody else in the district is turned away, even on a fence.
pub proof fn district_with_a_park(
  zone: Zone,
  district: (Point, Point),
  park: (Point, Point),
  point: Point,
) {
  require is_box(zone.outline, district.0, district.1)
  require zone.holes.size == 1 and is_box(zone.holes[0], park.0, park.1)

  spec is_in_district =
    district.0.x <= point.x <= district.1.x and district.0.y <= point.y <= district.1.y
  spec is_in_park = park.0.x < point.x < park.1.x and park.0.y < point.y < park.1.y
  claim serves(zone, point) == (is_in_district and not is_in_park)

  box_sides(zone.outline, district.0, district.1, point)
  box_sides(zone.holes[0], park.0, park.1, point)
}

spec fn is_box(ring: Ring, low: Point, high: Point) -> Bool {
  low.x < high.x
    and low.y < high.y
    and ring.vertices == [low, Point { x: high.x, y: low.y }, high, Point { x: low.x, y: high.y }]
}
