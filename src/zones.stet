// Delivery zones, as their outlines describe them.
import ./geometry { Edge, Point, Square }

// A name is printed on a line of its own, so it can't hold anything that would break that line.
pub type Name = Text where is_name(it)

// A closed shape. Its last vertex is joined to its first.
pub data Ring { vertices: List<Point> } where vertices.size >= 3

// A restaurant can have any number of zones. A zone's holes don't affect the others.
pub data Zone { restaurant: Name, outline: Ring, holes: List<Ring> }

fn is_name(text: Str) -> Bool {
  not text.is_empty() and not text.char_list().any(char => char.is_unsafe_to_print())
}

pub fn Ring.edges(self) -> List<Edge> {
  List.filled_by(@vertices.size, i => Edge {
    from: @vertices[i],
    to: @vertices[if i + 1 < @vertices.size { i + 1 } else { 0 }],
  })
}

// Returns the smallest square that holds every outline.
pub fn map_square(zones: [Zone]) -> Square {
  start = if zones.first() is some(zone) { zone.outline.vertices[0] } else { Point { x: 0, y: 0 } }
  var low = start, high = start
  for zone in zones {
    for vertex in zone.outline.vertices {
      low = Point { x: min(low.x, vertex.x), y: min(low.y, vertex.y) }
      high = Point { x: max(high.x, vertex.x), y: max(high.y, vertex.y) }
    }
  }

  Square.around(low, high)
}
