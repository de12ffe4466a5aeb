// Small generated maps, and a slow, plain answer for them that shares no logic with the program.
import /src/geometry { Point }
import /src/zones { Ring, Zone }

// On a grid this small, edges often overlap, repeat, have no length or run along a square's side.
pub type Small = Int where -3 <= it <= 9
pub data Shape { a: (Small, Small), b: (Small, Small), c: (Small, Small), more: [(Small, Small)] }
pub type Owner = wok | deli | taqueria
pub data Sketch { owner: Owner, outline: Shape, holes: List<Shape> }

pub fn zones_of(sketches: [Sketch]) -> List<Zone> {
  sketches.map(sketch => Zone {
    restaurant: sketch.owner.name,
    outline: ring_of(sketch.outline),
    holes: sketch.holes.map(hole => ring_of(hole)),
  })
}

// Each ring is closed, since the text's reader drops a last point that repeats the first.
pub fn text_of(zones: [Zone]) -> Text {
  var text = ""
  for zone in zones {
    text.add("restaurant {zone.restaurant}\n")
    for i, ring in [zone.outline] + zone.holes {
      points = (ring.vertices + [ring.vertices[0]]).map(point => "{point.x},{point.y}")
      text.add("{if i == 0 { "outline" } else { "hole" }} {points.join(" ")}\n")
    }
  }

  text
}

fn ring_of(shape: Shape) -> Ring {
  var pairs: List<(Small, Small)> = [shape.a, shape.b, shape.c]
  pairs.extend(shape.more)
  Ring { vertices: pairs.map(((x, y)) => Point { x, y }) }
}

// Every point that a sketch can use, and a margin around them.
pub fn all_points() -> List<Point> {
  var points = List<Point>()
  for x in -4..=10 {
    for y in -4..=10 { points.push(Point { x, y }) }
  }

  points
}

pub fn names_at(zones: [Zone], point: Point) -> List<Text> {
  var names = List<Text>()
  for zone in zones {
    is_in_hole = zone.holes.any(hole => place(hole, point) == :inside)
    if place(zone.outline, point) != :outside and not is_in_hole {
      names.push_unique(zone.restaurant)
    }
  }

  names.sorted()
}

type Place = inside | boundary | outside

// This casts a ray so steep that it meets no other grid point of a small map, and so no vertex.
fn place(ring: Ring, point: Point) -> Place {
  var is_inside = false
  for i, vertex in ring.vertices {
    next = ring.vertices[(i + 1) % ring.vertices.size]
    (ax, ay) = (vertex.x - point.x, vertex.y - point.y)
    (bx, by) = (next.x - point.x, next.y - point.y)
    area = ax * by - ay * bx
    if area == 0 and ax * bx + ay * by <= 0 { return :boundary }

    (a_side, b_side) = ((ax * 1000 - ay).sign(), (bx * 1000 - by).sign())
    if a_side != b_side and area.sign() == a_side { is_inside = not is_inside }
  }

  if is_inside { :inside } else { :outside }
}
