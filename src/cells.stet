// A cell is what one square of the map has to know to answer for any point in it.
//
// It keeps only the edges that touch its square. For each ring it also keeps whether the square's
// corner is inside, so a point is placed by counting the edges between it and that corner.
import ./geometry { Edge, Point, Quarter, Square }
import ./zones { Ring, Zone, map_square }

pub type RestaurantId = Size

// The part of an outline or a hole that matters in one square.
pub data Piece { encloses_corner: Bool, edges: List<Edge> }

// A zone whose boundary crosses the square.
pub data Crossing { restaurant: RestaurantId, outline: Piece, holes: List<Piece> }

pub data Cell {
  square: Square,
  covering: List<RestaurantId>,  // Each has a zone that covers the whole square.
  crossing: List<Crossing>,
}

pub data Limits { max_edges: Int, min_size: Int } where max_edges >= 0, min_size >= 1

// Returns the cell of the whole map. `restaurants` has the id of each zone's restaurant.
pub fn Cell.of_map(zones: [Zone], restaurants: [RestaurantId]) -> Cell {
  require restaurants.size == zones.size

  square = map_square(zones)
  var cell = Cell { square, covering: [], crossing: [] }
  for i, zone in zones {
    cell.add(Crossing {
      restaurant: restaurants[i],
      outline: Piece.of_ring(zone.outline, square),
      holes: zone.holes.map(hole => Piece.of_ring(hole, square)),
    })
  }

  cell
}

pub fn Cell.quarter(self, quarter: Quarter) -> Cell {
  require @square.width > 1

  square = @square.quarter(quarter)
  var cell = Cell { square, covering: @covering, crossing: [] }
  for zone in @crossing {
    cell.add(Crossing {
      restaurant: zone.restaurant,
      outline: zone.outline.narrowed(@square, square),
      holes: zone.holes.map(hole => hole.narrowed(@square, square)),
    })
  }

  cell
}

pub fn Cell.should_divide(self, limits: Limits) -> Bool {
  @edge_count() > limits.max_edges and @square.width > limits.min_size
}

pub fn Cell.edge_count(self) -> Int {
  @crossing.sum(zone => zone.outline.edges.size + zone.holes.sum(hole => hole.edges.size))
}

// Returns the restaurants that serve a point of this square, in the order of their ids.
pub fn Cell.restaurants_at(self, point: Point) -> List<RestaurantId> {
  require @square.has(point)

  var found = @covering
  for zone in @crossing {
    if zone.serves(@square.corner, point) { found.push(zone.restaurant) }
  }

  found.sort()
  found.dedup()
  found
}

// Adds a zone to the list that it belongs in, or to neither if it misses the square. A ring that
// has no edge here either encloses all of the square or none of it.
fn Cell.add(edit self, take zone: Crossing) {
  if zone.outline.edges.is_empty() and not zone.outline.encloses_corner { return }
  if zone.holes.any(hole => hole.edges.is_empty() and hole.encloses_corner) { return }

  zone.holes.retain(hole => not hole.edges.is_empty())
  if zone.outline.edges.is_empty() and zone.holes.is_empty() {
    @covering.push(zone.restaurant)
  } else {
    @crossing.push(zone)
  }
}

fn Crossing.serves(self, corner: Point, point: Point) -> Bool {
  (@outline.passes_through(point) or @outline.encloses(corner, point))
    and @holes.all(hole => hole.passes_through(point) or not hole.encloses(corner, point))
}

fn Piece.of_ring(ring: Ring, square: Square) -> Piece {
  edges = ring.edges()
  Piece {
    encloses_corner: edges.count(edge => edge.crosses_ray(square.corner)) % 2 == 1,
    edges: edges.filter(edge => edge.touches(square)),
  }
}

fn Piece.narrowed(self, outer: Square, inner: Square) -> Piece {
  Piece {
    encloses_corner: @encloses(outer.corner, inner.corner),
    edges: @edges.filter(edge => edge.touches(inner)),
  }
}

fn Piece.passes_through(self, point: Point) -> Bool { @edges.any(edge => edge.has(point)) }

// The path from the corner stays in the square, so the edges that were left out can't cross it.
fn Piece.encloses(self, corner: Point, point: Point) -> Bool {
  @encloses_corner != (@edges.count(edge => edge.crosses_path(corner, point)) % 2 == 1)
}
