// A cell is what one square of the map has to know to answer for any point in it.
//
// It keeps only the edges that touch its square. For each ring it also keeps whether the square's
// corner is inside, so a point is placed by counting the edges between it and that corner.
//
// Only the first format's compiler and lookup use cells. The fast compiler has patches, and a
// lookup in its files has src/listed_edges.stet.
part proofs/cells

import /src/geometry {
  Edge, Point, Quarter, Square, is_part_of, is_within, lies_on, meets, separates,
}
import /src/limits { Limits }
import /src/zones { Ring, Zone, edges_of, is_enclosed, is_on, map_square, serves }

pub type RestaurantId = Size

// The part of an outline or a hole that matters in one square.
pub data Piece { encloses_corner: Bool, edges: List<Edge> }

// A zone whose boundary crosses the square.
pub data Crossing { restaurant: RestaurantId, outline: Piece, holes: List<Piece> }

pub data Cell {
  square: Square,
  covering: List<RestaurantId>,  // Each has a zone that covers the whole square.
  crossing: List<Crossing>,
}

// Returns the cell of the whole map. `restaurants` has the id of each zone's restaurant.
pub fn Cell.of_map(zones: [Zone], restaurants: [RestaurantId]) -> Cell {
  require restaurants.size == zones.size
  claim is_well_formed(result) and matches_outlines(result, zones, restaurants)
  claim every zone in zones {
    every point: Point {
      if serves(zone, point) { is_within(point, result.square) }
    }
  }

  square = map_square(zones)
  var cell = Cell { square, covering: [], crossing: [] }
  for i, zone in zones {
    invariant every point: Point, id: RestaurantId {
      if is_within(point, square) {
        lists(cell, id, point) == any j in 0..i { restaurants[j] == id and serves(zones[j], point) }
      }
    }

    cell.add(Crossing.of_zone(zone, restaurants[i], square))
  }

  cell
}

pub fn Cell.quarter(self, quarter: Quarter) -> Cell {
  require @square.width > 1
  proved require is_well_formed(self)
  claim result.square == @square.quarter(quarter) and is_well_formed(result)

  // Dividing never changes an answer.
  claim every point: Point, id: RestaurantId {
    if is_within(point, result.square) { lists(result, id, point) == lists(self, id, point) }
  }

  square = @square.quarter(quarter)
  var cell = Cell { square, covering: @covering, crossing: [] }
  for i, zone in @crossing {
    invariant every point: Point, id: RestaurantId {
      if is_within(point, square) {
        lists(cell, id, point)
          == (@covering.has(id) or any j in 0..i {
            @crossing[j].restaurant == id and crossing_serves(@crossing[j], @square, point)
          })
      }
    }

    cell.add(zone.narrowed(@square, square))
  }

  cell
}

pub fn Cell.should_divide(self, limits: Limits) -> Bool {
  claim result == is_crowded_and_large(self, limits)

  @edge_count() > limits.max_edges and @square.width > limits.min_size
}

pub fn Cell.edge_count(self) -> Int {
  @crossing.sum(zone => zone.outline.edges.size + zone.holes.sum(hole => hole.edges.size))
}

// Returns the restaurants that serve a point of this square, in the order of their ids.
pub fn Cell.restaurants_at(self, point: Point) -> List<RestaurantId> {
  require @square.has(point)
  claim every id: RestaurantId { result.has(id) == lists(self, id, point) }
  claim every i in 1..result.size { result[i - 1] < result[i] }

  var found = @covering
  for i, zone in @crossing {
    invariant every id: RestaurantId {
      found.has(id)
        == (@covering.has(id) or any j in 0..i {
          @crossing[j].restaurant == id and crossing_serves(@crossing[j], @square, point)
        })
    }

    if zone.serves(@square, point) { found.push(zone.restaurant) }
  }

  found.sort()
  found.dedup()
  found
}

// Adds a zone to the list that it belongs in, or to neither if it misses the square. A ring that
// has no edge here either encloses all of the square or none of it.
fn Cell.add(edit self, take zone: Crossing) {
  proved require is_well_formed(self) and crossing_fits(zone, @square)
  claim @square == old @square and is_well_formed(self)
  claim every point: Point, id: RestaurantId {
    lists(self, id, point)
      == (lists(old self, id, point)
        or ((old zone).restaurant == id and crossing_serves(old zone, @square, point)))
  }

  if zone.outline.edges.is_empty() and not zone.outline.encloses_corner { return }
  if zone.holes.any(hole => hole.edges.is_empty() and hole.encloses_corner) { return }

  zone.holes.retain(hole => not hole.edges.is_empty())
  if zone.outline.edges.is_empty() and zone.holes.is_empty() {
    @covering.push(zone.restaurant)
  } else {
    @crossing.push(zone)
  }
}

fn Crossing.of_zone(zone: Zone, restaurant: RestaurantId, square: Square) -> Crossing {
  claim result.restaurant == restaurant and crossing_fits(result, square)
  claim every point: Point {
    if is_within(point, square) {
      crossing_serves(result, square, point) == serves(zone, point)
    }
  }

  Crossing {
    restaurant,
    outline: Piece.of_ring(zone.outline, square),
    holes: zone.holes.map(hole => Piece.of_ring(hole, square)),
  }
}

fn Crossing.narrowed(self, outer: Square, inner: Square) -> Crossing {
  proved require is_part_of(inner, outer) and crossing_fits(self, outer)
  claim result.restaurant == @restaurant and crossing_fits(result, inner)
  claim every point: Point {
    if is_within(point, inner) {
      crossing_serves(result, inner, point) == crossing_serves(self, outer, point)
    }
  }

  Crossing {
    restaurant: @restaurant,
    outline: @outline.narrowed(outer, inner),
    holes: @holes.map(hole => hole.narrowed(outer, inner)),
  }
}

fn Crossing.serves(self, square: Square, point: Point) -> Bool {
  claim result == crossing_serves(self, square, point)

  (@outline.passes_through(point) or @outline.encloses(square, point))
    and @holes.all(hole => hole.passes_through(point) or not hole.encloses(square, point))
}

fn Piece.of_ring(ring: Ring, square: Square) -> Piece {
  claim piece_fits(result, square)
  claim every point: Point {
    if is_within(point, square) {
      is_on_piece(point, result) == is_on(point, ring)
        and piece_encloses(result, square, point) == is_enclosed(point, ring)
    }
  }

  edges = ring.edges()
  piece = Piece {
    encloses_corner: edges.count(edge => edge.crosses_ray(square.corner)) % 2 == 1,
    edges: edges.filter(edge => edge.touches(square)),
  }

  proof piece_matches_ring(piece, ring, square)
  piece
}

fn Piece.narrowed(self, outer: Square, inner: Square) -> Piece {
  proved require is_part_of(inner, outer) and piece_fits(self, outer)
  claim piece_fits(result, inner)
  claim every point: Point {
    if is_within(point, inner) {
      is_on_piece(point, result) == is_on_piece(point, self)
        and piece_encloses(result, inner, point) == piece_encloses(self, outer, point)
    }
  }

  piece = Piece {
    encloses_corner: @encloses(outer, inner.corner),
    edges: @edges.filter(edge => edge.touches(inner)),
  }

  proof piece_matches_larger(piece, inner, self, outer)
  piece
}

fn Piece.passes_through(self, point: Point) -> Bool {
  claim result == is_on_piece(point, self)

  @edges.any(edge => edge.has(point))
}

// The path from the corner stays in the square, so the edges that were left out can't cross it.
fn Piece.encloses(self, square: Square, point: Point) -> Bool {
  claim result == piece_encloses(self, square, point)

  @encloses_corner != (@edges.count(edge => edge.crosses_path(square.corner, point)) % 2 == 1)
}

// At every point of its square, the cell lists just the restaurants whose zones serve that point.
pub spec fn matches_outlines(cell: Cell, zones: [Zone], restaurants: [RestaurantId]) -> Bool {
  restaurants.size == zones.size and every point: Point, id: RestaurantId {
    if is_within(point, cell.square) {
      lists(cell, id, point)
        == any i in 0..zones.size { restaurants[i] == id and serves(zones[i], point) }
    }
  }
}

pub spec fn is_crowded_and_large(cell: Cell, limits: Limits) -> Bool {
  outline_edges = cell.crossing.sum(zone => zone.outline.edges.size)
  hole_edges = cell.crossing.sum(zone => zone.holes.sum(hole => hole.edges.size))
  outline_edges + hole_edges > limits.max_edges and cell.square.width > limits.min_size
}

pub spec fn lists(cell: Cell, id: RestaurantId, point: Point) -> Bool {
  cell.covering.has(id) or any zone in cell.crossing {
    zone.restaurant == id and crossing_serves(zone, cell.square, point)
  }
}

pub spec fn is_well_formed(cell: Cell) -> Bool {
  every zone in cell.crossing { crossing_fits(zone, cell.square) }
}

spec fn crossing_serves(zone: Crossing, square: Square, point: Point) -> Bool {
  (is_on_piece(point, zone.outline) or piece_encloses(zone.outline, square, point))
    and every hole in zone.holes {
      is_on_piece(point, hole) or not piece_encloses(hole, square, point)
    }
}

spec fn is_on_piece(point: Point, piece: Piece) -> Bool {
  any edge in piece.edges { lies_on(point, edge) }
}

spec fn piece_encloses(piece: Piece, square: Square, point: Point) -> Bool {
  piece.encloses_corner != crosses_oddly(piece.edges, square.corner, point)
}

spec fn crossing_fits(zone: Crossing, square: Square) -> Bool {
  piece_fits(zone.outline, square) and every hole in zone.holes { piece_fits(hole, square) }
}

// A piece has no edge that misses its square, and no gap: a path between any two points of the
// square tells whether they're on the same side.
spec fn piece_fits(piece: Piece, square: Square) -> Bool {
  opaque
  (every edge in piece.edges { meets(edge, square) }) and every start: Point, end: Point {
    if is_within(start, square) and is_within(end, square) {
      (piece_encloses(piece, square, start) != piece_encloses(piece, square, end))
        == crosses_oddly(piece.edges, start, end)
    }
  }
}

spec fn crosses_oddly(edges: [Edge], start: Point, end: Point) -> Bool {
  edges.count(edge => separates(edge, start, end)) % 2 == 1
}
