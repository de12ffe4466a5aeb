// Makes the cell of a whole map, and divides a cell into quarters.
// Only the tests run this, in the plain compiler and to compare src/patches.stet with.
part proofs/dividing

import /src/first_format/cells {
  Cell, Crossing, Piece, RestaurantId, crosses_oddly, crossing_serves, is_on_piece, lists,
  piece_encloses,
}
import /src/geometry {
  Edge, Point, Quarter, Square, is_part_of, is_within, lies_on, meets, separates,
}
import /src/limits { Limits }
import /src/zones { Ring, Zone, edges_of, is_enclosed, is_on, map_square, serves }

// Returns the cell of the whole map. `restaurants` has the id of each zone's restaurant.
pub fn map_cell(zones: [Zone], restaurants: [RestaurantId]) -> Cell {
  require restaurants.size == zones.size
  claim is_well_formed(result) and matches_outlines(result, zones, restaurants)
  claim every zone in zones {
    every point: Point {
      if serves(zone, point) { is_within(point, result.square) }
    }
  }

  square = map_square(zones)
  var cell = Cell { square, covering: [], crossing: [] }
  for i, zone in zones {
    invariant every point: Point, id: RestaurantId {
      if is_within(point, square) {
        lists(cell, id, point) == any j in 0..i { restaurants[j] == id and serves(zones[j], point) }
      }
    }

    add_zone(edit cell, crossing_of(zone, restaurants[i], square))
  }

  cell
}

pub fn quarter_of(cell: Cell, quarter: Quarter) -> Cell {
  require cell.square.width > 1
  proved require is_well_formed(cell)
  claim result.square == cell.square.quarter(quarter) and is_well_formed(result)

  // Dividing never changes an answer.
  claim every point: Point, id: RestaurantId {
    if is_within(point, result.square) { lists(result, id, point) == lists(cell, id, point) }
  }

  square = cell.square.quarter(quarter)
  var inner = Cell { square, covering: cell.covering, crossing: [] }
  for i, zone in cell.crossing {
    invariant every point: Point, id: RestaurantId {
      if is_within(point, square) {
        lists(inner, id, point)
          == (cell.covering.has(id) or any j in 0..i {
            cell.crossing[j].restaurant == id
              and crossing_serves(cell.crossing[j], cell.square, point)
          })
      }
    }

    add_zone(edit inner, narrowed_crossing(zone, cell.square, square))
  }

  inner
}

pub fn should_divide(cell: Cell, limits: Limits) -> Bool {
  claim result == is_crowded_and_large(cell, limits)

  edge_count(cell) > limits.max_edges and cell.square.width > limits.min_size
}

pub fn edge_count(cell: Cell) -> Int {
  cell.crossing.sum(zone => zone.outline.edges.size + zone.holes.sum(hole => hole.edges.size))
}

// Adds a zone to the list that it belongs in, or to neither if it misses the square. A ring that
// has no edge here either encloses all of the square or none of it.
fn add_zone(edit cell: Cell, take zone: Crossing) {
  proved require is_well_formed(cell) and crossing_fits(zone, cell.square)
  claim cell.square == old cell.square and is_well_formed(cell)
  claim every point: Point, id: RestaurantId {
    lists(cell, id, point)
      == (lists(old cell, id, point)
        or ((old zone).restaurant == id and crossing_serves(old zone, cell.square, point)))
  }

  if zone.outline.edges.is_empty() and not zone.outline.encloses_corner { return }
  if zone.holes.any(hole => hole.edges.is_empty() and hole.encloses_corner) { return }

  zone.holes.retain(hole => not hole.edges.is_empty())
  if zone.outline.edges.is_empty() and zone.holes.is_empty() {
    cell.covering.push(zone.restaurant)
  } else {
    cell.crossing.push(zone)
  }
}

fn crossing_of(zone: Zone, restaurant: RestaurantId, square: Square) -> Crossing {
  claim result.restaurant == restaurant and crossing_fits(result, square)
  claim every point: Point {
    if is_within(point, square) {
      crossing_serves(result, square, point) == serves(zone, point)
    }
  }

  Crossing {
    restaurant,
    outline: piece_of(zone.outline, square),
    holes: zone.holes.map(hole => piece_of(hole, square)),
  }
}

fn narrowed_crossing(zone: Crossing, outer: Square, inner: Square) -> Crossing {
  proved require is_part_of(inner, outer) and crossing_fits(zone, outer)
  claim result.restaurant == zone.restaurant and crossing_fits(result, inner)
  claim every point: Point {
    if is_within(point, inner) {
      crossing_serves(result, inner, point) == crossing_serves(zone, outer, point)
    }
  }

  Crossing {
    restaurant: zone.restaurant,
    outline: narrowed_piece(zone.outline, outer, inner),
    holes: zone.holes.map(hole => narrowed_piece(hole, outer, inner)),
  }
}

fn piece_of(ring: Ring, square: Square) -> Piece {
  claim piece_fits(result, square)
  claim every point: Point {
    if is_within(point, square) {
      is_on_piece(point, result) == is_on(point, ring)
        and piece_encloses(result, square, point) == is_enclosed(point, ring)
    }
  }

  edges = ring.edges()
  piece = Piece {
    encloses_corner: edges.count(edge => edge.crosses_ray(square.corner)) % 2 == 1,
    edges: edges.filter(edge => edge.touches(square)),
  }

  proof piece_matches_ring(piece, ring, square)
  piece
}

fn narrowed_piece(larger: Piece, outer: Square, inner: Square) -> Piece {
  proved require is_part_of(inner, outer) and piece_fits(larger, outer)
  claim piece_fits(result, inner)
  claim every point: Point {
    if is_within(point, inner) {
      is_on_piece(point, result) == is_on_piece(point, larger)
        and piece_encloses(result, inner, point) == piece_encloses(larger, outer, point)
    }
  }

  piece = Piece {
    encloses_corner: larger.encloses(outer, inner.corner),
    edges: larger.edges.filter(edge => edge.touches(inner)),
  }

  proof piece_matches_larger(piece, inner, larger, outer)
  piece
}

// At every point of its square, the cell lists just the restaurants whose zones serve that point.
pub spec fn matches_outlines(cell: Cell, zones: [Zone], restaurants: [RestaurantId]) -> Bool {
  restaurants.size == zones.size and every point: Point, id: RestaurantId {
    if is_within(point, cell.square) {
      lists(cell, id, point)
        == any i in 0..zones.size { restaurants[i] == id and serves(zones[i], point) }
    }
  }
}

pub spec fn is_crowded_and_large(cell: Cell, limits: Limits) -> Bool {
  outline_edges = cell.crossing.sum(zone => zone.outline.edges.size)
  hole_edges = cell.crossing.sum(zone => zone.holes.sum(hole => hole.edges.size))
  outline_edges + hole_edges > limits.max_edges and cell.square.width > limits.min_size
}

pub spec fn is_well_formed(cell: Cell) -> Bool {
  every zone in cell.crossing { crossing_fits(zone, cell.square) }
}

spec fn crossing_fits(zone: Crossing, square: Square) -> Bool {
  piece_fits(zone.outline, square) and every hole in zone.holes { piece_fits(hole, square) }
}

// A piece has no edge that misses its square, and no gap: a path between any two points of the
// square tells whether they're on the same side.
spec fn piece_fits(piece: Piece, square: Square) -> Bool {
  opaque
  (every edge in piece.edges { meets(edge, square) }) and every start: Point, end: Point {
    if is_within(start, square) and is_within(end, square) {
      (piece_encloses(piece, square, start) != piece_encloses(piece, square, end))
        == crosses_oddly(piece.edges, start, end)
    }
  }
}
