// A cell is what one square of the map has to know to answer for any point in it.
//
// It keeps only the edges that touch its square. For each ring it also keeps whether the square's
// corner is inside, so a point is placed by counting the edges between it and that corner.
//
// Each undivided square of a first-format file is read as a cell. For the later formats,
// src/listed_edges.stet does this job.
import /src/geometry { Edge, Point, Square, lies_on, separates }

pub type RestaurantId = Size

// The part of an outline or a hole that matters in one square.
pub data Piece { encloses_corner: Bool, edges: List<Edge> }

// A zone whose boundary crosses the square.
pub data Crossing { restaurant: RestaurantId, outline: Piece, holes: List<Piece> }

pub data Cell {
  square: Square,
  covering: List<RestaurantId>,  // Each has a zone that covers the whole square.
  crossing: List<Crossing>,
}

// Returns the restaurants that serve a point of this square, in the order of their ids.
pub fn Cell.restaurants_at(self, point: Point) -> List<RestaurantId> {
  require @square.has(point)
  claim every id: RestaurantId { result.has(id) == lists(self, id, point) }
  claim every i in 1..result.size { result[i - 1] < result[i] }

  var found = @covering
  for i, zone in @crossing {
    invariant every id: RestaurantId {
      found.has(id)
        == (@covering.has(id) or any j in 0..i {
          @crossing[j].restaurant == id and crossing_serves(@crossing[j], @square, point)
        })
    }

    if zone.serves(@square, point) { found.push(zone.restaurant) }
  }

  found.sort()
  found.dedup()
  found
}

fn Crossing.serves(self, square: Square, point: Point) -> Bool {
  claim result == crossing_serves(self, square, point)

  (@outline.passes_through(point) or @outline.encloses(square, point))
    and @holes.all(hole => hole.passes_through(point) or not hole.encloses(square, point))
}

fn Piece.passes_through(self, point: Point) -> Bool {
  claim result == is_on_piece(point, self)

  @edges.any(edge => edge.has(point))
}

// The path from the corner stays in the square, so the edges that were left out can't cross it.
pub fn Piece.encloses(self, square: Square, point: Point) -> Bool {
  claim result == piece_encloses(self, square, point)

  @encloses_corner != (@edges.count(edge => edge.crosses_path(square.corner, point)) % 2 == 1)
}

pub spec fn lists(cell: Cell, id: RestaurantId, point: Point) -> Bool {
  cell.covering.has(id) or any zone in cell.crossing {
    zone.restaurant == id and crossing_serves(zone, cell.square, point)
  }
}

pub spec fn crossing_serves(zone: Crossing, square: Square, point: Point) -> Bool {
  (is_on_piece(point, zone.outline) or piece_encloses(zone.outline, square, point))
    and every hole in zone.holes {
      is_on_piece(point, hole) or not piece_encloses(hole, square, point)
    }
}

pub spec fn is_on_piece(point: Point, piece: Piece) -> Bool {
  any edge in piece.edges { lies_on(point, edge) }
}

pub spec fn piece_encloses(piece: Piece, square: Square, point: Point) -> Bool {
  piece.encloses_corner != crosses_oddly(piece.edges, square.corner, point)
}

pub spec fn crosses_oddly(edges: [Edge], start: Point, end: Point) -> Bool {
  edges.count(edge => separates(edge, start, end)) % 2 == 1
}
