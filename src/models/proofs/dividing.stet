// Why a piece can leave out the edges that miss its square.
part of dividing

proof fn piece_matches_ring(piece: Piece, ring: Ring, square: Square) {
  require piece.encloses_corner == is_enclosed(square.corner, ring)
  require piece.edges == edges_meeting(edges_of(ring), square)
  claim piece_fits(piece, square)
  claim every point: Point {
    if is_within(point, square) {
      is_on_piece(point, piece) == is_on(point, ring)
        and piece_encloses(piece, square, point) == is_enclosed(point, ring)
    }
  }

  prove every start: Point, end: Point {
    if is_within(start, square) and is_within(end, square) {
      crosses_oddly(piece.edges, start, end) == (is_enclosed(start, ring) != is_enclosed(end, ring))
    }
  } by {
    filter_keeps_answers(edges_of(ring), square, start, end)
    zones.crossing_changes_side(ring, start, end)
  }

  prove every point: Point {
    if is_within(point, square) { is_on_piece(point, piece) == is_on(point, ring) }
  } by {
    filter_keeps_answers(edges_of(ring), square, point, point)
  }
}

proof fn piece_matches_larger(piece: Piece, inner: Square, larger: Piece, outer: Square) {
  require is_part_of(inner, outer) and piece_fits(larger, outer)
  require piece.encloses_corner == piece_encloses(larger, outer, inner.corner)
  require piece.edges == edges_meeting(larger.edges, inner)
  claim piece_fits(piece, inner)
  claim every point: Point {
    if is_within(point, inner) {
      is_on_piece(point, piece) == is_on_piece(point, larger)
        and piece_encloses(piece, inner, point) == piece_encloses(larger, outer, point)
    }
  }

  prove every start: Point, end: Point {
    if is_within(start, inner) and is_within(end, inner) {
      crosses_oddly(piece.edges, start, end)
        == (piece_encloses(larger, outer, start) != piece_encloses(larger, outer, end))
    }
  } by {
    filter_keeps_answers(larger.edges, inner, start, end)
  }

  prove every point: Point {
    if is_within(point, inner) { is_on_piece(point, piece) == is_on_piece(point, larger) }
  } by {
    filter_keeps_answers(larger.edges, inner, point, point)
  }
}

spec fn edges_meeting(edges: [Edge], square: Square) -> [Edge] {
  edges.filter(edge => meets(edge, square))
}

proof fn filter_keeps_answers(edges: [Edge], square: Square, start: Point, end: Point) {
  require is_within(start, square), is_within(end, square)

  spec kept = edges_meeting(edges, square)
  claim kept.count(edge => separates(edge, start, end))
    == edges.count(edge => separates(edge, start, end))
  claim (any edge in kept { lies_on(end, edge) }) == any edge in edges { lies_on(end, edge) }

  prove every edge in edges {
    if not meets(edge, square) { not separates(edge, start, end) and not lies_on(end, edge) }
  } by {
    geometry.missing_edge_is_irrelevant(edge, square, start, end)
  }
}
