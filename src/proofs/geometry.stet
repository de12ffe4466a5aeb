// Why an edge that misses a square makes no difference inside it.
part of geometry

pub proof fn missing_edge_is_irrelevant(edge: Edge, square: Square, start: Point, end: Point) {
  require not meets(edge, square), is_within(start, square), is_within(end, square)
  claim not lies_on(end, edge)
  claim not separates(edge, start, end)

  (west, south) = (square.corner.x, square.corner.y)
  (east, north) = (west + square.width - 1, south + square.width - 1)
  between_corners(edge, west, south, east, north, start.x, start.y)
  between_corners(edge, west, south, east, north, end.x, end.y)
  beside_edge(edge, start)
  beside_edge(edge, end)

  // An end of the edge that's level with the square is on the side of it that the line is.
  level_with_ends(edge, start.x)
  if south <= edge.from.y <= north {
    between_corners(edge, west, south, east, north, start.x, edge.from.y)
  }

  if south <= edge.to.y <= north {
    between_corners(edge, west, south, east, north, start.x, edge.to.y)
  }
}

// If an edge is wholly to one side of a point, only their heights matter.
pub proof fn beside_edge(edge: Edge, point: Point) {
  claim if max(edge.from.x, edge.to.x) <= point.x { not passes_east_of(edge, point) }
  claim if min(edge.from.x, edge.to.x) > point.x {
    passes_east_of(edge, point) == ((edge.from.y > point.y) != (edge.to.y > point.y))
  }
}

proof fn level_with_ends(edge: Edge, x: Int) {
  claim turn(edge, x, edge.from.y).sign()
    == (edge.to.y - edge.from.y).sign() * (edge.from.x - x).sign()
  claim turn(edge, x, edge.to.y).sign() == (edge.to.y - edge.from.y).sign() * (edge.to.x - x).sign()
}

proof fn between_corners(edge: Edge, west: Int, south: Int, east: Int, north: Int, x: Int, y: Int) {
  require west <= x <= east, south <= y <= north

  spec low_side = (turn(edge, west, south), turn(edge, east, south))
  spec high_side = (turn(edge, west, north), turn(edge, east, north))
  claim turn(edge, x, y) >= min(min(low_side.0, low_side.1), min(high_side.0, high_side.1))
  claim turn(edge, x, y) <= max(max(low_side.0, low_side.1), max(high_side.0, high_side.1))
}

proof fn corners_are_extreme(edge: Edge, west: Int, south: Int, east: Int, north: Int) {
  require west <= east, south <= north
  claim every y in [south, north] {
    if edge.to.y >= edge.from.y {
      turn(edge, east, y) <= turn(edge, west, y)
    } else {
      turn(edge, west, y) <= turn(edge, east, y)
    }
  }

  claim every x in [west, east] {
    if edge.to.x >= edge.from.x {
      turn(edge, x, south) <= turn(edge, x, north)
    } else {
      turn(edge, x, north) <= turn(edge, x, south)
    }
  }
}

pub proof fn part_meets_less(edge: Edge, inner: Square, outer: Square) {
  require is_part_of(inner, outer), meets(edge, inner)
  claim meets(edge, outer)

  (west, south) = (outer.corner.x, outer.corner.y)
  (east, north) = (west + outer.width - 1, south + outer.width - 1)
  (x, y, last) = (inner.corner.x, inner.corner.y, inner.width - 1)
  between_corners(edge, west, south, east, north, x, y)
  between_corners(edge, west, south, east, north, x + last, y)
  between_corners(edge, west, south, east, north, x, y + last)
  between_corners(edge, west, south, east, north, x + last, y + last)
}
