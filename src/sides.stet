// For proofs: what each square's lists have to be, and why they then give the outlines' answers.
//
// `all` is every edge of a map. A *region* is a square, or none for the plane around the map, whose
// corner is outside every ring.
part proofs/sides

import ./geometry {
  Edge, Point, Square, is_part_of, is_within, lies_on, meets, passes_east_of, separates,
}

// An edge, with the ring and the shape that it belongs to. `index` is that of its first vertex.
pub spec data Side { shape: Int, ring: Int, is_hole: Bool, index: Int, edge: Edge }

// The list of a region's edges. An edge counts if it touches the region, unless some ring of its
// shape blocks all of that region.
pub spec fn sides_in(all: [Side], region: Square?) -> [Side] {
  all.filter(side => counts(all, side, region))
}

pub spec fn counts(all: [Side], side: Side, region: Square?) -> Bool {
  touches(side.edge, region) and not is_shut_out(all, side.shape, region)
}

pub spec fn is_shut_out(all: [Side], shape: Int, region: Square?) -> Bool {
  opaque
  any side in all {
    side.shape == shape
      and ring_blocks(all, side, region?.corner)
      and not ring_touches(all, side.ring, region)
  }
}

pub spec fn covers(all: [Side], shape: Int, region: Square?) -> Bool {
  opaque
  has_shape(all, shape) and not is_shut_out(all, shape, region) and every side in all {
    if side.shape == shape { not touches(side.edge, region) }
  }
}

pub spec fn has_shape(sides: [Side], shape: Int) -> Bool {
  any side in sides { side.shape == shape }
}

// The side's ring is an outline that the point is outside, or a hole that it's inside.
pub spec fn ring_blocks(all: [Side], side: Side, point: Point?) -> Bool {
  is_enclosed = point is some(end) and crosses_oddly(all, side.ring, none, end)
  is_enclosed == side.is_hole
}

// No ring of the shape blocks the point, unless the point is on it.
pub spec fn is_served(all: [Side], shape: Int, point: Point) -> Bool {
  has_shape(all, shape) and every side in all {
    if side.shape == shape {
      is_on_ring(all, side.ring, point) or not ring_blocks(all, side, point)
    }
  }
}

// The same, going only by one square's edges, and by whether each one's ring blocks its corner.
pub spec fn is_served_by_list(
  sides: [Side],
  corner_bits: [Bool],
  corner: Point,
  shape: Int,
  point: Point,
) -> Bool {
  corner_bits.size == sides.size and has_shape(sides, shape) and every i, side in sides {
    if side.shape == shape {
      is_on_ring(sides, side.ring, point)
        or corner_bits[i] == crosses_oddly(sides, side.ring, corner, point)
    }
  }
}

pub spec fn corner_bits_in(all: [Side], square: Square) -> [Bool] {
  sides_in(all, square).map(side => ring_blocks(all, side, square.corner))
}

// A square's lists give the outlines' answer at every point in it.
pub proof fn lists_give_the_answer(all: [Side], square: Square, shape: Int, point: Point) {
  require are_rings(all), is_within(point, square)

  spec (sides, bits) = (sides_in(all, square), corner_bits_in(all, square))
  claim is_served(all, shape, point)
    == (covers(all, shape, square) or is_served_by_list(sides, bits, square.corner, shape, point))

  if is_shut_out(all, shape, square) {
    shut_out_serves_nobody(all, square, shape, point)
  } else {
    prove every side in all {
      if side.shape == shape {
        if ring_touches(all, side.ring, square) {
          is_on_ring(sides, side.ring, point) == is_on_ring(all, side.ring, point)
            and ring_blocks(all, side, point)
              == (ring_blocks(all, side, square.corner)
                != crosses_oddly(sides, side.ring, square.corner, point))
        } else {
          not ring_blocks(all, side, point)
        }
      }
    } by {
      listed_ring_is_whole(all, side, square, point)

      // A ring that misses the square treats all of it alike, so it can be left out.
      if not ring_touches(all, side.ring, square) {
        missing_ring_is_irrelevant(all, side, square, point)
      }
    }

    if is_served(all, shape, point) {
      prove every i, side in sides {
        if side.shape == shape {
          is_on_ring(sides, side.ring, point)
            or bits[i] == crosses_oddly(sides, side.ring, square.corner, point)
        }
      }
    } else if is_served_by_list(sides, bits, square.corner, shape, point) {
      prove every side in all {
        if side.shape == shape and ring_touches(all, side.ring, square) {
          is_on_ring(all, side.ring, point) or not ring_blocks(all, side, point)
        }
      } by {
        touching_ring_is_listed(all, side, square)
      }
    }
  }
}

// The edges are in the order of their rings, and each ring is closed: a path that crosses it an odd
// number of times ends on its other side.
pub spec fn are_rings(all: [Side]) -> Bool {
  opaque
  are_in_order(all) and every side in all { is_closed(all, side.ring) }
}

pub spec fn is_closed(all: [Side], ring: Int) -> Bool {
  opaque
  every start: Point, end: Point {
    (crosses_oddly(all, ring, none, start) != crosses_oddly(all, ring, none, end))
      == crosses_oddly(all, ring, start, end)
  }
}

pub spec fn are_in_order(sides: [Side]) -> Bool {
  every j in 0..sides.size {
    every i in 0..j { precedes(sides[i], sides[j]) }
  }
}

pub spec fn precedes(a: Side, b: Side) -> Bool {
  a.ring <= b.ring
    and a.shape <= b.shape
    and (a.ring < b.ring or (a.shape == b.shape and a.is_hole == b.is_hole))
}

pub spec fn ring_touches(sides: [Side], ring: Int, region: Square?) -> Bool {
  any side in sides { side.ring == ring and touches(side.edge, region) }
}

pub spec fn is_on_ring(sides: [Side], ring: Int, point: Point) -> Bool {
  any side in sides { side.ring == ring and is_on_edge(point, side.edge) }
}

pub spec fn crosses_oddly(sides: [Side], ring: Int, start: Point?, end: Point) -> Bool {
  crossings(sides, ring, start, end) % 2 == 1
}

pub spec fn crossings(sides: [Side], ring: Int, start: Point?, end: Point) -> Int {
  sides.count(side => side.ring == ring and crosses(side.edge, start, end))
}

// These three hide the arithmetic, which no proof about lists needs.
pub spec fn touches(edge: Edge, region: Square?) -> Bool {
  opaque
  if region is some(square) { meets(edge, square) } else { true }
}

pub spec fn crosses(edge: Edge, start: Point?, end: Point) -> Bool {
  opaque
  if start is some(point) { separates(edge, point, end) } else { passes_east_of(edge, end) }
}

pub spec fn is_on_edge(point: Point, edge: Edge) -> Bool {
  opaque
  lies_on(point, edge)
}

pub spec fn is_inside(inner: Square, outer: Square?) -> Bool {
  if outer is some(square) { is_part_of(inner, square) } else { true }
}
