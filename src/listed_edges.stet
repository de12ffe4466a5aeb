// Answers for one address from the edges that a square lists.
//
// A point is placed by counting the edges between it and the square's corner. That path stays in
// the square, so the edges that were left out can't cross it.
import ./atlas { RingBits }
import ./atlas_sides { place_of, shape_of }
import ./geometry { Edge, Point }
import ./sides { Side, are_in_order, crosses_oddly, crossings, is_on_ring, is_served_by_list }
import ./source { Unreadable }

// `ring` is its ring's id, and `is_blocking` says whether that ring blocks the square's corner.
pub data ListedEdge { ring: Int, index: Size, edge: Edge, is_blocking: Bool }

// Adds each shape that has edges in the list, and serves the point.
pub fn add_serving_shapes(
  listed: [ListedEdge],
  ring_bits: RingBits,
  corner: Point,
  point: Point,
  edit shapes: List<Size>,
) {
  spec sides = sides_of(listed, ring_bits)
  spec bits = corner_bits_of(listed)
  spec is_sensible = are_in_order(sides) and has_one_bit_for_each_ring(listed)
  claim every shape: Size {
    if succeeds and is_sensible {
      shapes.has(shape)
        == ((old shapes).has(shape) or is_served_by_list(sides, bits, corner, shape, point))
    }
  }

  var start: Size = 0
  while start < listed.size {
    invariant if is_sensible and 0 < start < listed.size {
      sides[start - 1].shape < sides[start].shape
    }

    invariant every shape: Size {
      if is_sensible {
        shapes.has(shape)
          == ((old shapes).has(shape)
            or (is_served_by_list(sides, bits, corner, shape, point)
              and (start == listed.size or shape < sides[start].shape)))
      }
    }

    shape = Size.of(listed[start].ring >> ring_bits) else fail Unreadable.damaged
    var end = start, is_served = true
    while end < listed.size and listed[end].ring >> ring_bits == shape {
      invariant start <= end <= listed.size and every i in start..end { sides[i].shape == shape }
      invariant if is_sensible and 0 < end < listed.size { sides[end - 1].ring < sides[end].ring }
      invariant if is_sensible {
        is_served == every i in start..end { lets_in(sides, bits, i, corner, point) }
      }

      (ring_end, is_let_in) = follow_ring(listed, ring_bits, end, corner, point)
      (end, is_served) = (ring_end, is_served and is_let_in)
    }

    prove if is_sensible {
      is_served == is_served_by_list(sides, bits, corner, shape, point)
    } by {
      prove end > start
      prove every i, side in sides { (side.shape == shape) == (start <= i < end) }
    }

    if is_served { shapes.push(shape) }
    start = end
  }
}

// Returns where the ring that begins at `start` ends, and whether it lets the point in.
inline fn follow_ring(
  listed: [ListedEdge],
  ring_bits: RingBits,
  start: Size,
  corner: Point,
  point: Point,
) -> (Size, Bool) {
  spec sides = sides_of(listed, ring_bits)
  spec bits = corner_bits_of(listed)
  proved require start < listed.size
  claim start < result.0 <= listed.size and listed.get(result.0)?.ring != listed[start].ring
  claim every i in start..result.0 { listed[i].ring == listed[start].ring }
  claim if are_in_order(sides)
      and has_one_bit_for_each_ring(listed)
      and listed.get(start - 1)?.ring != listed[start].ring {
    every i in start..result.0 { lets_in(sides, bits, i, corner, point) == result.1 }
  }

  ring = listed[start].ring
  var end = start, is_on = false, is_blocked = listed[start].is_blocking
  while end < listed.size and listed[end].ring == ring {
    invariant is_on == is_on_ring(sides[start..end], ring, point)
    invariant is_blocked == (bits[start] != crosses_oddly(sides[start..end], ring, corner, point))

    edge = listed[end].edge
    is_on = is_on or edge.has(point)
    is_blocked = is_blocked != edge.crosses_path(corner, point)
    end += 1
  }

  proof if are_in_order(sides) and listed.get(start - 1)?.ring != ring {
    ring_is_all_here(sides, start, end, corner, point)
  }

  (end, is_on or not is_blocked)
}

pub spec fn sides_of(listed: [ListedEdge], ring_bits: RingBits) -> [Side] {
  listed.map(it => Side {
    shape: shape_of(it.ring, ring_bits),
    ring: it.ring,
    is_hole: place_of(it.ring, ring_bits) > 0,
    index: it.index,
    edge: it.edge,
  })
}

pub spec fn corner_bits_of(listed: [ListedEdge]) -> [Bool] { listed.map(it => it.is_blocking) }

pub spec fn has_one_bit_for_each_ring(listed: [ListedEdge]) -> Bool {
  every one in listed {
    every other in listed {
      one.ring != other.ring or one.is_blocking == other.is_blocking
    }
  }
}

spec fn lets_in(sides: [Side], bits: [Bool], i: Int, corner: Point, point: Point) -> Bool {
  sides.get(i) is some(side)
    and (is_on_ring(sides, side.ring, point)
      or bits.get(i) == crosses_oddly(sides, side.ring, corner, point))
}

proof fn ring_is_all_here(sides: [Side], start: Int, end: Int, corner: Point, point: Point) {
  require are_in_order(sides), 0 <= start < end <= sides.size

  spec ring = sides[start].ring

  require sides.get(start - 1)?.ring != ring,
    sides.get(end)?.ring != ring,
    sides[end - 1].ring == ring

  claim is_on_ring(sides, ring, point) == is_on_ring(sides[start..end], ring, point)
  claim crossings(sides, ring, corner, point) == crossings(sides[start..end], ring, corner, point)

  prove crossings(sides[..start], ring, corner, point) == 0
    and crossings(sides[end..], ring, corner, point) == 0
}
