// What follows from a ring's being closed.
part of zones

// Each edge that a path crosses takes it into the ring or out of it.
pub proof fn crossing_changes_side(ring: Ring, start: Point, end: Point) {
  claim (is_enclosed(start, ring) != is_enclosed(end, ring))
    == (edges_of(ring).count(edge => separates(edge, start, end)) % 2 == 1)

  ring_is_closed(ring)
  chain_crossings(edges_of(ring), start, end)
}

proof fn ring_stays_in_box(ring: Ring, low: Point, high: Point, point: Point) {
  require fit_in_box(ring.vertices, low, high)
  claim if is_on(point, ring) or is_enclosed(point, ring) {
    low.x <= point.x <= high.x and low.y <= point.y <= high.y
  }

  loop_stays_in_box(edges_of(ring), low, high, point)
}

pub proof fn loop_stays_in_box(edges: [Edge], low: Point, high: Point, point: Point) {
  require is_loop(edges), every edge in edges { fit_in_box([edge.from, edge.to], low, high) }
  claim if (any edge in edges { lies_on(point, edge) })
      or edges.count(edge => passes_east_of(edge, point)) % 2 == 1 {
    low.x <= point.x <= high.x and low.y <= point.y <= high.y
  }

  if point.x < low.x {
    chain_to_the_east(edges, point)
  } else if point.x > high.x or point.y < low.y or point.y > high.y {
    prove every edge in edges { not passes_east_of(edge, point) }
  }
}

pub spec fn fit_in_box(points: [Point], low: Point, high: Point) -> Bool {
  every point in points { low.x <= point.x <= high.x and low.y <= point.y <= high.y }
}

spec fn is_chain(edges: [Edge]) -> Bool {
  edges.size > 0 and every i in 1..edges.size { edges[i - 1].to == edges[i].from }
}

pub spec fn is_loop(edges: [Edge]) -> Bool {
  is_chain(edges) and edges[edges.size - 1].to == edges[0].from
}

proof fn ring_is_closed(ring: Ring) { claim is_loop(edges_of(ring)) }

// Each inner vertex of a chain is counted by two edges, so only the chain's ends are left.
pub proof fn chain_crossings(edges: [Edge], start: Point, end: Point) {
  require is_chain(edges)
  claim (
    edges.count(edge => passes_east_of(edge, start))
      + edges.count(edge => passes_east_of(edge, end))
      + edges.count(edge => separates(edge, start, end))
      + Int(lies_between_rays(edges[0].from, start, end))
      + Int(lies_between_rays(edges[edges.size - 1].to, start, end))
  ) % 2 == 0

  if edges.size > 1 { chain_crossings(edges[..edges.size - 1], start, end) }
}

proof fn chain_to_the_east(edges: [Edge], point: Point) {
  require is_chain(edges), every edge in edges { min(edge.from.x, edge.to.x) > point.x }
  claim (edges.count(edge => passes_east_of(edge, point)) % 2 == 1)
    == ((edges[0].from.y > point.y) != (edges[edges.size - 1].to.y > point.y))

  geometry.beside_edge(edges[edges.size - 1], point)
  if edges.size > 1 { chain_to_the_east(edges[..edges.size - 1], point) }
}

proof fn box_sides(ring: Ring, low: Point, high: Point, point: Point) {
  require is_box(ring, low, high)
  claim (is_on(point, ring) or is_enclosed(point, ring))
    == (low.x <= point.x <= high.x and low.y <= point.y <= high.y)
  claim (is_enclosed(point, ring) and not is_on(point, ring))
    == (low.x < point.x < high.x and low.y < point.y < high.y)

  [south, east, north, west] = edges_of(ring) else return
  geometry.beside_edge(east, point)
  geometry.beside_edge(west, point)
  prove is_enclosed(point, ring) == (passes_east_of(east, point) != passes_east_of(west, point))
  prove is_on(point, ring)
    == (lies_on(point, south)
      or lies_on(point, east)
      or lies_on(point, north)
      or lies_on(point, west))
}
