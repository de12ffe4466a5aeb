// Why a few products, taken from a square's centre, give an edge's code.
part of quarter_codes

pub proof fn lane_gives_code(
  ends: Ends,
  centre: Offset,
  edge: Edge,
  square: Square,
  origin: Point,
) {
  require square.width > 1, meets(edge, square)
  require ends == distant_ends or are_ends_of(ends, edge, origin)
  require square.quarter(3).corner.x == origin.x + centre.x
  require square.quarter(3).corner.y == origin.y + centre.y

  spec code = lane_code(ends, centre, square.width / 2)
  claim code == out_of_reach or is_code(code, edge, square)

  facts_give_code(edge, square)
}

// The facts in exact arithmetic, with the square's centre at 0,0.
spec fn facts_about(x0: Int, y0: Int, x1: Int, y1: Int, half: Int) -> Facts {
  opaque
  (dx, dy) = (x1 - x0, y1 - y0)
  turn3 = x0 * y1 - x1 * y0
  (turn2, turn1) = (turn3 + dy * half, turn3 - dx * half)
  turn0 = turn2 - dx * half
  Facts {
    west: min(x0, x1) < 0,
    east: max(x0, x1) >= 0,
    south: min(y0, y1) < 0,
    north: max(y0, y1) >= 0,
    line_meets: (
      is_in_span(turn0, dx, dy, half),
      is_in_span(turn1, dx, dy, half),
      is_in_span(turn2, dx, dy, half),
      is_in_span(turn3, dx, dy, half),
    ),
    line_is_east: (is_east(turn0, dy), is_east(turn1, dy), is_east(turn2, dy), is_east(turn3, dy)),
    is_level_with_south: (y0 > -half) != (y1 > -half),
    is_level_with_north: (y0 > 0) != (y1 > 0),
    has_one_end_in_strip: (min(x0, y0) > -half and y0 <= 0) != (min(x1, y1) > -half and y1 <= 0),
  }
}

// A turn that's this at a square's corner is 0 somewhere in the square.
spec fn is_in_span(area: Int, dx: Int, dy: Int, width: Int) -> Bool {
  -((max(dx, 0) - min(dy, 0)) * (width - 1)) <= area <= (max(dy, 0) - min(dx, 0)) * (width - 1)
}

spec fn is_east(area: Int, dy: Int) -> Bool {
  if dy >= 0 { area > 0 } else { area < 0 }
}

proof fn meets_by_span(edge: Edge, square: Square) {
  spec corner = square.corner
  spec (dx, dy) = (edge.to.x - edge.from.x, edge.to.y - edge.from.y)
  claim meets(edge, square)
    == (max(edge.from.x, edge.to.x) >= corner.x
      and min(edge.from.x, edge.to.x) < corner.x + square.width
      and max(edge.from.y, edge.to.y) >= corner.y
      and min(edge.from.y, edge.to.y) < corner.y + square.width
      and is_in_span(turn(edge, corner.x, corner.y), dx, dy, square.width))
}

proof fn code_has_facts(facts: Facts) {
  claim 0 <= facts.code() < 256

  spec code = u8(facts.code())
  spec first_ray = facts.is_level_with_south and facts.line_is_east.0
  spec first_leg = first_ray != facts.has_one_end_in_strip
  claim has_bit(code, 0) == (facts.west and facts.south and facts.line_meets.0)
  claim has_bit(code, 1) == (facts.east and facts.south and facts.line_meets.1)
  claim has_bit(code, 2) == (facts.west and facts.north and facts.line_meets.2)
  claim has_bit(code, 3) == (facts.east and facts.north and facts.line_meets.3)
  claim not has_bit(code, 4)
  claim has_bit(code, 5) == (first_ray != (facts.is_level_with_south and facts.line_is_east.1))
  claim has_bit(code, 6) == (first_leg != (facts.is_level_with_north and facts.line_is_east.2))
  claim has_bit(code, 7) == (first_leg != (facts.is_level_with_north and facts.line_is_east.3))
}

proof fn turns_from_centre(edge: Edge, x: Int, y: Int, half: Int) {
  spec (dx, dy) = (edge.to.x - edge.from.x, edge.to.y - edge.from.y)
  spec area = (edge.from.x - x) * (edge.to.y - y) - (edge.to.x - x) * (edge.from.y - y)
  claim turn(edge, x, y) == area
  claim turn(edge, x - half, y) == area + dy * half
  claim turn(edge, x, y - half) == area - dx * half
  claim turn(edge, x - half, y - half) == area + dy * half - dx * half
}

spec fn facts_of(edge: Edge, square: Square) -> Facts {
  half = square.width / 2
  (x, y) = (square.corner.x + half, square.corner.y + half)
  facts_about(edge.from.x - x, edge.from.y - y, edge.to.x - x, edge.to.y - y, half)
}

proof fn facts_give_code(edge: Edge, square: Square) {
  require square.width > 1
  claim 0 <= facts_of(edge, square).code() < 256
  claim if meets(edge, square) { is_code(u8(facts_of(edge, square).code()), edge, square) }

  facts = facts_of(edge, square)
  code_has_facts(facts)
  if not meets(edge, square) { return }

  (half, dx, dy) = (square.width / 2, edge.to.x - edge.from.x, edge.to.y - edge.from.y)
  (a, b, c, d) = (square.quarter(0), square.quarter(1), square.quarter(2), square.quarter(3))
  turns_from_centre(edge, d.corner.x, d.corner.y, half)
  (turn0, turn1) = (turn(edge, a.corner.x, a.corner.y), turn(edge, b.corner.x, b.corner.y))
  (turn2, turn3) = (turn(edge, c.corner.x, c.corner.y), turn(edge, d.corner.x, d.corner.y))
  prove facts.line_is_east
    == (is_east(turn0, dy), is_east(turn1, dy), is_east(turn2, dy), is_east(turn3, dy))

  code = u8(facts.code())
  prove has_bit(code, 0) == meets(edge, a) by { meets_by_span(edge, a) }
  prove has_bit(code, 1) == meets(edge, b) by { meets_by_span(edge, b) }
  prove has_bit(code, 2) == meets(edge, c) by { meets_by_span(edge, c) }
  prove has_bit(code, 3) == meets(edge, d) by { meets_by_span(edge, d) }
  prove has_bit(code, 5) == separates(edge, square.corner, b.corner)
  prove has_bit(code, 6) == separates(edge, square.corner, c.corner)
  prove has_bit(code, 7) == separates(edge, square.corner, d.corner)
}
