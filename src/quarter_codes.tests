import sim
import ./geometry { Coordinate, highest_coordinate, lowest_coordinate }

// The plain version, which asks the proved geometry about one quarter at a time.
fn exact_code(edge: Edge, square: Square) -> u8 {
  var code = u8(0)
  for quarter in 0..4 {
    part = square.quarter(quarter)
    if edge.touches(part) { code |= u8(1) << quarter }
    if edge.crosses_path(square.corner, part.corner) { code |= u8(16) << quarter }
  }

  code
}

// Checks a block of edges around a square whose centre is at 0,0. Returns how many were in reach.
fn check_block(half: SmallHalf, coordinate: fn() -> Distance) -> Int {
  square = Square { corner: Point { x: -half, y: -half }, width: 2 * half }
  var block = [distant_ends; block_size], edges = List<Edge>()
  for _ in 0..block_size {
    from = Offset { x: coordinate(), y: coordinate() }
    to = Offset { x: coordinate(), y: coordinate() }
    edge = Edge { from: Point { x: from.x, y: from.y }, to: Point { x: to.x, y: to.y } }
    if not edge.touches(square) { continue }

    block[edges.size] = Ends.of(from, to)
    edges.push(edge)
  }

  codes = find_codes(block, edges.size, Offset { x: 0, y: 0 }, half)
  for i, edge in edges {
    is_close = [edge.from.x, edge.from.y, edge.to.x, edge.to.y].all(it => it.abs() <= reach)
    expect codes[i] == if is_close { exact_code(edge, square) } else { out_of_reach }
  }

  codes[..edges.size].count(code => code != out_of_reach)
}

test "a code, worked by hand" {
  square = Square { corner: Point { x: 0, y: 0 }, width: 8 }
  upright = Edge { from: Point { x: 2, y: -1 }, to: Point { x: 2, y: 3 } }
  expect exact_code(upright, square) == 0b0010_0001
}

test "on a small grid, every edge gets its exact code" {
  set_time_limit(120s)
  half = i32(each(1, 2))
  square = Square { corner: Point { x: -half, y: -half }, width: 2 * half }
  for n in 0..7 * 7 * 7 * 7 {
    (x0, y0, x1, y1) = (n % 7 - 3, n / 7 % 7 - 3, n / 49 % 7 - 3, n / 343 - 3)
    edge = Edge { from: Point { x: x0, y: y0 }, to: Point { x: x1, y: y1 } }
    if edge.touches(square) {
      expect close_code(i32(x0), i32(y0), i32(x1), i32(y1), half) == exact_code(edge, square)
      expect code_of(edge, square) == exact_code(edge, square)
    }
  }
}

test "so it does for edges anywhere in reach" (level: u8) {
  half = i32(1) << (Int(level) % 15)
  spread = min(3 * Int(half), reach)
  expect check_block(half, () => i32(Sim.below(2 * spread + 1) - spread)) > 0
}

test "and at the limits of a square and of its reach" (level: u8) {
  half = i32(1) << (14 - Int(level) % 3)
  _ = check_block(half, () => {
    size = sim.one_of([0, 1, half - 1, half, reach - 1, reach, reach, reach + 1, (1 << 30) - 1])
    if Sim.below(2) == 0 { size } else { -size }
  })
}

test "and anywhere on the grid, in a square of any size" (level: u8, others: [Coordinate; 4]) {
  width = 2 << (Int(level) % 62)
  start = sim.one_of([lowest_coordinate, -width / 2, highest_coordinate - width + 1])
  square = Square { corner: Point { x: start, y: start }, width }
  middle = start + width / 2
  choices = [lowest_coordinate, highest_coordinate, start, middle - 1, middle, start + width - 1]
  for _ in 0..50 {
    picks = others.map(other => if Sim.below(4) == 0 { other } else { sim.one_of(choices) })
    edge = Edge { from: Point { x: picks[0], y: picks[1] }, to: Point { x: picks[2], y: picks[3] } }
    if edge.touches(square) { expect code_of(edge, square) == exact_code(edge, square) }
  }
}
