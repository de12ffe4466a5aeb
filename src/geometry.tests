fn at(x: Coordinate, y: Coordinate) -> Point { Point { x, y } }
fn edge(from: Point, to: Point) -> Edge { Edge { from, to } }

fn points_up_to(last: Coordinate) -> List<Point> {
  var points = List<Point>()
  for x in 0..=last {
    for y in 0..=last { points.push(at(x, y)) }
  }

  points
}

test "an edge has its ends and the grid points between them" {
  slope = edge(at(0, 0), at(6, 4))
  expect points_up_to(9).filter(point => slope.has(point)) == [at(0, 0), at(3, 2), at(6, 4)]
}

test "an edge across the whole grid is exact to one step" {
  diagonal =
    edge(at(lowest_coordinate, lowest_coordinate), at(highest_coordinate, highest_coordinate))
  expect diagonal.has(at(7, 7)) and not diagonal.has(at(7, 8))
  expect diagonal.crosses_ray(at(7, 8)) and not diagonal.crosses_ray(at(8, 7))
}

// No edge here is over 5 long on either axis, so it meets each side of a square at a multiple of a
// sixtieth of its length.
test "an edge touches a square exactly when a walk along it enters the square" {
  square = Square { corner: at(2, 1), width: each(1, 2, 4) }
  for from in points_up_to(5) {
    for to in points_up_to(5) {
      var enters = false
      for step in 0..=60 {
        x = from.x * 60 + (to.x - from.x) * step
        y = from.y * 60 + (to.y - from.y) * step
        if 120 <= x <= 60 + square.width * 60 and 60 <= y <= square.width * 60 { enters = true }
      }

      expect edge(from, to).touches(square) == enters
    }
  }
}

test "a path is crossed on either of its legs" {
  (start, end) = (at(0, 0), at(10, 10))
  expect edge(at(-2, 5), at(2, 5)).crosses_path(start, end)
  expect edge(at(5, 8), at(5, 12)).crosses_path(start, end)
  expect not edge(at(-2, 6), at(4, 12)).crosses_path(start, end)  // It crosses both.
  expect not edge(at(5, -5), at(5, 5)).crosses_path(start, end)
  expect not edge(at(20, -5), at(20, 5)).crosses_path(start, end)
}

test "each point of a square is in just the quarter that's chosen for it" {
  square = Square { corner: at(1, 2), width: each(2, 4) }
  quarter = each(0..4)
  for point in points_up_to(7) {
    expect square.quarter(quarter).has(point)
      == (square.has(point) and square.quarter_with(point) == quarter)
  }
}

test "the square around a box is the smallest that fits, and stays on the grid" {
  expect Square.around(at(3, 4), at(3, 4)) == Square { corner: at(3, 4), width: 1 }
  expect Square.around(at(-3, 4), at(4, 5)) == Square { corner: at(-3, 4), width: 8 }
  expect Square.around(at(-3, 4), at(4, 12)) == Square { corner: at(-3, 4), width: 16 }
  expect Square.around(at(-1, lowest_coordinate), at(highest_coordinate, 0))
    == Square { corner: at(lowest_coordinate, lowest_coordinate), width: grid_width }
}
