import /src/zone_text
import ./model { Owner, Sketch }

fn cell_of(text: Str) -> Cell {
  zones = zone_text.parse(text)
  map_cell(zones, List.filled_by(zones.size, i => i))
}

fn Cell.at(self, x: geometry.Coordinate, y: geometry.Coordinate) -> List<RestaurantId> {
  @restaurants_at(Point { x, y })
}

const park = """
  restaurant A
  outline 0,0 15,0 15,15 0,15
  hole 1,1 7,1 7,7 1,7
  """

test "a boundary is served, whether it's an outline's or a hole's" {
  cell = cell_of(park)
  expect cell.at(0, 0) == [0] and cell.at(15, 9) == [0] and cell.at(9, 9) == [0]
  expect cell.at(1, 1) == [0] and cell.at(4, 7) == [0] and cell.at(4, 6).is_empty()
}

test "a square keeps no edges of a zone that covers it, or that has a hole over it" {
  cell = cell_of(park)
  covered = quarter_of(quarter_of(cell, 3), 0)
  expect covered.covering == [0] and covered.crossing.is_empty()

  in_hole = quarter_of(quarter_of(quarter_of(cell, 0), 0), 3)
  expect in_hole.covering.is_empty() and in_hole.crossing.is_empty()
}

test "a square keeps only the edges that touch it" {
  cell = cell_of(park)
  expect edge_count(cell) == 8
  expect [0, 1, 2, 3].map(quarter => edge_count(quarter_of(cell, quarter))) == [6, 2, 2, 2]
}

test "holes that overlap don't cancel out, and a hole adds nothing outside its outline" {
  cell = cell_of("""
    restaurant A
    outline 0,0 15,0 0,15
    hole 1,1 6,1 6,6 1,6
    hole 3,3 12,3 12,12 3,12
    """)
  expect cell.at(4, 4).is_empty() and cell.at(6, 4).is_empty()
  expect cell.at(11, 11).is_empty() and cell.at(12, 12).is_empty()
  expect cell.at(3, 6) == [0]
}

test "the middle of a five-pointed star is gone around twice, so it isn't served" {
  cell = cell_of("restaurant A\noutline 4,0 10,20 16,0 0,12 20,12")
  expect cell.at(10, 9).is_empty() and cell.at(10, 15) == [0]
}

test "a square is divided only if it's over both limits" {
  cell = cell_of(park)
  expect should_divide(cell, Limits { max_edges: 7, min_size: 15 })
  expect not should_divide(cell, Limits { max_edges: 8, min_size: 15 })
  expect not should_divide(cell, Limits { max_edges: 7, min_size: 16 })
}

test "at every depth, each point gets the model's answer" (sketches: List<Sketch>) {
  zones = model.zones_of(sketches)
  map = map_cell(zones, sketches.map(sketch => Int(sketch.owner)))
  expected = Map.of(model.all_points(), point => (point, model.names_at(zones, point)))
  for point, names in expected { expect map.square.has(point) or names.is_empty() }

  var cells: List<Cell> = [map]
  while cells.pop() is some(cell) {
    for point, names in expected {
      if not cell.square.has(point) { continue }
      expect cell.restaurants_at(point).map(id => copy Owner.all[id].name).sorted() == names
    }

    if cell.square.width > 1 {
      for quarter in 0..4 { cells.push(quarter_of(cell, quarter)) }
    }
  }
}
