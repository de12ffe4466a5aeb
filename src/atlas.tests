import ./atlas_text

test "each step along the curve is to a neighbouring point" {
  points = List.filled_by(256, i => (i % 16, i / 16)).sorted_by(((x, y)) => place_on_curve(x, y))
  for i in 1..points.size {
    expect (points[i].0 - points[i - 1].0).abs() + (points[i].1 - points[i - 1].1).abs() == 1
  }
}

test "shapes of one size that are close together end up next to each other" {
  var text = "restaurant A\n"
  for (x, size) in [(0, 9), (900, 9), (1, 300), (2, 9), (902, 9)] {
    text.add("outline {x},0 {x + size},0 {x},{size}\n")
  }

  atlas = atlas_text.parse(text)
  expect atlas.shapes.map(shape => atlas.outline(shape).bounds.low.x / 900) == [0, 0, 1, 1, 0]
}
