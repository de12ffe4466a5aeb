import ./geometry { Square }

fn ring(points: [(Coordinate, Coordinate)]) -> Ring {
  Ring { vertices: points.map(((x, y)) => Point { x, y }) }
}

fn mistake_in(input: [u8]) -> (Int, Problem)? {
  _ = parse(input) catch mistake { return (mistake.line_number, mistake.problem) }
  none
}

test "outlines belong to the restaurant above, and holes to the outline above" {
  text = """
    # Downtown
    restaurant  Café #9
    outline 0,0 9,0 0,9

    outline -5,-5 +5,-5\t0,5
      hole 0,0 1,0 0,1
    restaurant Wok
    outline 1,1 2,1 1,2 1,1
    """
  expect parse(text) == [
    Zone { restaurant: "Café #9", outline: ring([(0, 0), (9, 0), (0, 9)]), holes: [] },
    Zone {
      restaurant: "Café #9",
      outline: ring([(-5, -5), (5, -5), (0, 5)]),
      holes: [ring([(0, 0), (1, 0), (0, 1)])],
    },
    Zone { restaurant: "Wok", outline: ring([(1, 1), (2, 1), (1, 2)]), holes: [] },
  ]
}

test "a file from Windows is read, and so is an empty one" {
  expect parse("\u{feff}restaurant A\r\noutline 0,0 1,0 0,1\r\n")
    == parse("restaurant A\noutline 0,0 1,0 0,1")
  expect parse("").is_empty()
}

test "a mistake is reported with its line" {
  expect mistake_in([u8('\n'), 0xff]) == (2, :not_utf8)
  expect mistake_in("restaurants A") == (1, :unknown_word)
  expect mistake_in("\n# note\rrestaurant A") == (2, :lone_return)
  expect mistake_in(each("restaurant", "restaurant a\rb", "restaurant \u{1b}[m")) == (1, :bad_name)
  expect mistake_in("outline 0,0 1,0 0,1") == (1, :no_restaurant)
  expect mistake_in("hole 0,0 1,0 0,1") == (1, :no_outline)
  expect mistake_in("restaurant A\n\nrestaurant B\noutline 0,0 1,0 0,1") == (1, :no_zone)
  expect mistake_in("restaurant A\noutline 0,0 1,0 0,1\nrestaurant B\n") == (3, :no_zone)
}

test "a name is any text that's safe to print" (text: Text, ascii: u8) {
  name = "{Char(ascii % 128)}{text}"
  expect zones.is_name(name) == not name.char_list().any(char => char.is_unsafe_to_print())
}

test "a hole can't attach to the previous restaurant's outline" {
  expect mistake_in("restaurant A\noutline 0,0 9,0 0,9\nrestaurant B\nhole 0,0 1,0 0,1")
    == (4, :no_outline)
}

test "a ring needs three points, not counting a repeat of its first" {
  points = each("", "0,0", "0,0 1,1", "0,0 1,1 0,0")
  expect mistake_in("restaurant A\noutline {points}") == (2, :too_few_points)
}

test "a point is two whole numbers" {
  point = each("1", "1,", ",1", "1,2,3", "1.5,2", "1, 2", "-,1", "-+1,1", "x,y")
  expect mistake_in("restaurant A\noutline 0,0 0,1 {point}") == (2, :bad_point)
}

test "a coordinate has to be on the grid" {
  beyond = each("2305843009213693952", "-2305843009213693953", "99999999999999999999")
  expect mistake_in("restaurant A\noutline 0,0 0,1 1,{beyond}") == (2, :off_grid)
  expect parse("restaurant A\noutline 0,0 0,1 2305843009213693951,-2305843009213693952") succeeds
}

test "the map holds every outline, but needn't hold a stray hole" {
  text = "restaurant A\noutline 3,3 9,3 3,9\nhole 0,0 99,0 0,99\noutline -2,5 4,5 4,6"
  expect zones.map_square(parse(text)) == Square { corner: Point { x: -2, y: 3 }, width: 16 }
}
