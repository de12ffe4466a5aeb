test "a line is an ID, spaces or tabs, and a point" {
  id = each("c17", "Zoë", "g#1", "30,30", "restaurant", "a\u{a0}b")
  gap = each(" ", "\t", " \t  ")
  (before, after) = each(("", ""), (" \t", "\t "), ("", "\r"))
  expect parse_line("{before}{id}{gap}+10,-05{after}")
    == Address { id, point: Point { x: 10, y: -5 } }
}

test "any point of the grid is read" (point: Point) {
  expect parse_line("a {point.x},{point.y}") == Address { id: "a", point }
}

test "a blank line or a comment has no address" {
  expect parse_line(each("", " \t", "\r", "#", "#1 30,30", "  # Monday\r")) is none
}

test "a comment is refused where a zones file's is" {
  expect parse_line("# Monday\rc1 30,30") fails zone_text.Problem.lone_return
  expect parse_line([u8('#'), 0xff]) fails zone_text.Problem.not_utf8
}

test "an ID has to be safe to print" {
  expect parse_line("{each("f\u{7}", "a\rb", "\u{202e}a", "a\u{85}")} 30,30") fails Problem.bad_id
  expect parse_line(concat([[u8(0xff)], " 30,30"])) fails zone_text.Problem.not_utf8
}

test "an ID is followed by one point on the grid, and nothing else" {
  expect parse_line(each("30,30", "c1", "c1 \t", "c1\r30,30")) fails Problem.no_point

  rest = each("30 30", "30, 30", "1.5,2", "1,2,3", "1,2 3,4", "1,2 # home", "b 1,2", "\r1,2")
  expect parse_line("a {rest}") fails zone_text.Problem.bad_point
  expect parse_line("a 2305843009213693952,0") fails zone_text.Problem.off_grid
}
