// Reads zones from text, in which each line is blank, a comment or one of these:
//
//   restaurant NAME
//   outline X,Y X,Y X,Y …    a zone of the restaurant above
//   hole X,Y X,Y X,Y …       a hole in the outline above
import ./geometry { Coordinate, Point }
import ./zones { Name, Ring, Zone }

pub table Problem | message: LogLine {
  not_utf8        | "the line isn't UTF-8"
  unknown_word    | "a line has to begin with restaurant, outline, hole or #"
  bad_name        | "a restaurant needs a name, with no control characters in it"
  bad_point       | "a point has to be two whole numbers with a comma between them, as in 10,-20"
  off_grid        | "a coordinate has to be from -2^61 to 2^61 - 1"
  too_few_points  | "an outline or a hole needs at least three points"
  no_restaurant   | "an outline has to come after its restaurant"
  no_outline      | "a hole has to come after its outline"
  no_zone         | "this restaurant has no outline"
}

pub data Mistake { line_number: Int, problem: Problem }

pub type Line = blank | restaurant(Name) | outline(Ring) | hole(Ring)

// The restaurant that the next outline belongs to.
data Heading { name: Name, line_number: Int, has_zone: Bool = false }

const blanks = ascii_set(" \t")

// The command uses src/atlas_text.stet. This is the plain version that the tests compare it with.
pub fn parse(input: [u8]) -> List<Zone> {
  var parsed = List<Zone>(), heading: Heading? = none, line_number = 0
  for bytes in (input.strip_prefix("\u{feff}") else input).split('\n') {
    line_number += 1
    line = parse_line(bytes) catch problem { fail Mistake { line_number, problem } }
    match take line {
      :blank => {}
      :restaurant(name) => {
        check_has_zone(heading)
        heading = Heading { name, line_number }
      }
      :outline(outline) => {
        edit owner = heading else fail Mistake { line_number, problem: :no_restaurant }
        owner.has_zone = true
        parsed.push(Zone { restaurant: owner.name, outline, holes: [] })
      }
      :hole(hole) => {
        if heading?.has_zone != true { fail Mistake { line_number, problem: :no_outline } }
        parsed[parsed.size - 1].holes.push(hole)
      }
    }
  }

  check_has_zone(heading)
  parsed
}

fn check_has_zone(heading: Heading?) {
  if heading is some(Heading { line_number, has_zone: false, .. }) {
    fail Mistake { line_number, problem: :no_zone }
  }
}

pub fn parse_line(bytes: [u8]) -> Line {
  line = bytes.trim().utf8() else fail Problem.not_utf8
  if line.is_empty() or line.starts_with("#") { return :blank }

  word_end = line.find_in(blanks) else line.size
  rest = line[word_end..].trim()
  match line[..word_end] {
    "restaurant" => :restaurant(Name.of(rest) else fail Problem.bad_name)
    "outline" => :outline(parse_ring(rest))
    "hole" => :hole(parse_ring(rest))
    else => fail Problem.unknown_word
  }
}

fn parse_ring(text: Str) -> Ring {
  var vertices = List<Point>()
  for word in text.words() {
    (x, some(y)) = word.cut(',') else fail Problem.bad_point
    vertices.push(Point { x: parse_coordinate(x), y: parse_coordinate(y) })
  }

  // Many map tools close a ring by repeating its first point.
  if vertices.size > 1 and vertices.first() == vertices.last() { _ = vertices.pop() }
  if vertices.size < 3 { fail Problem.too_few_points }

  Ring { vertices }
}

fn parse_coordinate(text: Str) -> Coordinate {
  digits = text.strip_prefix("-") else text.trim_prefix("+")
  if digits.is_empty() or not digits.bytes.all(byte => byte.is_digit()) { fail Problem.bad_point }

  number = text.to_int() else fail Problem.off_grid
  Coordinate.of(number) else fail Problem.off_grid
}
