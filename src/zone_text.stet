// Reads zones from text, in which each line is blank, a comment or one of these:
//
//   restaurant NAME
//   outline X,Y X,Y X,Y …    a zone of the restaurant above
//   hole X,Y X,Y X,Y …       a hole in the outline above
import ./geometry { Coordinate, Point }
import ./text_meaning {
  Meaning, Progress, after, after_lines, closed, coordinate_in, drawn, meaning_of, point_in,
  points_in, ring_in, without_mark, zones_in,
}
import ./zones { Name, Ring, Zone }

pub table Problem | message: LogLine {
  not_utf8        | "the line isn't UTF-8"
  unknown_word    | "a line has to begin with restaurant, outline, hole or #"
  lone_return     | "a line has to end with a line feed, and not just a carriage return"
  bad_name        | "a restaurant needs a name, with no control characters in it"
  bad_point       | "a point has to be two whole numbers with a comma between them, as in 10,-20"
  off_grid        | "a coordinate has to be from -2^61 to 2^61 - 1"
  too_few_points  | "an outline or a hole needs at least three points"
  no_restaurant   | "an outline has to come after its restaurant"
  no_outline      | "a hole has to come after its outline"
  no_zone         | "this restaurant has no outline"
}

pub data Mistake { line_number: Int, problem: Problem }

pub type Line = blank | restaurant(Name) | outline(Ring) | hole(Ring)

// The restaurant that the next outline belongs to.
data Heading { name: Name, line_number: Int, has_zone: Bool = false }

pub const blanks = ascii_set(" \t")

// The command uses src/atlas_text.stet. This is the plain version that the tests compare it with.
pub fn parse(input: [u8]) -> List<Zone> {
  claim if succeeds { result.map(zone => drawn(zone)) == zones_in(input) }

  spec lines = input.parts('\n')
  spec unmarked = without_mark(input).parts('\n')
  proof text_meaning.mark_is_in_the_first_line(input)
  var parsed = List<Zone>(), heading: Heading? = none, line_number = 0
  for bytes in (input.strip_prefix("\u{feff}") else input).split('\n') {
    invariant 0 <= line_number <= lines.size and _rest.remaining() == unmarked[line_number..]
    invariant progress_of(parsed, heading) == after_lines(lines[..line_number])

    spec before = progress_of(parsed, heading)
    prove after_lines(lines[..line_number + 1]) == after(before, meaning_of(bytes))
    line_number += 1
    line = parse_line(bytes) catch problem { fail Mistake { line_number, problem } }
    match take line {
      :blank => {}
      :restaurant(name) => {
        check_has_zone(heading)
        heading = Heading { name, line_number }
      }
      :outline(outline) => {
        edit owner = heading else fail Mistake { line_number, problem: :no_restaurant }
        owner.has_zone = true
        parsed.push(Zone { restaurant: owner.name, outline, holes: [] })
      }
      :hole(hole) => {
        if heading?.has_zone != true { fail Mistake { line_number, problem: :no_outline } }
        parsed[parsed.size - 1].holes.push(hole)
      }
    }

    prove progress_of(parsed, heading) == after(before, meaning_of(bytes))
  }

  check_has_zone(heading)
  parsed
}

fn check_has_zone(heading: Heading?) {
  if heading is some(Heading { line_number, has_zone: false, .. }) {
    fail Mistake { line_number, problem: :no_zone }
  }
}

pub fn parse_line(bytes: [u8]) -> Line {
  claim if succeeds { meaning(result) == meaning_of(bytes) }

  proof text_meaning.trimming_keeps_words(bytes)
  line = content_of(bytes) else return :blank
  word_end = line.find_in(blanks) else line.size
  rest = line[word_end..].trim()
  proof if word_end > 0 and every byte in line.bytes[..word_end] { not byte.is_space() } {
    text_meaning.first_word_and_rest(line.bytes, word_end)
  }

  match line[..word_end] {
    "restaurant" => :restaurant(Name.of(rest) else fail Problem.bad_name)
    "outline" => :outline(parse_ring(rest))
    "hole" => :hole(parse_ring(rest))
    else => fail Problem.unknown_word
  }
}

// Returns a line without the blanks around it, or none if it's blank or a comment.
pub fn content_of(bytes: [u8]) -> Str? {
  line = bytes.trim().utf8() else fail Problem.not_utf8
  if line.is_empty() or line.starts_with("#") {
    // An editor shows what follows a carriage return as another line, which would be lost here.
    if line.has('\r') { fail Problem.lone_return }
    return none
  }

  line
}

fn parse_ring(text: Str) -> Ring {
  claim if succeeds { closed(result) == ring_in(text.word_list()) }

  spec words = text.word_list()
  var vertices = List<Point>()
  for word in text.words() {
    invariant vertices.size <= words.size and _rest.remaining() == words[vertices.size..]
    invariant vertices == points_in(words[..vertices.size])

    vertices.push(parse_point(word))
  }

  // Many map tools close a ring by repeating its first point.
  if vertices.size > 1 and vertices.first() == vertices.last() { _ = vertices.pop() }
  if vertices.size < 3 { fail Problem.too_few_points }

  Ring { vertices }
}

pub fn parse_point(word: Str) -> Point {
  claim if succeeds { result == point_in(word.bytes) }

  (x, some(y)) = word.cut(',') else fail Problem.bad_point
  Point { x: parse_coordinate(x), y: parse_coordinate(y) }
}

fn parse_coordinate(text: Str) -> Coordinate {
  claim if succeeds { result == coordinate_in(text.bytes) }

  digits = text.strip_prefix("-") else text.trim_prefix("+")
  if digits.is_empty() or not digits.bytes.all(byte => byte.is_digit()) { fail Problem.bad_point }

  number = text.to_int() else fail Problem.off_grid
  Coordinate.of(number) else fail Problem.off_grid
}

pub spec fn meaning(line: Line) -> Meaning {
  match line {
    :blank => :nothing
    :restaurant(name) => :restaurant(name.bytes)
    :outline(ring) => :outline(closed(ring))
    :hole(ring) => :hole(closed(ring))
  }
}

spec fn progress_of(parsed: [Zone], heading: Heading?) -> Progress {
  Progress {
    name: if heading is some(known) { known.name.bytes } else { [] },
    zones: parsed.map(zone => drawn(zone)),
  }
}
