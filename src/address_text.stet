// Reads a line of a list of addresses, which is blank, a comment, or an ID and a point:
//
//   c17 30,30
import ./geometry { Point }
import ./zone_text { blanks }
import ./zones { is_name }

pub data Address { id: Str, point: Point }

// A line can also have the problems of a zones file's line or point.
pub table Problem | message: LogLine {
  no_point        | "a line has to be an ID and then a point, as in c17 10,-20"
  bad_id          | "an ID can't have control characters in it"
}

// Returns none for a blank line or a comment.
pub fn parse_line(bytes: [u8]) -> Address? {
  line = try zone_text.content_of(bytes)
  id_end = line.find_in(blanks) else fail Problem.no_point
  id = line[..id_end]
  if not is_name(id) { fail Problem.bad_id }

  Address { id, point: zone_text.parse_point(line[line.skip(id_end, blanks)..]) }
}
