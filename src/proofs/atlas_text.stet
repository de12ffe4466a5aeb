// Why eight digits at a time give the numbers that a text has, and its lines in any pieces its
// zones.
part of atlas_text

spec fn byte_in(word: u64, k: Int) -> Int {
  if 0 <= k < 8 { Int(u8.wrap(word >> (8 * k))) } else { 0 }
}

spec fn value_in(digits: u64) -> Int {
  10_000_000 * byte_in(digits, 0)
    + 1_000_000 * byte_in(digits, 1)
    + 100_000 * byte_in(digits, 2)
    + 10_000 * byte_in(digits, 3)
    + 1000 * byte_in(digits, 4)
    + 100 * byte_in(digits, 5)
    + 10 * byte_in(digits, 6)
    + byte_in(digits, 7)
}

spec fn are_digits(text: [u8], start: Int, end: Int, number: Int) -> Bool {
  0 <= start <= end <= text.size
    and (every i in start..end { text[i].is_digit() })
    and number == value_of_digits(text[start..end], 10)
}

spec fn is_number(text: [u8], start: Int, end: Int, number: Int) -> Bool {
  0 <= start < end <= text.size
    and (every i in start..end { text[i].is_digit() or text[i] == '-' })
    and parsed_int(text[start..end]) == number
}

proof fn word_has_digits(text: [u8], at: Int, word: u64, count: Int) {
  require 0 <= at <= text.size,
    every k in 0..8 { u8.wrap(word >> (8 * k)) == (text.get(at + k) else 0) }

  spec digits = word ^ (each_byte * '0')
  spec others = (digits | (digits +% each_byte * (0x80 - 10))) & (each_byte * 0x80)
  spec shifted = digits <<% (64 - 8 * count)

  require 1 <= count <= 8, count == others.trailing_zeros() / 8

  claim every k in 0..8 { byte_in(shifted, k) <= 9 }
  claim are_digits(text, at, at + count, value_in(shifted))

  prove every k in 0..8 {
    if k < count {
      '0' <= byte_in(word, k) <= '9' and byte_in(digits, k) == byte_in(word, k) - '0'
    }
  } by bits

  prove every k in 0..8 { byte_in(shifted, k) == byte_in(digits, k + count - 8) }

  prove every i in at..at + count {
    text[i].is_digit() and byte_in(digits, i - at) == text[i] - '0'
  }

  prove every k in 0..8 {
    byte_in(shifted, k) == if k + count >= 8 { text[at + k + count - 8] - '0' } else { 0 }
  }

  prove value_in(shifted) == value_of_digits(text[at..at + count], 10) by {
    unfold value_of_digits(text[at..at + count], 10) 9
  }
}

proof fn one_more_point(text: [u8], start: Int, comma: Int, end: Int, point: Point) {
  require is_number(text, start, comma, point.x),
    is_number(text, comma + 1, end, point.y),
    text[comma] == ','
  require start == 0 or text[start - 1] == ' '
  claim points_in(text[..end].word_list()) == points_in(text[..start].word_list()) + [point]

  word = text[start..end]
  text_meaning.words_split(text[..end], start)
  prove point_in(word) == point
}

proof fn space_adds_no_word(text: [u8]) {
  require text.last() == ' '
  claim text.word_list() == text[..text.size - 1].word_list()
}

spec fn is_between_lines(parser: Parser) -> Bool {
  is_sound_before(parser, parser.atlas.vertices.points.size)
}

// All is well, apart from any vertices from `end` on.
spec fn is_sound_before(parser: Parser, end: Int) -> Bool {
  atlas = parser.atlas
  0 <= parser.zone_start <= end <= atlas.vertices.points.size
    and is_sound_up_to(atlas, parser.zone_start)
    and has_zones(atlas, parser.zones)
    and (parser.ring_ends.is_empty() or parser.heading is not none)
    and are_closed(atlas.vertices.points[..end], parser.zone_start, parser.ring_ends)
    and (parser.heading?.restaurant else -1) < atlas.names.size
    and (every i, name in atlas.names { parser.restaurants.get(name) == i })
    and every name, restaurant in parser.restaurants { atlas.names.get(restaurant) == name }
}

// The zones that have been ended, and the one that's under way.
spec fn progress_of(parser: Parser) -> Progress {
  name = name_of(parser.atlas, parser.heading?.restaurant else -1)
  rings = rings_ending(parser.atlas.vertices.points, parser.zone_start, parser.ring_ends)
  Progress { name, zones: parser.zones + if rings.size > 0 { [Drawn { name, rings }] } else { [] } }
}

// A ring is an outline if no zone is under way, and otherwise a hole.
spec fn after_ring(parser: Parser, ring: [Point]) -> Progress {
  after(progress_of(parser), if parser.ring_ends.is_empty() { :outline(ring) } else { :hole(ring) })
}

spec fn is_up_to_date(parser: Parser) -> Bool {
  is_between_lines(parser)
    and parser.line_number == parser.lines.size
    and progress_of(parser) == after_lines(parser.lines)
}

spec fn has_seen(parser: Parser, text: [u8]) -> Bool {
  is_up_to_date(parser) and are_lines(parser.lines, parser.unfinished_line, text)
}

spec fn are_lines(lines: [List<u8>], unfinished: [u8], text: [u8]) -> Bool {
  not unfinished.has('\n')
    and (every line in lines { not line.has('\n') })
    and text == ended(lines) + unfinished
}

spec fn ended(lines: [List<u8>]) -> [u8] { lines.flat_map(line => line + ['\n']) }

spec fn seen_by(parser: Parser) -> [u8] { ended(parser.lines) + parser.unfinished_line }

proof fn lines_are_parts(lines: [List<u8>], last: [u8], text: [u8]) {
  require are_lines(lines, last, text)
  decreases lines.size
  claim text.parts('\n') == lines + [last]

  line = lines.last() else {
    parts_one(last, '\n')
    return
  }

  earlier = lines[..lines.size - 1]
  lines_are_parts(earlier, line, ended(earlier) + line)
}

proof fn vertices_leave_the_rest(before: Parser, after: Parser) {
  spec points = before.atlas.vertices.points

  require is_between_lines(before), points.is_prefix_of(after.atlas.vertices.points)
  require identical(after, Parser {
    ..before,
    atlas: Atlas { ..before.atlas, vertices: after.atlas.vertices },
    recent: after.recent,
  })

  claim is_sound_before(after, points.size) and progress_of(after) == progress_of(before)

  atlas.zones_stay(before.atlas, after.atlas, before.zone_start, before.zones)
}

proof fn usual_line(line: [u8], word: [u8]) {
  require word == "outline".bytes or word == "hole".bytes, line.starts_with(word + [' '])

  spec ring = ring_in(line[word.size + 1..].trim().word_list())
  claim meaning_of(line)
    == if word == "hole".bytes { Meaning.hole(ring) } else { Meaning.outline(ring) }

  text_meaning.words_split(line, word.size + 1)
  space_adds_no_word(line[..word.size + 1])
  text_meaning.trimming_keeps_words(line[word.size + 1..])
}
