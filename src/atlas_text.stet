// Reads the zones' text into an atlas, a piece at a time.
//
// Rings that are written in the usual way are read here, eight digits at once. Every other line
// goes to zone_text, which decides what it means or what's wrong with it.
part proofs/atlas_text

import crc
import io
import ./atlas {
  Atlas, are_closed, has_zones, is_closed, is_finished, is_sound_up_to, name_of, ring_start,
  rings_ending, zone_of,
}
import ./geometry { Coordinate, Point }
import ./text_meaning {
  Drawn, Meaning, Progress, after, after_lines, meaning_of, point_in, points_in, ring_in, zones_in,
}
import ./vertices { Excerpt, Vertices }
import ./zone_text { Mistake, Problem }
import ./zones { Name }

// The restaurant that the next outline belongs to.
data Heading { restaurant: Size, line_number: Int }

type Parser {
  atlas: Atlas = Atlas {},
  restaurants: Map<Text, Size> = Map(),
  shapes_by_checksum: Map<u32, Size> = Map(),
  recent: RecentRings = RecentRings {},
  line_number: Int = 0,
  unfinished_line: List<u8> = [],
  heading: Heading? = none,

  // The heading's latest zone, which may still get more holes. It has no rings before an outline.
  zone_start: Size = 0,
  ring_ends: List<Size> = [],
  zone_checksum: u32 = 0,

  lines: ProofOnly<List<List<u8>>> = proof_only([]),
  zones: ProofOnly<List<Drawn>> = proof_only([]),  // Those that have been added to the atlas.
}

// A piece this small stays in the processor's cache between being read and being parsed.
const piece_size = 128 * 1024

// Fails with `changed` if the file is written to meanwhile.
pub fn read(path: Path) -> Atlas {
  claim never uses files except [files.read]
  claim if succeeds {
    is_finished(result) and has_zones_of_file(result, path.display())
  }

  claim if succeeds { io.File.fail_if_changed never failed }

  file = io.open(path)
  if file.stat().kind != :file { return parse(file.read_all()) }

  // If the file changed meanwhile, a mistake in what was read isn't to be believed either.
  reading = file.fail_if_changed(() => {
    Reading.parsed(read_in_pieces(file)) catch Mistake(mistake) { Reading.refused(mistake) }
  })

  match take reading {
    :parsed(atlas) => atlas
    :refused(mistake) => fail mistake
  }
}

spec fn has_zones_of_file(atlas: Atlas, name: Str) -> Bool {
  every text: List<u8> {
    if io.holds(name, text) { has_zones(atlas, zones_in(text)) }
  }
}

type Reading = parsed(Atlas) | refused(Mistake)

fn read_in_pieces(file: io.File) -> Atlas {
  claim if succeeds { is_finished(result) and has_zones_of_file(result, file.name) }

  var parser = Parser {}, piece = List.filled(piece_size, u8(0)), at = 0
  loop {
    invariant has_seen(parser, seen_by(parser)) and seen_by(parser).size == at and piece.size > 0
    invariant every text: List<u8> {
      if io.holds(file.name, text) { seen_by(parser).is_prefix_of(text) }
    }

    size = file.read_at(at, edit piece)
    if size == 0 { return parser.finish() }

    parser.add(piece[..size])
    at += size
  }
}

pub fn parse(text: [u8]) -> Atlas {
  claim if succeeds { is_finished(result) and has_zones(result, zones_in(text)) }

  var parser = Parser {}
  parser.add(text)
  parser.finish()
}

fn Parser.add(edit self, piece: [u8]) {
  spec text = seen_by(old self) + piece
  proved require has_seen(self, seen_by(self))
  claim if succeeds { has_seen(self, text) }

  var rest = piece
  while rest.find('\n') is some(end) {
    invariant has_seen(self, seen_by(self)) and seen_by(self) + rest == text

    if @unfinished_line.is_empty() {
      @add_line(rest[..end])
    } else {
      @unfinished_line.extend(rest[..end])
      @add_line(@unfinished_line.take())
    }

    rest = rest[end + 1..]
  }

  @unfinished_line.extend(rest)
}

fn Parser.finish(take self) -> Atlas {
  proved require has_seen(self, seen_by(self))
  claim if succeeds {
    is_finished(result) and has_zones(result, zones_in(seen_by(old self)))
  }

  proof lines_are_parts(@lines, @unfinished_line, seen_by(self))
  @add_line(@unfinished_line.take())
  @end_restaurant()
  spec unsorted = @atlas
  @atlas.sort_shapes()
  proof atlas.order_keeps_zones(unsorted, @atlas, @zones)
  take @atlas
}

fn Parser.add_line(edit self, bytes: [u8]) {
  proved require is_up_to_date(self)
  claim if succeeds { is_up_to_date(self) and @lines == old @lines + [bytes] }

  @line_number += 1
  line = if @line_number == 1 { bytes.strip_prefix("\u{feff}") else bytes } else { bytes }
  if not @add_usual_line(line) { @add_any_line(line) }
  @lines = proof_only(@lines + [bytes])
}

// Returns false if the line has yet to be read.
inline fn Parser.add_usual_line(edit self, line: [u8]) -> Bool {
  proved require is_between_lines(self)
  claim is_between_lines(self)
  claim progress_of(self)
    == if result { after(progress_of(old self), meaning_of(line)) } else { progress_of(old self) }

  if line.strip_prefix("outline ") is some(points) and @heading is not none {
    // If the line turns out to be wrong, nothing more is read.
    @end_zone()
    proof usual_line(line, "outline".bytes)
    @add_usual_ring(points.trim())
  } else if line.strip_prefix("hole ") is some(points) and not @ring_ends.is_empty() {
    proof usual_line(line, "hole".bytes)
    @add_usual_ring(points.trim())
  } else {
    false
  }
}

fn Parser.add_any_line(edit self, line: [u8]) {
  proved require is_between_lines(self)
  claim if succeeds {
    is_between_lines(self) and progress_of(self) == after(progress_of(old self), meaning_of(line))
  }

  match zone_text.parse_line(line) catch problem { fail @mistake(problem) } {
    :blank => {}
    :restaurant(name) => {
      @end_restaurant()
      @start_restaurant(name)
    }
    :outline(outline) => {
      if @heading is none { fail @mistake(:no_restaurant) }
      @end_zone()
      @add_ring(outline.vertices, crc.crc32c(0, line))
    }
    :hole(hole) => {
      if @ring_ends.is_empty() { fail @mistake(:no_outline) }
      @add_ring(hole.vertices, crc.crc32c(0, line))
    }
  }
}

fn Parser.start_restaurant(edit self, name: Name) {
  proved require is_between_lines(self) and @ring_ends.is_empty()
  claim is_between_lines(self)
    and progress_of(self) == after(progress_of(old self), :restaurant(name.bytes))

  restaurant = @restaurants.get_or_insert(name, @atlas.names.size)
  if restaurant == @atlas.names.size { @atlas.names.push(name) }
  @heading = Heading { restaurant, line_number: @line_number }
  proof atlas.zones_stay(old @atlas, @atlas, @zone_start, @zones)
}

fn Parser.mistake(self, problem: Problem) -> Mistake {
  Mistake { line_number: @line_number, problem }
}

fn Parser.add_ring(edit self, points: [Point], checksum: u32) {
  proved require is_between_lines(self) and points.size >= 3 and @heading is not none
  claim is_between_lines(self) and progress_of(self) == after_ring(old self, points + [points[0]])

  for i, point in points {
    invariant @atlas.vertices.points == (old self).atlas.vertices.points + points[..i]

    @atlas.vertices.push(point)
  }

  @atlas.vertices.push(points[0])
  proof vertices_leave_the_rest(old self, self)
  @end_ring(checksum)
}

// Adds the ring and returns true, unless it's written in some unusual way.
fn Parser.add_usual_ring(edit self, text: [u8]) -> Bool {
  proved require is_between_lines(self) and @heading is not none
  claim is_between_lines(self)
  claim progress_of(self)
    == if result { after_ring(old self, ring_in(text.word_list())) } else { progress_of(old self) }

  (checksum, start) = (crc.crc32c(0, text), @atlas.vertices.count())
  is_recalled = @recent.recall(text, checksum) is some(ring) and @atlas.vertices.extend(ring)
  if not is_recalled {
    if not parse_usual_ring(edit @atlas.vertices, text) {
      proof vertices_leave_the_rest(old self, self)
      return false
    }

    if @atlas.vertices.are_all_near() { @recent.note(text, checksum, @atlas.vertices, start) }
  }

  proof vertices_leave_the_rest(old self, self)
  @end_ring(checksum)
  true
}

fn Parser.end_ring(edit self, checksum: u32) {
  spec start = ring_start(old @zone_start, old @ring_ends, old @ring_ends.size)
  proved require is_sound_before(self, start) and @heading is not none
  proved require is_closed(@atlas.vertices.points, start, @atlas.vertices.points.size)
  claim is_between_lines(self)
    and progress_of(self) == after_ring(old self, @atlas.vertices.points[start..])

  @ring_ends.push(@atlas.vertices.count())
  prove rings_ending(@atlas.vertices.points, @zone_start, @ring_ends)
    == rings_ending(@atlas.vertices.points, @zone_start, old @ring_ends)
      + [@atlas.vertices.points[start..]]
  @zone_checksum = crc.crc32c(@zone_checksum, checksum.le_bytes())
}

fn Parser.end_zone(edit self) {
  proved require is_between_lines(self)
  claim is_between_lines(self)
    and @ring_ends.is_empty()
    and progress_of(self) == progress_of(old self)

  if @ring_ends.is_empty() { return }

  heading = @heading else panic("an outline needs a restaurant")
  guess = @shapes_by_checksum.get(@zone_checksum)
  shape = @atlas.add_zone(heading.restaurant, @zone_start, @ring_ends, guess)
  proof atlas.zone_is_added(old @atlas, @atlas, @zones, shape, heading.restaurant)
  @zones = proof_only(@zones + [zone_of(@atlas, shape, heading.restaurant)])
  if guess is none { @shapes_by_checksum[@zone_checksum] = shape }

  @zone_start = @atlas.vertices.count()
  @ring_ends.clear()
  @zone_checksum = 0
}

fn Parser.end_restaurant(edit self) {
  proved require is_between_lines(self)
  claim if succeeds {
    is_between_lines(self) and @ring_ends.is_empty() and progress_of(self) == progress_of(old self)
  }

  if @heading is some(heading) and @ring_ends.is_empty() {
    fail Mistake { line_number: heading.line_number, problem: :no_zone }
  }

  @end_zone()
}

// Districts and parks are written out again and again, so a ring whose checksum comes up twice is
// remembered. This starts afresh when it's full.
type RecentRings { by_checksum: Map<u32, KnownRing?> = Map(), size: Int = 0 }

type KnownRing { text: List<u8>, vertices: Excerpt }
  claim is_closed(@vertices.points, 0, @vertices.points.size)
  claim @vertices.points == ring_in(@text.word_list())

const most_recent_bytes = 2 << 20
const bytes_per_checksum = 128

fn RecentRings.recall(self, text: [u8], checksum: u32) -> read Excerpt? {
  some(some(ring)) = @by_checksum.get(checksum) else return none
  if ring.text == text { ring.vertices } else { none }
}

// The ring is the last of the vertices, from `start` on.
fn RecentRings.note(edit self, text: [u8], checksum: u32, vertices: Vertices, start: Size) {
  proved require is_closed(vertices.points, start, vertices.points.size)
  proved require vertices.points[start..] == ring_in(text.word_list())

  if @size > most_recent_bytes { self = RecentRings {} }

  if @by_checksum.has(checksum) {
    @by_checksum[checksum] = some(KnownRing { text: copy text, vertices: vertices.excerpt(start) })
    @size += text.size + 8 * (vertices.count() - start)
  } else {
    @by_checksum[checksum] = none
    @size += bytes_per_checksum
  }
}

// Adds a closed ring, if the text has enough points with single spaces between them, and no plus
// signs. Otherwise it adds nothing, and returns false.
fn parse_usual_ring(edit vertices: Vertices, text: [u8]) -> Bool {
  claim (old vertices).points.is_prefix_of(vertices.points)
  claim if result {
    is_closed(vertices.points, (old vertices).points.size, vertices.points.size)
      and vertices.points == (old vertices).points + ring_in(text.word_list())
  } else {
    vertices.points == (old vertices).points
  }

  start = vertices.count()
  if parse_usual_points(edit vertices, text) {
    first = vertices.at(start)
    if vertices.at(vertices.count() - 1) != first { vertices.push(first) }
    if vertices.count() - start > 3 { return true }
  }

  vertices.truncate(start)
  false
}

fn parse_usual_points(edit vertices: Vertices, text: [u8]) -> Bool {
  claim (old vertices).points.is_prefix_of(vertices.points)
  claim if result {
    vertices.points == (old vertices).points + points_in(text.word_list())
  }

  var at: Size = 0
  loop {
    // Each turn starts at a word, and the words before it have become vertices.
    invariant at <= text.size and (at == 0 or text[at - 1] == ' ')
    invariant vertices.points == (old vertices).points + points_in(text[..at].word_list())

    spec start = at
    x = read_coordinate(text, edit at) else return false
    if at >= text.size or text[at] != ',' { return false }

    spec comma = at
    at += 1
    y = read_coordinate(text, edit at) else return false
    proof one_more_point(text, start, comma, at, Point { x, y })
    vertices.push(Point { x, y })
    if at >= text.size { return true }
    if text[at] != ' ' { return false }

    proof space_adds_no_word(text[..at + 1])
    at += 1
  }
}

const each_byte: u64 = 0x0101_0101_0101_0101

// Returns none if there's no number at this place, or it has more than 18 digits.
inline fn read_coordinate(text: [u8], edit at: Size) -> Coordinate? {
  claim if result is some(number) { is_number(text, old at, at, number) }

  is_negative = at < text.size and text[at] == '-'
  if is_negative { at += 1 }

  number = try read_digits(text, edit at)
  Coordinate.of(if is_negative { -number } else { number })
}

inline fn read_digits(text: [u8], edit at: Size) -> Int? {
  claim if result is some(number) { old at < at and are_digits(text, old at, at, number) }

  // A byte is now a digit's value, or else over 9. A carry only spoils the bytes after such a one.
  word = text[at..].load_le64_padded()
  digits = word ^ (each_byte * '0')
  others = (digits | (digits +% each_byte * (0x80 - 10))) & (each_byte * 0x80)
  if others == 0 {
    proof word_has_digits(text, at, word, 8)
    var number = eight_digits(digits)
    at += 8
    while at < text.size and text[at].is_digit() {
      if number >= 100_000_000_000_000_000 { return none }
      number = number * 10 + (text[at] - '0')
      at += 1
    }

    return number
  }

  count = others.trailing_zeros() / 8
  if count == 0 { return none }

  proof word_has_digits(text, at, word, count)
  at += count
  eight_digits(digits <<% (64 - 8 * count))
}

// Joins digits into pairs, those into fours and those into one number. The first is the lowest
// byte. Each product has the sums that are needed in its lower half, and the rest of it is dropped.
inline fn eight_digits(digits: u64) -> Int {
  claim if every k in 0..8 { byte_in(digits, k) <= 9 } { result == value_in(digits) }

  pairs = ((digits *% (10 * 0x100 + 1)) >> 8) & 0x00ff_00ff_00ff_00ff
  fours = ((pairs *% (100 * 0x1_0000 + 1)) >> 16) & 0x0000_ffff_0000_ffff
  Int((fours *% (10_000 * 0x1_0000_0000 + 1)) >> 32)
}
