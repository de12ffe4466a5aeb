import sim
import system { FakeDisk }
import ./zones { Ring, Zone }

with Fs, Disk, FileInfo, FileControl = FakeDisk.new()

// An atlas doesn't keep the order of its zones, so they're compared as sorted text.
type Outcome = parsed(zones: List<Text>, map: geometry.Square) | refused(Mistake)

fn describe(zones: [Zone]) -> List<Text> { zones.map(zone => "{zone}").sorted() }

fn plain_outcome(text: [u8]) -> Outcome {
  parsed = zone_text.parse(text) catch mistake { return :refused(mistake) }
  :parsed(describe(parsed), zones.map_square(parsed))
}

fn outcome_in_pieces(text: [u8], size: Int) -> Outcome {
  var parser = Parser {}
  for piece in text.chunks(size) {
    parser.add(piece) catch mistake { return :refused(mistake) }
  }

  atlas = parser.finish() catch mistake { return :refused(mistake) }
  :parsed(describe(zones_held_by(atlas)), atlas.map_square())
}

fn zones_held_by(atlas: Atlas) -> List<Zone> {
  atlas.shapes.flat_map(shape => {
    rings = atlas.rings[shape.rings.start..shape.rings.end].map(ring => {
      span = ring.vertices
      expect atlas.vertices.at(span.start) == atlas.vertices.at(span.end - 1)
      size = span.end - span.start - 1
      Ring { vertices: List.filled_by(size, i => atlas.vertices.at(span.start + i)) }
    })

    shape.restaurants.map(id => Zone {
      restaurant: atlas.names[id],
      outline: rings[0],
      holes: copy rings[1..],
    })
  })
}

fn any_coordinate() -> Text {
  sign = sim.one_of(["", "", "", "-"])
  match Sim.below(4) {
    0 => "{sign}{Sim.below(2)}"
    1 => "{sign}{Sim.below(10.pow(1 + Sim.below(9)))}"
    2 => "{sign}{Sim.below(10.pow(9))}{Sim.below(10.pow(1 + Sim.below(9)))}"
    else => sign + sim.one_of(["00000007", "1073741824", "99999999", "2305843009213693951"])
  }
}

fn any_points() -> Text {
  if Sim.below(2) == 0 {
    return sim.one_of(["0,0 1,0 0,1", "0,0 1,0 0,1 0,0", "0,0 0,0 0,0 0,0"])
  }

  List.filled_by(3 + Sim.below(2), _ => "{any_coordinate()},{any_coordinate()}").join(" ")
}

fn any_text() -> List<u8> {
  var text: Text = sim.one_of(["", "\u{feff}"])
  for _ in 0..Sim.below(4) {
    text.add("restaurant {Sim.below(3)}\n")
    for ring in 0..=Sim.below(3) {
      word = if ring == 0 { "outline" } else { sim.one_of(["outline", "hole"]) }
      text.add("{word} {any_points()}{sim.one_of(["\n", "\n", "\r\n", "\n# note\n"])}")
    }
  }

  text.into_bytes()
}

test "good or damaged text, in any pieces, is read as the plain parser reads it" (size: u8) {
  var text = any_text()
  for _ in 0..Sim.below(3) {
    at = Sim.below(text.size + 1)
    slip = sim.one_of(["", " ", "\t", "\n", ",", "-", "+", "9", "/", ":", "é", "\nhole ", "\n#"])
    text.replace_range(at, min(at + Sim.below(3), text.size), copy slip.bytes)
  }

  expect outcome_in_pieces(text, Int(size) + 1) == plain_outcome(text)
}

test "however its lines end, a text is refused or has all of its zones" (_seed: u8) {
  text = any_text().replace("\r\n", "\n")
  var ended = List<u8>(), has_lone_return = false
  for line in text.split('\n') {
    ending = sim.one_of(["\n", "\n", "\n", "\r\n", "\r\r\n", "\n\r", "\r"])
    has_lone_return = has_lone_return or ending == "\r"
    ended.extend(line)
    ended.extend(ending)
  }

  outcome = outcome_in_pieces(ended, 99)
  if not (has_lone_return and outcome is :refused(_)) {
    expect zones_of(outcome) == zones_of(plain_outcome(text))
  }
}

fn zones_of(outcome: Outcome) -> List<Text>? {
  if outcome is :parsed(zones, _) { zones } else { none }
}

test "each mistake is the plain parser's" {
  text = each(
    "outline 0,0 1,0 0,1",
    "outline 0,0 1,0",
    "hole 0,0 1,0 0,1",
    "restaurant A\nrestaurant B",
    "restaurant A\noutline ",
    "restaurant A\noutline 0,0",
    "restaurant A\noutline 0,0 1,1 0,0",
    "restaurant A\noutline 0,0 1,1 1,",
    "restaurant A\noutline 0,0 1,1 1,2305843009213693952",
    "restaurant A\noutline 0,0 1,0 0,1\nrestaurant B\nhole 0,0 1,0 0,1",
    "restaurant A\n\u{feff}outline 0,0 1,0 0,1",
  )
  expect plain_outcome(text) is :refused(_) and outcome_in_pieces(text, 99) == plain_outcome(text)
}

test "zones share a shape only if their holes are the same too" {
  (outline, hole) = ("outline 0,0 9,0 0,9\n", "hole 1,1 2,1 1,2\n")
  atlas = parse("restaurant A\n{outline}{outline}{hole}restaurant B\n{outline}{hole}{outline}")
  expect atlas.shapes.map(shape => shape.restaurants) == [[0, 1], [0, 1]]
  expect atlas.vertices.count() == 12
}

test "a ring that's remembered is read the same, even after a vertex that's far away" {
  ring = "outline 5,5 9,0 0,9\nhole 5,5 9,0 0,9\n".repeat(2)
  text = "restaurant A\n{ring}outline 0,0 9,0 0,{each(9, 1 << 40)}\n{ring}"
  expect outcome_in_pieces(text, 999) == plain_outcome(text)
}

test "a ring is only recalled for the very same text, and until the memory is full" {
  var recent = RecentRings {}
  vertices = parse("restaurant A\noutline 0,0 9,0 0,9").vertices
  for _ in 0..2 { recent.note("text", 7, vertices, 0) }
  expect recent.recall("text", 7)?.offsets == vertices.near and recent.recall("next", 7) is none

  recent.size = most_recent_bytes + 1
  recent.note("other", 8, vertices, 0)
  expect recent.recall("text", 7) is none
}

test "a wrong guess at a zone's shape isn't shared" {
  var atlas = parse("restaurant A\noutline 0,0 9,0 0,9\noutline 0,0 9,0 0,{each(8, 1 << 40)}")
  start = atlas.vertices.count()
  for i in 0..4 { atlas.vertices.push(atlas.vertices.at(i)) }
  expect atlas.add_zone(0, start, [start + 4], guess: 1) == 2
}

test "a file of several pieces is read whole" {
  text = "restaurant A\n" + "# A long comment\n".repeat(piece_size / 8) + "outline 0,0 9,0 0,9"
  Fs.files["zones"] = copy text.bytes
  expect zones_held_by(read("zones")) == zone_text.parse(text)
}
