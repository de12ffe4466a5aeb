// For proofs: which zones a text has. It's only meant for a text with no mistake in it.
part proofs/text_meaning

import ./geometry { Point, highest_coordinate, lowest_coordinate }
import ./zones { Ring, Zone }

// A zone as it's written: its outline and then its holes, each ending with its first point again.
pub spec data Drawn { name: List<u8>, rings: List<List<Point>> }

pub spec fn drawn(zone: Zone) -> Drawn {
  Drawn {
    name: zone.restaurant.bytes,
    rings: [closed(zone.outline)] + zone.holes.map(hole => closed(hole)),
  }
}

pub spec fn closed(ring: Ring) -> [Point] { ring.vertices + [ring.vertices[0]] }

pub spec fn zones_in(text: [u8]) -> [Drawn] { after_lines(text.parts('\n')).zones }

// The zones so far, and the restaurant that the next one belongs to.
pub spec data Progress { name: List<u8> = [], zones: List<Drawn> = [] }

pub spec fn after_lines(lines: [List<u8>]) -> Progress {
  last = lines.last() else return Progress {}
  line = if lines.size == 1 { without_mark(last) } else { last }
  after(after_lines(lines[..lines.size - 1]), meaning_of(line))
}

pub spec fn without_mark(text: [u8]) -> [u8] { text.strip_prefix("\u{feff}") else text }

pub spec type Meaning = nothing | restaurant(List<u8>) | outline(List<Point>) | hole(List<Point>)

pub spec fn after(progress: Progress, meaning: Meaning) -> Progress {
  Progress { name, zones } = progress
  match meaning {
    :nothing => progress
    :restaurant(next) => Progress { name: next, zones }
    :outline(ring) => Progress { name, zones: zones + [Drawn { name, rings: [ring] }] }
    :hole(ring) => {
      last = zones.last() else return progress
      Progress {
        name,
        zones: zones[..zones.size - 1] + [Drawn { ..last, rings: last.rings + [ring] }],
      }
    }
  }
}

pub spec fn meaning_of(line: [u8]) -> Meaning {
  opaque
  words = line.word_list()
  first = words.first() else return :nothing
  if first == "outline".bytes { return :outline(ring_in(words[1..])) }
  if first == "hole".bytes { return :hole(ring_in(words[1..])) }
  if first == "restaurant".bytes {
    :restaurant((line.trim().strip_prefix(first) else []).trim())
  } else {
    :nothing
  }
}

pub spec fn ring_in(words: [List<u8>]) -> [Point] {
  points = points_in(words)
  first = points.first() else return []
  if points.size > 1 and points.last() == first { points } else { points + [first] }
}

pub spec fn points_in(words: [List<u8>]) -> [Point] { words.map(word => point_in(word)) }

pub spec fn point_in(word: [u8]) -> Point {
  opaque
  (x, y) = word.cut(',')
  Point { x: coordinate_in(x), y: coordinate_in(y else []) }
}

pub spec fn coordinate_in(digits: [u8]) -> geometry.Coordinate {
  number = parsed_int(digits) else 0
  if lowest_coordinate <= number <= highest_coordinate { number } else { 0 }
}
