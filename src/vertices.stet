// A list of points that takes 8 bytes for each, as long as they're all near the first.
import masks
import ./geometry { Bounds, Edge, Point, Square }

pub const near_reach = 1 << 30

pub type Distance = i32 where -near_reach <= it < near_reach
pub data Offset { x: Distance, y: Distance }

// The points from `start` up to `end`.
pub data Span { start: Size, end: Size }

// `near` has the first points, less `origin`. `far` has the rest, from the first that didn't fit.
pub type Vertices {
  pub readonly origin: Point = Point { x: 0, y: 0 },
  pub readonly near: List<Offset> = [],
  far: List<Point> = [],
  pub readonly points: ProofOnly<List<Point>> = proof_only([]),
}
  claim @points.size == @near.size + @far.size
  claim every i in 0..@near.size { is_offset(@near[i], @origin, @points[i]) }
  claim every i in @near.size..@points.size { @points[i] == @far[i - @near.size] }

pub spec fn is_offset(offset: Offset, origin: Point, point: Point) -> Bool {
  point.x == origin.x + offset.x and point.y == origin.y + offset.y
}

pub spec fn edge_at(points: [Point], index: Int) -> Edge {
  opaque
  nowhere = Point { x: 0, y: 0 }
  Edge { from: points.get(index) else nowhere, to: points.get(index + 1) else nowhere }
}

pub spec fn is_in_bounds(point: Point, bounds: Bounds) -> Bool {
  bounds.low.x <= point.x <= bounds.high.x and bounds.low.y <= point.y <= bounds.high.y
}

pub fn Vertices.new() -> Vertices { Vertices {} }

pub fn Vertices.count(self) -> Size { @near.size + @far.size }

pub inline fn Vertices.at(self, index: Size) -> Point {
  claim index < @points.size and result == @points[index]

  if index >= @near.size { return @far[index - @near.size] }
  @point_of(@near[index])
}

pub inline fn Vertices.point_of(self, offset: Offset) -> Point {
  Point { x: @origin.x + offset.x, y: @origin.y + offset.y }
}

// Returns the edge from this point to the next.
pub inline fn Vertices.edge(self, index: Size) -> Edge {
  claim result == edge_at(@points, index)

  Edge { from: @at(index), to: @at(index + 1) }
}

// Asks for the points of so many edges, which will be read soon.
pub inline fn Vertices.prefetch(self, start: Size, edge_count: u8) {
  for i in start..start + edge_count + points_per_line by points_per_line { @near.prefetch(i) }
}

const points_per_line = 8
const lanes = 16

// Counts the points from `start` that are well inside the square, up to `end` or the first that
// isn't.
pub inline fn Vertices.count_well_inside(self, start: Size, end: Size, square: Square) -> Int {
  claim if start <= end { 0 <= result <= end - start }
  claim every i in start..start + result { i < @points.size and square.has_well_inside(@points[i]) }

  if end + lanes <= @near.size
      and @offset_of(square.corner) is some(low)
      and @offset_of(square.far_corner()) is some(high) {
    for first in start..end by lanes {
      invariant every i in start..first { i >= end or square.has_well_inside(@points[i]) }

      points = @near[first..first + lanes]
      outside = ~masks.bitmask_x16(k => {
        (low.x < points[k].x)
          & (points[k].x <= high.x)
          & (low.y < points[k].y)
          & (points[k].y <= high.y)
      })

      if outside != 0 { return min(first + outside.trailing_zeros(), end) - start }
    }
  } else {
    for i in start..end {
      if not square.has_well_inside(@at(i)) { return i - start }
    }
  }

  end - start
}

pub inline fn Vertices.push(edit self, point: Point) {
  claim @points == old @points + [point]

  if @near.is_empty() { @origin = point }
  if @far.is_empty() and @offset_of(point) is some(offset) {
    @near.push(offset)
  } else {
    @far.push(point)
  }

  @points = proof_only(@points + [point])
}

pub fn Vertices.are_all_near(self) -> Bool { @far.is_empty() }

// Some of a list's points, kept in the form that they have there.
pub type Excerpt {
  pub readonly origin: Point,
  pub readonly offsets: List<Offset>,
  pub readonly points: ProofOnly<List<Point>>,
}
  claim @points.size == @offsets.size
  claim every i in 0..@points.size { is_offset(@offsets[i], @origin, @points[i]) }

pub fn Vertices.excerpt(self, start: Size) -> Excerpt {
  require @are_all_near(), start <= @near.size
  claim result.points == @points[start..]

  Excerpt { origin: @origin, offsets: copy @near[start..], points: proof_only(@points[start..]) }
}

// Returns false, and adds nothing, if this list can't take the points in that form.
pub fn Vertices.extend(edit self, excerpt: Excerpt) -> Bool {
  claim @points == if result { old @points + excerpt.points } else { old @points }

  if not @are_all_near() or excerpt.origin != @origin { return false }

  @near.extend(excerpt.offsets)
  @points = proof_only(@points + excerpt.points)
  true
}

pub inline fn Vertices.offset_of(self, point: Point) -> Offset? {
  claim if result is some(offset) { is_offset(offset, @origin, point) }

  (x, y) = (point.x - @origin.x, point.y - @origin.y)
  if not (-near_reach <= x < near_reach and -near_reach <= y < near_reach) { return none }
  Offset { x: i32(x), y: i32(y) }
}

pub fn Vertices.truncate(edit self, count: Size) {
  claim @points == (old @points)[..min(count, old @points.size)]

  @points = proof_only(@points[..min(count, @points.size)])
  @far.truncate(max(count - @near.size, 0))
  @near.truncate(count)
}

// Whether the points from `other` on begin with those of the span.
pub fn Vertices.repeats(self, span: Span, other: Size) -> Bool {
  claim if result {
    every i in span.start..span.end { @points.get(i) == @points.get(other + i - span.start) }
  }

  size = span.end - span.start
  if @far.is_empty() {
    return @near[span.start..span.end] == @near[other..other + size]
  }

  for i in 0..size {
    if @at(span.start + i) != @at(other + i) { return false }
  }

  true
}

pub fn Vertices.bounds(self, span: Span) -> Bounds {
  claim every i in span.start..span.end { i < @points.size and is_in_bounds(@points[i], result) }

  if span.end <= @near.size { return @near_bounds(span) }

  var bounds = Bounds.of(@at(span.start))
  for i in span.start..span.end { bounds = bounds.join(Bounds.of(@at(i))) }
  bounds
}

simd fn Vertices.near_bounds(self, span: Span) -> Bounds {
  proved require span.end <= @near.size
  claim every i in span.start..span.end { is_in_bounds(@points[i], result) }

  var west = @near[span.start].x, south = @near[span.start].y
  var east = west, north = south
  for offset in @near[span.start..span.end] {
    (west, south) = (min(west, offset.x), min(south, offset.y))
    (east, north) = (max(east, offset.x), max(north, offset.y))
  }

  Bounds {
    low: @point_of(Offset { x: west, y: south }),
    high: @point_of(Offset { x: east, y: north }),
  }
}
