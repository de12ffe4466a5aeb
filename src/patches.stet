// A patch is a divided square's edges, with what each of them means to each quarter.
//
// It does the job of a Cell (src/cells.stet), which the tests compare it with. But it names edges
// where a Cell copies them, and it works out all four quarters in one pass.
import masks
import ./atlas { Atlas, PackedRing, RingBits }
import ./blocks { Block, block_size }
import ./geometry { Edge, Point, Quarter, Square }
import ./marks { Marks }
import ./quarter_codes {
  Ends, distant_ends, code_of, find_codes, out_of_reach, widest_small_square,
}
import ./runs { Run, first_lanes, longest_run, block_of, no_run, slack }
import ./vertices { Offset, Vertices }

// A patch's lists are reused from one square to the next. `runs` and `ends` go on for `slack` items
// past the patch's `size`.
pub type Patch {
  pub readonly size: Size = 0,
  pub readonly runs: List<Run> = [],
  blocks: List<Block> = [],

  // From the first small square down, each run is one edge, and has its coordinates beside it.
  pub readonly has_single_edges: Bool = false,
  ends: List<Ends> = [],
}

// Runs with their codes, as they're made for a square that isn't small.
data Coded { runs: List<Run> = [], codes: List<u8> = [] }

inline fn Coded.add(edit self, run: Run, code: u8) {
  @runs.push(run)
  @codes.push(code)
}

pub fn Patch.new() -> Patch { Patch {} }

// Returns a patch whose first quarter is the map's square, so that the map is like any quarter.
pub fn Patch.around_map(atlas: Atlas, map: Square) -> Patch {
  var coded = Coded {}
  for index, shape in atlas.shapes {
    for place, ring in atlas.rings[shape.rings.start..shape.rings.end] {
      id = u64((index << atlas.ring_bits) + place)
      coded.add_ring(atlas.vertices, ring, (id << 1) | u64(place == 0), map)
    }
  }

  var patch = Patch {}
  patch.set_coded(coded, atlas.ring_bits)
  patch
}

// A ring starts out as if the corner were outside it. Each edge that the corner's ray meets changes
// that.
fn Coded.add_ring(edit self, vertices: Vertices, ring: PackedRing, tag: u64, map: Square) {
  is_inside = map.has_well_inside(ring.bounds.low) and map.has_well_inside(ring.bounds.high)
  var first = ring.vertices.start
  while first + 1 < ring.vertices.end {
    end = min(first + 1 + longest_run, ring.vertices.end)
    inner_edges =
      (if is_inside { end - first } else { vertices.count_well_inside(first, end, map) }) - 1
    if inner_edges > 0 {
      @add(Run.of(first, u8(inner_edges), tag), 1)
      first += inner_edges
    } else {
      edge = vertices.edge(first)
      @add(Run.of(first, 1, tag), u8(edge.touches(map)) | (u8(edge.crosses_ray(map.corner)) << 4))
      first += 1
    }
  }
}

// Gives the index of each run that counts toward a quarter, and whether its ring blocks the corner.
pub inline fn Patch.kept(self, quarter: Quarter) -> Marks { Marks.new(@blocks, quarter, :kept) }

// Gives a run of each shape that covers a quarter, but doesn't cover the whole square.
pub inline fn Patch.covering(self, quarter: Quarter) -> Marks {
  Marks.new(@blocks, quarter, :covering)
}

// Tests the first edge of each run that counts toward a quarter.
pub inline fn Patch.any_first_edge(
  self,
  quarter: Quarter,
  vertices: Vertices,
  test: fn(Edge) -> Bool,
) -> Bool {
  for (at, _) in @kept(quarter) {
    if test(@first_edge(at, vertices)) { return true }
  }

  false
}

// The coordinates beside a run are much quicker to reach than those among all the vertices.
inline fn Patch.first_edge(self, i: Size, vertices: Vertices) -> Edge {
  if not @has_single_edges or @ends[i].x0 == distant_ends.x0 {
    return vertices.edge(@runs[i].first())
  }

  Ends { x0, y0, x1, y1 } = @ends[i]
  Edge {
    from: vertices.point_of(Offset { x: x0, y: y0 }),
    to: vertices.point_of(Offset { x: x1, y: y1 }),
  }
}

pub inline fn Patch.run_count(self, quarter: Quarter) -> Int {
  marks.count(@blocks, quarter, :kept)
}

// An edge counts once for each zone that has its shape.
pub inline fn Patch.has_more_edges(self, atlas: Atlas, quarter: Quarter, limit: Int) -> Bool {
  if @run_count(quarter) > limit { return true }
  if @has_single_edges and not atlas.has_shared_shapes { return false }

  var count = 0
  for (at, _) in @kept(quarter) {
    run = @runs[at]
    count += run.count() * atlas.shapes[run.shape(atlas.ring_bits)].restaurants.size
  }

  count > limit
}

// Makes this the patch of `square`, which is that quarter of `parent`.
pub simd fn Patch.divide(edit self, atlas: Atlas, parent: Patch, quarter: Quarter, square: Square) {
  require square.width > 1

  if parent.has_single_edges {
    @take_single_edges(parent, quarter)
  } else if is_small(square, atlas.vertices) and parent.has_short_runs(quarter) {
    @cut_into_single_edges(parent, quarter, atlas.vertices)
  } else {
    return @set_coded(parent.cut_between_quarters(quarter, atlas.vertices, square), atlas.ring_bits)
  }

  centre = atlas.vertices.offset_of(square.quarter(3).corner) else panic("the square is small")
  @blocks.clear()
  for start in 0..@size by block_size {
    codes = @single_codes(start, atlas, centre, square)
    @blocks.push(block_of(@runs, @size, start, atlas.ring_bits, codes))
  }

  blocks.settle(edit @blocks)
}

inline fn Patch.single_codes(
  self,
  start: Size,
  atlas: Atlas,
  centre: Offset,
  square: Square,
) -> [u8; block_size] {
  count = min(@size - start, block_size)
  var codes = find_codes(@ends[start..], count, centre, i32(square.width / 2))
  var left_over = masks.bitmask_x64(lane => codes[lane] == out_of_reach) & first_lanes(count)
  while left_over != 0 {
    lane = left_over.trailing_zeros()
    codes[lane] = code_of(atlas.vertices.edge(@runs[start + lane].first()), square)
    left_over = masks.clear_first_set_bit(left_over)
  }

  codes
}

fn is_small(square: Square, vertices: Vertices) -> Bool {
  square.width <= widest_small_square
    and vertices.offset_of(square.corner) is not none
    and vertices.offset_of(square.far_corner()) is not none
}

// Below about this length, it's quicker to put each edge in a vector's lane than to follow a run.
const short_run = 8

fn Patch.has_short_runs(self, quarter: Quarter) -> Bool {
  @edge_count(quarter) < short_run * @run_count(quarter)
}

fn Patch.edge_count(self, quarter: Quarter) -> Int {
  var count = 0
  for (at, _) in @kept(quarter) { count += @runs[at].count() }
  count
}

inline fn Patch.start_single_edges(edit self, size: Size) {
  (@size, @has_single_edges) = (size, true)
  @runs.grow_to(size + slack, no_run)
  @ends.grow_to(size + slack, distant_ends)
}

inline fn Patch.take_single_edges(edit self, parent: Patch, quarter: Quarter) {
  @start_single_edges(parent.run_count(quarter))
  var at: Size = 0
  for (from, is_blocking) in parent.kept(quarter) {
    @runs[at] = parent.runs[from].with_corner(is_blocking)
    @ends[at] = parent.ends[from]
    at += 1
  }
}

simd fn Patch.cut_into_single_edges(
  edit self,
  parent: Patch,
  quarter: Quarter,
  vertices: Vertices,
) {
  @start_single_edges(parent.edge_count(quarter))
  for (from, _) in parent.kept(quarter) {
    vertices.prefetch(parent.runs[from].first(), parent.runs[from].count())
  }

  var at: Size = 0
  for (from, is_blocking) in parent.kept(quarter) {
    run = parent.runs[from].with_corner(is_blocking)
    for first in run.first()..run.first() + run.count() {
      @runs[at] = Run.of(first, 1, run.ring)
      @ends[at] = if first + 1 < vertices.near.size {
        Ends.of(vertices.near[first], vertices.near[first + 1])
      } else {
        distant_ends
      }

      at += 1
    }
  }
}

// How many runs ahead to ask for vertices, which are scattered through memory.
const runs_ahead = 4

// Cuts a quarter's runs so that each is well inside one of its own quarters, or else is one edge.
simd fn Patch.cut_between_quarters(
  self,
  quarter: Quarter,
  vertices: Vertices,
  square: Square,
) -> Coded {
  require square.width > 1

  var runs = List<Run>(), coded = Coded {}
  for (at, is_blocking) in @kept(quarter) { runs.push(@runs[at].with_corner(is_blocking)) }
  for i, run in runs {
    if runs.get(i + runs_ahead) is some(later) { vertices.prefetch(later.first(), later.count()) }

    if run.count() == 1 {
      coded.add(run, code_of(vertices.edge(run.first()), square))
      continue
    }

    var first = run.first()
    end = first + run.count()
    while first < end {
      inner = square.quarter_with(vertices.at(first))
      inner_edges = vertices.count_well_inside(first, end + 1, square.quarter(inner)) - 1
      count = max(inner_edges, 1)
      code = if inner_edges > 0 { u8(1) << inner } else { code_of(vertices.edge(first), square) }
      coded.add(Run.of(first, u8(count), run.ring), code)
      first += count
    }
  }

  coded
}

simd fn Patch.set_coded(edit self, take coded: Coded, ring_bits: RingBits) {
  Coded { runs, codes } = take coded
  (@size, @has_single_edges, @runs) = (runs.size, false, runs)
  @runs.grow_by(slack, no_run)
  @blocks.clear()
  for start in 0..@size by block_size {
    count = min(@size - start, block_size)
    var block_codes = [u8(0); block_size]
    block_codes[..count].copy_from(codes[start..start + count])
    @blocks.push(block_of(@runs, @size, start, ring_bits, block_codes))
  }

  blocks.settle(edit @blocks)
}
