// A patch is a divided square's edges, with what each of them means to each quarter.
//
// It does the job of a Cell (src/cells.stet), which the tests compare it with. But it names edges
// where a Cell copies them, and it works out all four quarters in one pass.
import hint
import masks
import ./atlas { Atlas, PackedRing, RingBits }
import ./blocks { Block, Masks, block_size }
import ./geometry { Bounds, Edge, Point, Quarter, Square }
import ./quarter_codes { Batch, exact_code, out_of_reach, widest_small_square }
import ./vertices { Offset, Vertices }

// Edges in a row of one ring. In a large square most edges are in long runs, which stay whole as
// they're handed down. `edges` has the first one above a byte for their number. `ring` has the
// ring's id above a bit that says whether it blocks the square's corner.
pub type Run { edges: u64, ring: u64 }

const longest_run = 255

inline fn Run.of(first: Size, count: u8, ring: u64) -> Run {
  Run { edges: (u64(first) << 8) | count, ring }
}

pub inline fn Run.first(self) -> Size { Int(@edges >> 8) }
pub inline fn Run.count(self) -> u8 { u8(@edges & 0xff) }
pub inline fn Run.shape(self, ring_bits: RingBits) -> Int { Int(@ring >> (ring_bits + 1)) }

// A patch's lists are reused from one square to the next.
pub type Patch {
  pub readonly has_single_edges: Bool = false,  // Every run is known to be one edge long.
  runs: List<Run> = [],
  blocks: List<Block> = [],
  spare_runs: List<Run> = [],
  codes: List<u8> = [],
}

pub fn Patch.new() -> Patch { Patch {} }

// Returns a patch whose first quarter is the map's square, so that the map is like any quarter.
pub fn Patch.around_map(atlas: Atlas, map: Square) -> Patch {
  var patch = Patch {}
  for index, shape in atlas.shapes {
    for place, ring in atlas.rings[shape.rings.start..shape.rings.end] {
      id = u64((index << atlas.ring_bits) + place)
      patch.add_ring(atlas.vertices, ring, (id << 1) | u64(place == 0), map)
    }
  }

  patch.add_coded_blocks(atlas)
  blocks.settle(edit patch.blocks)
  patch
}

// A ring starts out as if the corner were outside it. Each edge that the corner's ray meets changes
// that.
fn Patch.add_ring(edit self, vertices: Vertices, ring: PackedRing, tag: u64, map: Square) {
  end = ring.vertices.end - 1
  if map.has_well_inside(ring.bounds.low) and map.has_well_inside(ring.bounds.high) {
    for first in ring.vertices.start..end by longest_run {
      @add_coded(Run.of(first, u8(min(end - first, longest_run)), tag), 1)
    }

    return
  }

  for first in ring.vertices.start..end {
    edge = vertices.edge(first)
    code = u8(edge.touches(map)) | (u8(edge.crosses_ray(map.corner)) << 4)
    @add_coded(Run.of(first, 1, tag), code)
  }
}

// Calls `visit` with each run that counts toward a quarter, and whether its ring blocks the corner.
pub inline fn Patch.each_kept(self, quarter: Quarter, visit: fn(Run, Bool)) {
  for i, block in @blocks {
    var kept = block.kept[quarter]
    blocking = block.blocking[quarter]
    while kept != 0 {
      lane = kept.trailing_zeros()
      visit(@runs[i * block_size + lane], (blocking >> lane) & 1 == 1)
      kept = masks.clear_first_set_bit(kept)
    }
  }
}

// Calls `visit` with a run of each shape that covers a quarter, but doesn't cover the whole square.
pub inline fn Patch.each_covering(self, quarter: Quarter, visit: fn(Run)) {
  for i, block in @blocks {
    var covering = block.covering[quarter]
    while covering != 0 {
      visit(@runs[i * block_size + covering.trailing_zeros()])
      covering = masks.clear_first_set_bit(covering)
    }
  }
}

pub inline fn Patch.any_kept(self, quarter: Quarter, test: fn(Run) -> Bool) -> Bool {
  for i, block in @blocks {
    var kept = block.kept[quarter]
    while kept != 0 {
      if test(@runs[i * block_size + kept.trailing_zeros()]) { return true }
      kept = masks.clear_first_set_bit(kept)
    }
  }

  false
}

// There are at least as many runs as there are shapes that cover a quarter.
pub inline fn Patch.size(self) -> Size { @runs.size }

pub inline fn Patch.run_count(self, quarter: Quarter) -> Int {
  @blocks.sum(block => block.kept[quarter].count_ones())
}

// An edge counts once for each zone that has its shape.
pub inline fn Patch.has_more_edges(self, atlas: Atlas, quarter: Quarter, limit: Int) -> Bool {
  if @run_count(quarter) > limit { return true }
  if @has_single_edges and not atlas.has_shared_shapes { return false }

  var count = 0
  @each_kept(quarter, (run, _) => {
    count += run.count() * atlas.shapes[run.shape(atlas.ring_bits)].restaurants.size
  })

  count > limit
}

// Makes this the patch of `square`, which is that quarter of `parent`.
pub simd fn Patch.divide(edit self, atlas: Atlas, parent: Patch, quarter: Quarter, square: Square) {
  require square.width > 1

  @runs.clear()
  @blocks.clear()
  parent.each_kept(quarter, (run, is_blocking) => {
    @runs.push(Run { edges: run.edges, ring: (run.ring & ~1) | u64(is_blocking) })
  })

  @has_single_edges = parent.has_single_edges
  if square.width <= widest_small_square
      and atlas.vertices.offset_of(square.quarter(3).corner) is some(centre)
      and (@has_single_edges or @has_short_runs()) {
    if not @has_single_edges { @cut_into_single_edges() }
    @add_small_square_blocks(atlas, square, centre)
  } else {
    @cut_between_quarters(atlas.vertices, square)
    @add_coded_blocks(atlas)
  }

  blocks.settle(edit @blocks)
}

// Below about this length, it's quicker to put each edge in a vector's lane than to follow a run.
const short_run = 8

fn Patch.has_short_runs(self) -> Bool {
  @runs.sum(run => Int(run.count())) < short_run * @runs.size
}

fn Patch.cut_into_single_edges(edit self) {
  swap(edit @runs, edit @spare_runs)
  @runs.clear()
  for run in @spare_runs {
    for first in run.first()..run.first() + run.count() { @runs.push(Run.of(first, 1, run.ring)) }
  }

  @has_single_edges = true
}

// Cuts the runs so that each is well inside one quarter, or else is one edge, and finds their
// codes.
fn Patch.cut_between_quarters(edit self, vertices: Vertices, square: Square) {
  require square.width > 1

  hint.no_inline()

  whole_runs = replace(edit @runs, @spare_runs.take())
  @runs.clear()
  @codes.clear()
  for run in whole_runs {
    var first = run.first()
    end = first + run.count()
    while first < end {
      quarter = square.quarter_with(vertices.at(first))
      inner_edges = vertices.count_well_inside(first, end + 1, square.quarter(quarter)) - 1
      count = max(inner_edges, 1)
      code = if inner_edges > 0 {
        u8(1) << quarter
      } else {
        exact_code(vertices.edge(first), square)
      }

      @add_coded(Run.of(first, u8(count), run.ring), code)
      first += count
    }
  }

  @spare_runs = whole_runs
}

inline fn Patch.add_coded(edit self, run: Run, code: u8) {
  @runs.push(run)
  @codes.push(code)
}

simd fn Patch.add_coded_blocks(edit self, atlas: Atlas) {
  var codes = [u8(0); block_size], marks = Marks {}
  for start in 0..@runs.size by block_size {
    count = min(@runs.size - start, block_size)
    codes[..count].copy_from(@codes[start..start + count])
    for lane, run in @runs[start..start + count] { marks.put(lane, run) }
    @blocks.push(marks.block(codes, count, atlas))
  }
}

inline fn Patch.add_small_square_blocks(edit self, atlas: Atlas, square: Square, centre: Offset) {
  require 1 < square.width <= widest_small_square

  near = atlas.vertices.near[..]
  var batch = Batch {}, codes = [u8(0); block_size], marks = Marks {}
  for start in 0..@runs.size by block_size {
    runs = @runs[start..min(start + block_size, @runs.size)]
    var left_over = u64(0)
    for lane, run in runs {
      marks.put(lane, run)
      if run.first() + 1 < near.size {
        batch.put(lane, near[run.first()], near[run.first() + 1])
      } else {
        left_over |= u64(1) << lane
      }
    }

    batch.find_codes(runs.size, centre, i32(square.width / 2), edit codes)
    left_over |= masks.bitmask_x64(lane => codes[lane] == out_of_reach) & first_lanes(runs.size)
    while left_over != 0 {
      lane = left_over.trailing_zeros()
      codes[lane] = exact_code(atlas.vertices.edge(runs[lane].first()), square)
      left_over = masks.clear_first_set_bit(left_over)
    }

    @blocks.push(marks.block(codes, runs.size, atlas))
  }
}

// What a block needs to know of its runs' rings, with a byte for each so that vectors can read it.
type Marks {
  previous: u64 = u64.max_value(),
  // How far up a run's `ring` differs from the last.
  changed_bits: [u8; block_size] = [0; block_size],
  low_bytes: [u8; block_size] = [0; block_size],
}

inline fn Marks.put(edit self, lane: masks.Lane64, run: Run) {
  @changed_bits[lane] = u8((run.ring ^ @previous).bit_width())
  @low_bytes[lane] = u8.wrap(run.ring)
  @previous = run.ring
}

inline fn Marks.block(self, codes: [u8; block_size], count: Int, atlas: Atlas) -> Block {
  require 0 < count <= block_size

  (used, shape_shift) = (first_lanes(count), u8(atlas.ring_bits + 1))
  same_ring = masks.bitmask_x64(lane => @changed_bits[lane] == 0) & used
  same_shape = masks.bitmask_x64(lane => @changed_bits[lane] <= shape_shift) & used
  blocks_corner = with_bit(@low_bytes, 1) & ~same_ring

  var kept: Masks = [with_bit(codes, 1), with_bit(codes, 2), with_bit(codes, 4), with_bit(codes, 8)]
  var blocking: Masks = [
    with_bit(codes, 16),
    with_bit(codes, 32),
    with_bit(codes, 64),
    with_bit(codes, 128),
  ]
  for q in 0..4 { kept[q] &= used }
  for q in 0..4 { blocking[q] = (blocking[q] ^ blocks_corner) & used }
  Block { same_ring, same_shape, kept, blocking, covering: [used; 4] }
}

inline fn with_bit(bytes: [u8; block_size], bit: u8) -> u64 {
  masks.bitmask_x64(lane => bytes[lane] & bit != 0)
}

inline fn first_lanes(count: Int) -> u64 {
  require 0 < count <= block_size

  u64.max_value() >> (block_size - count)
}
