// A patch is a divided square's edges, with what each of them means to each quarter.
//
// It does the job of a cell in src/models/dividing.stet, which the tests compare it with. But it
// names edges where a cell copies them, and it works out all four quarters in one pass.
part proofs/patches

import masks
import ./atlas { Atlas, PackedRing, is_packed, is_sound, restaurants_of, rings_in }
import ./atlas_sides { all_sides, ring_id, shape_of, sides_below, sides_between }
import ./blocks { Block, block_size, is_set, is_settled }
import ./geometry { Edge, Quarter, Square, meets }
import ./marks { Marks, marks_from }
import ./quarter_codes {
  Ends, are_ends_of, code_of, distant_ends, find_codes, is_code, out_of_reach, widest_small_square,
}
import ./runs {
  Run, are_blocks_of, block_of, covering_shapes, first_lanes, has_code, id_in, is_covering_list,
  is_list, is_run, is_tag, kept_runs, longest_run, no_run, one_more_block, run_sides, sides_along,
  slack, span_of,
}
import ./sides { counts, crosses, is_inside, sides_in, touches }
import ./vertices { Offset, Vertices, edge_at, is_offset }

// A patch's lists are reused from one square to the next. `runs` and `ends` go on for `slack` items
// past the patch's `size`.
pub type Patch {
  pub readonly size: Size = 0,
  pub readonly runs: List<Run> = [],
  blocks: List<Block> = [],

  // From the first small square down, each run is one edge, and has its coordinates beside it.
  pub readonly has_single_edges: Bool = false,
  ends: List<Ends> = [],
}

// Runs with their codes, as they're made for a square that isn't small.
data Coded { runs: List<Run> = [], codes: List<u8> = [] }

// Adds the edges from `first` up to `end`, of the ring with this tag.
inline fn Coded.add(
  edit self,
  atlas: Atlas,
  split: ProofOnly<Split>,
  first: Size,
  end: Size,
  tag: u64,
  code: u8,
) {
  proved require is_coded(self, atlas, split) and first < end and is_tag(tag, atlas, split.outer)
  proved require fits_code(atlas, first, end, code, split)
  claim is_coded(self, atlas, split)
  claim sides_along(atlas, @runs)
    == sides_along(atlas, old @runs) + sides_between(atlas, id_in(tag), first, end)

  run = Run.of(first, u8(end - first), tag)
  proof run_has_its_code(run, code, atlas, split)
  @runs.push(run)
  @codes.push(code)
}

pub fn Patch.new() -> Patch { Patch {} }

// Returns a patch whose first quarter is the map's square, so that the map is like any quarter.
pub fn Patch.around_map(atlas: Atlas, map: Square) -> Patch {
  proved require is_sound(atlas)
  claim has_lists(result, 0, atlas, map, none)

  spec bits = atlas.ring_bits
  var coded = Coded {}
  for index, shape in atlas.shapes {
    invariant sides_along(atlas, coded.runs) == sides_below(atlas, ring_id(index, 0, bits))

    for place, ring in atlas.rings[shape.rings.start..shape.rings.end] {
      invariant sides_along(atlas, coded.runs) == sides_below(atlas, ring_id(index, place, bits))

      tag = (u64((index << atlas.ring_bits) + place) << 1) | u64(place == 0)
      proof first_tag(atlas, index, place, tag)
      coded.add_ring(atlas, ring, tag, map)
    }

    proof atlas_sides.unused_ids(atlas, index, shape.rings.end - shape.rings.start)
  }

  proof sides.plane_has_everything(all_sides(atlas))
  var patch = Patch {}
  patch.set_coded(coded, atlas, proof_only(whole(map)))
  patch
}

// A ring starts out as if the corner were outside it. Each edge that the corner's ray meets changes
// that.
fn Coded.add_ring(edit self, atlas: Atlas, ring: PackedRing, tag: u64, map: Square) {
  proved require is_coded(self, atlas, whole(map)) and is_tag(tag, atlas, none)
  proved require is_packed(ring, atlas.vertices.points)
  claim is_coded(self, atlas, whole(map))
  claim sides_along(atlas, @runs)
    == sides_along(atlas, old @runs)
      + sides_between(atlas, id_in(tag), ring.vertices.start, ring.vertices.end - 1)

  vertices = atlas.vertices
  is_well_inside = map.has_well_inside(ring.bounds.low) and map.has_well_inside(ring.bounds.high)
  var first = ring.vertices.start
  while first + 1 < ring.vertices.end {
    // However the ring is cut, its runs so far have each edge before `first`, once and in order.
    invariant is_coded(self, atlas, whole(map)) and ring.vertices.start <= first < ring.vertices.end
    invariant sides_along(atlas, @runs)
      == sides_along(atlas, old @runs)
        + sides_between(atlas, id_in(tag), ring.vertices.start, first)

    end = min(first + 1 + longest_run, ring.vertices.end)
    inner_edges =
      (if is_well_inside { end - first } else { vertices.count_well_inside(first, end, map) }) - 1
    next = first + max(inner_edges, 1)
    code = if inner_edges > 0 {
      proof well_inside_the_map(atlas, first, next, map)
      1
    } else {
      map_code(atlas, first, map)
    }

    @add(atlas, proof_only(whole(map)), first, next, tag, code)
    first = next
  }
}

inline fn map_code(atlas: Atlas, first: Size, map: Square) -> u8 {
  claim fits_code(atlas, first, first + 1, result, whole(map))

  edge = atlas.vertices.edge(first)
  (is_touching, is_crossing) = (edge.touches(map), edge.crosses_ray(map.corner))
  code = u8(is_touching) | (u8(is_crossing) << 4)
  prove is_set(code, 0) == is_touching and is_set(code, 4) == is_crossing by bits
  code
}

// Gives the index of each run that counts toward a quarter, and whether its ring blocks the corner.
pub inline fn Patch.kept(self, quarter: Quarter) -> Marks {
  claim result.remaining() == kept_marks(self, quarter)

  Marks.new(@blocks, quarter, :kept)
}

// Gives a run of each shape that covers a quarter, but doesn't cover the whole square.
pub inline fn Patch.covering(self, quarter: Quarter) -> Marks {
  claim result.remaining() == covering_marks(self, quarter)

  Marks.new(@blocks, quarter, :covering)
}

// Tests the first edge of each run that counts toward a quarter.
pub inline fn Patch.any_first_edge(
  self,
  quarter: Quarter,
  vertices: Vertices,
  test: fn(Edge) -> Bool,
) -> Bool {
  for (at, _) in @kept(quarter) {
    if test(@first_edge(at, vertices)) { return true }
  }

  false
}

// The coordinates beside a run are much quicker to reach than those among all the vertices.
inline fn Patch.first_edge(self, i: Size, vertices: Vertices) -> Edge {
  if not @has_single_edges or @ends[i].x0 == distant_ends.x0 {
    return vertices.edge(@runs[i].first())
  }

  Ends { x0, y0, x1, y1 } = @ends[i]
  Edge {
    from: vertices.point_of(Offset { x: x0, y: y0 }),
    to: vertices.point_of(Offset { x: x1, y: y1 }),
  }
}

pub inline fn Patch.run_count(self, quarter: Quarter) -> Int {
  claim result == kept_marks(self, quarter).size

  marks.count(@blocks, quarter, :kept)
}

// An edge counts once for each zone that has its shape.
pub inline fn Patch.has_more_edges(
  self,
  atlas: Atlas,
  quarter: Quarter,
  square: Square,
  limit: Int,
) -> Bool {
  proved require is_sound(atlas) and has_edges(self, quarter, atlas, square)
  claim result == (edges_counted(atlas, square) > limit)

  proof runs_count_the_edges(self, quarter, atlas, square)
  if @run_count(quarter) > limit { return true }
  if @has_single_edges and not atlas.has_shared_shapes { return false }

  spec runs = kept_by(self, quarter)
  spec var done = 0
  var count = 0
  for (at, _) in @kept(quarter) {
    invariant 0 <= done <= runs.size and _rest.remaining() == kept_marks(self, quarter)[done..]
    invariant count == runs[..done].sum(run => weight_of(run, atlas))

    run = @runs[at]
    weight = run.count() * atlas.shapes[run.shape(atlas.ring_bits)].restaurants.size
    prove weight == weight_of(runs[done], atlas)
    count += weight
    spec done += 1
  }

  count > limit
}

// Makes this the patch of `square`, which is that quarter of `parent`.
pub simd fn Patch.divide(edit self, atlas: Atlas, parent: Patch, quarter: Quarter, square: Square) {
  require square.width > 1
  proved require is_sound(atlas) and has_edges(parent, quarter, atlas, square)
  claim every i in 0..4 { has_lists(self, i, atlas, square.quarter(i), square) }

  if parent.has_single_edges {
    @take_single_edges(parent, quarter, atlas, proof_only(square))
  } else if is_small(square, atlas.vertices) and parent.has_short_runs(quarter) {
    @cut_into_single_edges(parent, quarter, atlas, proof_only(square))
  } else {
    coded = parent.cut_between_quarters(quarter, atlas, square)
    return @set_coded(coded, atlas, proof_only(quarters_of(square)))
  }

  @set_single_blocks(atlas, square)
}

inline fn Patch.set_single_blocks(edit self, atlas: Atlas, square: Square) {
  require square.width > 1
  proved require is_sound(atlas) and has_single_list(self, atlas, square)
  claim every i in 0..4 { has_lists(self, i, atlas, square.quarter(i), square) }

  centre = atlas.vertices.offset_of(square.quarter(3).corner) else panic("the square is small")
  spec (runs, split) = (@runs[..@size], quarters_of(square))
  spec var all_codes = List<u8>()
  @blocks.clear()
  for start in 0..@size by block_size {
    invariant all_codes.size == start == block_size * @blocks.size

    codes = @single_codes(start, atlas, centre, square)
    block = block_of(@runs, @size, start, atlas.ring_bits, codes)
    proof one_more_block(@blocks, block, runs, atlas.ring_bits, all_codes, codes)
    @blocks.push(block)
    spec all_codes += codes
  }

  spec before = @blocks
  blocks.settle(edit @blocks)
  proof patch_has_lists(self, before, all_codes, atlas, split)
}

inline fn Patch.single_codes(
  self,
  start: Size,
  atlas: Atlas,
  centre: Offset,
  square: Square,
) -> [u8; block_size] {
  proved require square.width > 1 and start < @size and has_single_list(self, atlas, square)
  proved require is_offset(centre, atlas.vertices.origin, square.quarter(3).corner)
  claim every n in start..min(start + block_size, @size) {
    has_codes(@runs[n], result[n - start], atlas, quarters_of(square))
  } by {
    single_run_has_its_code(@runs[n], result[n - start], atlas, square)
  }

  count = min(@size - start, block_size)
  proof listed_edges_meet(@runs[..@size], atlas, square)
  var codes = find_codes(@ends[start..], count, centre, i32(square.width / 2))
  prove every k in 0..count {
    codes[k] == out_of_reach or is_code(codes[k], first_edge_of(@runs[start + k], atlas), square)
  } by {
    quarter_codes.lane_gives_code(
      @ends[start + k],
      centre,
      first_edge_of(@runs[start + k], atlas),
      square,
      atlas.vertices.origin,
    )
  }

  far = masks.bitmask_x64(lane => codes[lane] == out_of_reach)
  var left_over = far & first_lanes(count)
  while left_over != 0 {
    invariant every k in 0..64 {
      if has_bit(left_over, k) {
        k < count
      } else {
        k >= count or is_code(codes[k], first_edge_of(@runs[start + k], atlas), square)
      }
    }

    lane = masks.first_set_bit(left_over)
    prove meets(first_edge_of(@runs[..@size][start + lane], atlas), square)
    codes[lane] = code_of(atlas.vertices.edge(@runs[start + lane].first()), square)
    left_over = masks.clear_first_set_bit(left_over)
  }

  codes
}

fn is_small(square: Square, vertices: Vertices) -> Bool {
  square.width <= widest_small_square
    and vertices.offset_of(square.corner) is not none
    and vertices.offset_of(square.far_corner()) is not none
}

// Below about this length, it's quicker to put each edge in a vector's lane than to follow a run.
const short_run = 8

fn Patch.has_short_runs(self, quarter: Quarter) -> Bool {
  @edge_count(quarter) < short_run * @run_count(quarter)
}

fn Patch.edge_count(self, quarter: Quarter) -> Int {
  var count = 0
  for (at, _) in @kept(quarter) { count += @runs[at].count() }
  count
}

inline fn Patch.make_room_for_single_edges(edit self, size: Size) {
  @runs.grow_to(size + slack, no_run)
  @ends.grow_to(size + slack, distant_ends)
}

inline fn Patch.take_single_edges(
  edit self,
  parent: Patch,
  quarter: Quarter,
  atlas: Atlas,
  square: ProofOnly<Square>,
) {
  proved require has_edges(parent, quarter, atlas, square) and parent.has_single_edges
  claim has_single_list(self, atlas, square)

  @make_room_for_single_edges(parent.run_count(quarter))
  spec kept = kept_by(parent, quarter)
  var at: Size = 0
  for (from, is_blocking) in parent.kept(quarter) {
    invariant at <= kept.size and _rest.remaining() == kept_marks(parent, quarter)[at..]
    invariant are_single(@runs, @ends, at, atlas) and @runs[..at] == kept[..at]

    prove kept_marks(parent, quarter)[at] == (from, is_blocking)
    @runs[at] = parent.runs[from].with_corner(is_blocking)
    @ends[at] = parent.ends[from]
    at += 1
  }

  (@size, @has_single_edges) = (at, true)
}

simd fn Patch.cut_into_single_edges(
  edit self,
  parent: Patch,
  quarter: Quarter,
  atlas: Atlas,
  square: ProofOnly<Square>,
) {
  proved require has_edges(parent, quarter, atlas, square)
  claim has_single_list(self, atlas, square)

  vertices = atlas.vertices
  @make_room_for_single_edges(parent.edge_count(quarter))
  for (from, _) in parent.kept(quarter) {
    vertices.prefetch(parent.runs[from].first(), parent.runs[from].count())
  }

  spec kept = kept_by(parent, quarter)
  spec var done = 0
  (@size, @has_single_edges) = (0, true)
  for (from, is_blocking) in parent.kept(quarter) {
    invariant 0 <= done <= kept.size and _rest.remaining() == kept_marks(parent, quarter)[done..]
    invariant sides_along(atlas, @runs[..@size]) == sides_along(atlas, kept[..done])

    run = parent.runs[from].with_corner(is_blocking)
    prove run == kept[done]
    @add_single_edges(run, atlas, square)
    spec done += 1
  }
}

inline fn Patch.add_single_edges(edit self, run: Run, atlas: Atlas, square: ProofOnly<Square>) {
  proved require has_single_runs(self, atlas, square) and is_run(run, atlas, square)
  claim has_single_runs(self, atlas, square)
  claim sides_along(atlas, @runs[..@size])
    == sides_along(atlas, (old @runs)[..old @size]) + run_sides(atlas, run)

  (start, first, count, near) = (@size, run.first(), run.count(), atlas.vertices.near)
  for i in 0..count {
    invariant are_single(@runs, @ends, start + i, atlas) and @runs[..start] == (old @runs)[..start]
    invariant every n in start..start + i {
      @runs[n].tag == run.tag and span_of(@runs[n]).0 == first + n - start
    }

    edge = first + i
    @runs[start + i] = Run.of(edge, 1, run.tag)
    @ends[start + i] = if edge + 1 < near.size {
      Ends.of(near[edge], near[edge + 1])
    } else {
      distant_ends
    }
  }

  @size += count
  proof single_edges_make_the_run(@runs[start..@size], id_in(run.tag), first, atlas)
}

// How many runs ahead to ask for vertices, which are scattered through memory.
const runs_ahead = 4

// Cuts a quarter's runs so that each is well inside one of its own quarters, or else is one edge.
simd fn Patch.cut_between_quarters(self, quarter: Quarter, atlas: Atlas, square: Square) -> Coded {
  require square.width > 1
  proved require has_edges(self, quarter, atlas, square)
  claim is_coded(result, atlas, quarters_of(square)) and is_list(result.runs, atlas, square)

  spec kept = kept_by(self, quarter)
  var runs = List<Run>(), coded = Coded {}
  for (at, is_blocking) in @kept(quarter) {
    invariant runs.is_prefix_of(kept)
      and _rest.remaining() == kept_marks(self, quarter)[runs.size..]

    runs.push(@runs[at].with_corner(is_blocking))
  }

  prove runs == kept
  proof listed_edges_meet(runs, atlas, square)
  for i, run in runs {
    invariant is_coded(coded, atlas, quarters_of(square))
    invariant sides_along(atlas, coded.runs) == sides_along(atlas, runs[..i])

    if runs.get(i + runs_ahead) is some(later) {
      atlas.vertices.prefetch(later.first(), later.count())
    }

    coded.add_cut(run, atlas, square)
  }

  coded
}

inline fn Coded.add_cut(edit self, run: Run, atlas: Atlas, square: Square) {
  proved require square.width > 1 and is_coded(self, atlas, quarters_of(square))
  proved require is_run(run, atlas, square) and run_meets(run, atlas, square)
  claim is_coded(self, atlas, quarters_of(square))
  claim sides_along(atlas, @runs) == sides_along(atlas, old @runs) + run_sides(atlas, run)

  var first = run.first()
  end = first + run.count()
  while first < end {
    invariant sides_along(atlas, @runs)
      == sides_along(atlas, old @runs) + sides_between(atlas, id_in(run.tag), span_of(run).0, first)

    (next, code) = cut_once(atlas, first, end, square)
    @add(atlas, proof_only(quarters_of(square)), first, next, run.tag, code)
    first = next
  }
}

// Returns where the edges from `first` stop having one code, or sooner, and that code.
inline fn cut_once(atlas: Atlas, first: Size, end: Size, square: Square) -> (Size, u8) {
  proved require square.width > 1
    and first < end
    and meets(edge_at(atlas.vertices.points, first), square)
  claim first < result.0 <= end and fits_code(atlas, first, result.0, result.1, quarters_of(square))

  vertices = atlas.vertices
  if first + 1 < end {
    inner = square.quarter_with(vertices.at(first))
    inner_edges = vertices.count_well_inside(first, end + 1, square.quarter(inner)) - 1
    if inner_edges > 0 {
      proof well_inside_a_quarter(atlas, first, first + inner_edges, square, inner)
      return (first + inner_edges, u8(1) << inner)
    }
  }

  code = code_of(vertices.edge(first), square)
  proof edge_fits_its_code(atlas, first, code, square)
  (first + 1, code)
}

simd fn Patch.set_coded(edit self, take coded: Coded, atlas: Atlas, split: ProofOnly<Split>) {
  proved require is_sound(atlas) and is_split(split)
  proved require is_coded(coded, atlas, split) and is_list(coded.runs, atlas, split.outer)
  claim every q, part in split.parts { q < 4 and has_lists(self, q, atlas, part, split.outer) }

  spec listed = coded.runs
  Coded { runs, codes } = take coded
  (@size, @has_single_edges, @runs) = (runs.size, false, runs)
  @runs.grow_by(slack, no_run)
  spec var all_codes = List<u8>()
  @blocks.clear()
  for start in 0..@size by block_size {
    count = min(@size - start, block_size)
    var block_codes = [u8(0); block_size]
    block_codes[..count].copy_from(codes[start..start + count])
    block = block_of(@runs, @size, start, atlas.ring_bits, block_codes)
    proof one_more_block(@blocks, block, listed, atlas.ring_bits, all_codes, block_codes)
    @blocks.push(block)
    spec all_codes += block_codes
  }

  spec before = @blocks
  blocks.settle(edit @blocks)
  proof patch_has_lists(self, before, all_codes, atlas, split)
}

// The rest are the terms that claims are stated in.

// The patch has the right lists for this quarter, which is `square`, inside the region `outer`.
pub spec fn has_lists(
  patch: Patch,
  quarter: Quarter,
  atlas: Atlas,
  square: Square,
  outer: Square?,
) -> Bool {
  has_edges(patch, quarter, atlas, square)
    and is_covering_list(covered_by(patch, quarter, atlas), atlas, square, outer)
}

pub spec fn has_edges(patch: Patch, quarter: Quarter, atlas: Atlas, square: Square) -> Bool {
  is_list(kept_by(patch, quarter), atlas, square)
    and (every mark in kept_marks(patch, quarter) { 0 <= mark.0 < patch.size })
    and (not patch.has_single_edges or are_single(patch.runs, patch.ends, patch.size, atlas))
}

pub spec fn kept_by(patch: Patch, quarter: Quarter) -> [Run] {
  kept_runs(patch.blocks, patch.runs, quarter)
}

pub spec fn covered_by(patch: Patch, quarter: Quarter, atlas: Atlas) -> [Int] {
  covering_shapes(patch.blocks, patch.runs, quarter, atlas.ring_bits)
}

pub spec fn kept_marks(patch: Patch, quarter: Quarter) -> [(Int, Bool)] {
  marks_from(patch.blocks, quarter, :kept, 0)
}

pub spec fn covering_marks(patch: Patch, quarter: Quarter) -> [(Int, Bool)] {
  marks_from(patch.blocks, quarter, :covering, 0)
}

// How many edges a square has. Each counts once for each zone that has its shape.
pub spec fn edges_counted(atlas: Atlas, square: Square) -> Int {
  sides_in(all_sides(atlas), square).sum(side => restaurants_of(atlas, side.shape).size)
}
