// Divides a map into a tree of squares, and streams that tree out as a cell file.
part proofs/compiler

import ./atlas { Atlas, is_finished, is_sound }
import ./atlas_sides { all_sides }
import ./buffer { Buffer, FieldSize, between, held, is_at }
import ./cell_file {
  Basis, basis_of, ends_with_map, has_contents, has_edge_list, has_square, holds_every_address,
  is_crowded_and_large, is_file_of, is_map_of,
}
import ./edge_lengths { edge_count, has_no_edge_over, total_length }
import ./geometry { Quarter, Square, is_within }
import ./layout {
  Entry, MapBody, id_size, ids_in, is_entry, is_map, most_inline_bits, quarters_bytes,
}
import ./limits { Limits }
import ./name_table { has_names }
import ./patches { Patch, covered_by, has_edges, has_lists }
import ./records {
  Link, Writer, body_at, body_from, flush_size, has_added, is_at_rest, is_link, is_writing,
}
import ./runs { is_covering_list }
import ./sides
import ./square_lists { Goal, bits_of, edges_of, has_put, put_covering, put_edges, set_corner_bits }
import ./stamp
import ./vertex_table { bit_of, has_vertices }

pub data Summary {
  undivided_squares: Int,
  file_size: Size,
  file: ProofOnly<List<u8>> = proof_only([]),  // All that was passed to `add`.
}

data Plan {
  atlas: read Atlas,
  limits: Limits,
  edge_size: FieldSize,
  shape_size: FieldSize,
  neighbourhood_width: Int,
  piece_size: Int,
}

// A *neighbourhood* is a square of a certain width, whose records are written together. A list with
// an edge that stays inside it can't belong to any square outside it, and nor can a square that
// links to such a list. So those records are local, and are forgotten after the neighbourhood.
const neighbourhoods_across = 32

type Builder {
  writer: Writer,
  neighbourhood: Square,
  undivided_squares: Int = 0,
  waiting: Buffer = Buffer {},  // The covering lists of the squares that are under way, as a stack.
}

// A square's covering lists are made before its quarters and written after them, which gives the
// writer time to get ready. They lie between these bounds in `waiting`.
data Coverings { bounds: [Size; 5], checksums: [u32; 4] }

data Written { entry: Entry = Entry {}, is_local: Bool = false }

// Where many zones share a border, no amount of dividing separates their edges, so all of that
// border is cut into squares of the minimum size. Tying that size to the map keeps their number
// down, whatever the grid's unit is. But cities that lie far apart make a map wide, so the size is
// also held to a quarter of the average edge's length.
pub fn default_min_size(atlas: Atlas) -> Int {
  spec count = edge_count(atlas)
  spec length = total_length(atlas)
  proved require is_sound(atlas)
  claim result
    == if count == 0 {
      1
    } else {
      max(min(atlas.map_square().width / 4096, length / (4 * count)), 1)
    }

  // Above 1, it's never more than a quarter of the average edge's length.
  claim if result > 1 { count > 0 and 4 * result * count <= length }

  // So no distance between cities can make their squares larger than their own edges call for.
  claim every longest: Int {
    if result > 1 and has_no_edge_over(atlas, longest) { 4 * result <= longest }
  } by {
    edge_lengths.average_is_at_most_the_longest(atlas, longest)
  }

  edges = edge_lengths.totals(atlas)
  if edges.count == 0 { return 1 }

  quarter_edge = Int(edges.length / (4 * edges.count))
  max(min(atlas.map_square().width / 4096, quarter_edge), 1)
}

// Passes the file to `add`, a piece at a time. The size of the pieces doesn't change the file.
pub fn compile<E>(
  atlas: Atlas,
  limits: Limits,
  piece_size: Int = flush_size,
  add: fn([u8]) fails E,
) -> Summary {
  proved require is_finished(atlas)
  claim every file: List<u8> {
    if succeeds and file == result.file { is_file_of(file, atlas, limits) }
  }

  var writer = Writer.start(layout.signature, stamp.of(atlas, limits), add)
  names = name_table.write(edit writer, atlas, add)
  vertices = vertex_table.write(edit writer, atlas, add)

  square = atlas.map_square()
  plan = Plan {
    atlas,
    limits,
    edge_size: id_size(vertices.table),
    shape_size: id_size(names),
    neighbourhood_width: max(square.width / neighbourhoods_across, 1),
    piece_size,
  }

  var builder = Builder { writer, neighbourhood: square }
  var patches = List.filled(square.width.trailing_zeros(), Patch.new())
  proof nothing_covers_the_map(atlas, square)
  root = builder.add_square(plan, Patch.around_map(atlas, square), 0, square, edit patches, add)
  map = MapBody { at: builder.writer.position(), square, names, vertices, root: root.entry }
  spec written = builder.writer.file
  write_map(edit builder.writer, map, add)
  prove every file: List<u8> {
    if file == builder.writer.file { is_file_of(file, atlas, limits) }
  } by {
    parts_make_the_file(written, file, map, atlas, limits)
  }

  Summary {
    undivided_squares: builder.undivided_squares,
    file_size: builder.writer.position(),
    file: builder.writer.handed_over,
  }
}

// Writes a square, which is that quarter of `parent`. `patches` has one for each level from there.
fn Builder.add_square<E>(
  edit self,
  plan: Plan,
  parent: Patch,
  quarter: Quarter,
  square: Square,
  edit patches: [Patch],
  add: fn([u8]) fails E,
) -> Written {
  proved require is_plan(plan) and is_ready(self) and has_edges(parent, quarter, plan.atlas, square)
  claim if succeeds {
    has_moved_on(self, old self) and held(@waiting) == held(old @waiting)
  }

  claim if succeeds {
    is_written(@writer.file, result.entry, square, basis_in(plan))
  }

  if square.width >= plan.neighbourhood_width {
    if @writer.output.size >= plan.piece_size { @writer.flush(add) }
    @neighbourhood = square
  }

  if @add_if_undivided(plan, parent, quarter, square) is some(written) { return written }

  patches[0].divide(plan.atlas, parent, quarter, square)
  coverings = @make_coverings(plan, patches[0], proof_only(square))
  spec (stack, patch) = (held(@waiting), patches[0])
  var quarters = [Written {}; 4]
  for i in 0..4 {
    invariant has_moved_on(self, old self)
      and held(@waiting) == stack
      and identical(patches[0], patch)

    // What's written for a later quarter leaves the earlier ones as they were.
    invariant every j in 0..i {
      is_written(@writer.file, quarters[j].entry, square.quarter(j), basis_in(plan))
    }

    quarters[i] = @add_square(plan, patches[0], i, square.quarter(i), edit patches[1..], add)
  }

  @add_divided(plan, coverings, quarters, proof_only(square))
}

simd fn Builder.make_coverings(
  edit self,
  plan: Plan,
  patch: Patch,
  square: ProofOnly<Square>,
) -> Coverings {
  proved require is_plan(plan) and is_ready(self) and square.width > 1
  proved require every i in 0..4 { has_lists(patch, i, plan.atlas, square.quarter(i), square) }
  claim is_ready(self)
    and held(old @waiting).is_prefix_of(held(@waiting))
    and result.bounds[0] == (old @waiting).size
  claim every i in 0..4 {
    is_waiting(held(@waiting), result.bounds[i], result.bounds[i + 1], square, i, plan)
  }

  var bounds: [Size; 5] = [@waiting.size; 5], checksums = [u32(0); 4]
  for i in 0..4 {
    invariant bounds[0] == (old @waiting).size and bounds[i] == @waiting.size
    invariant every j in 0..i {
      is_waiting(held(@waiting), bounds[j], bounds[j + 1], square, j, plan)
    }

    spec before = held(@waiting)
    proof unfold is_covering_list(
      covered_by(patch, i, plan.atlas),
      plan.atlas,
      square.quarter(i),
      square,
    )
    put_covering(edit @waiting, plan.atlas, patch, i, plan.shape_size)
    prove every j in 0..i {
      between(held(@waiting), bounds[j], bounds[j + 1]) == between(before, bounds[j], bounds[j + 1])
    }

    bounds[i + 1] = @waiting.size
  }

  for i in 0..4 {
    checksums[i] = @writer.expect_global(@waiting.room[bounds[i]..bounds[i + 1]])
  }

  Coverings { bounds, checksums }
}

simd fn Builder.add_divided(
  edit self,
  plan: Plan,
  coverings: Coverings,
  quarters: [Written; 4],
  square: ProofOnly<Square>,
) -> Written {
  proved require is_ready(self) and is_crowded_and_large(plan.atlas, square, plan.limits)
  proved require every i in 0..4 {
    is_waiting(held(@waiting), coverings.bounds[i], coverings.bounds[i + 1], square, i, plan)
      and is_written(@writer.file, quarters[i].entry, square.quarter(i), basis_in(plan))
  }

  claim has_moved_on(self, old self) and held(@waiting) == held(old @waiting)[..coverings.bounds[0]]
  claim is_written(@writer.file, result.entry, square, basis_in(plan))

  Coverings { bounds, checksums } = coverings
  var entries = [Entry {}; 4]
  for i in 0..4 {
    invariant has_moved_on(self, old self)

    // Entry j leads to quarter j's covering list and contents, and to no other quarter's.
    invariant every j in 0..i {
      is_linked(@writer.file, entries[j], square, j, basis_in(plan))
    }

    list = @waiting.room[bounds[i]..bounds[i + 1]]
    prove list == between(held(@waiting), bounds[i], bounds[i + 1])
    covering = @writer.add_global(list, checksums[i])
    proof covering_is_linked(
      @writer.file,
      quarters[i].entry,
      covering,
      list,
      square,
      i,
      basis_in(plan),
    )
    entries[i] = Entry { ..quarters[i].entry, covering }
  }

  @waiting.size = bounds[0]
  start = @writer.output.size
  layout.put_quarters(edit @writer.output, entries, plan.edge_size)
  is_local = quarters.any(quarter => quarter.is_local)
  contents = end_record(edit @writer, start, is_local)
  proof quarters_make_the_square(@writer.file, contents, entries, square, basis_in(plan))
  Written { entry: Entry { is_divided: true, contents }, is_local }
}

// Returns none, and writes nothing, if the square has to be divided.
simd fn Builder.add_if_undivided(
  edit self,
  plan: Plan,
  parent: Patch,
  quarter: Quarter,
  square: Square,
) -> Written? {
  proved require is_plan(plan) and is_ready(self) and has_edges(parent, quarter, plan.atlas, square)
  claim (result is none) == is_crowded_and_large(plan.atlas, square, plan.limits)
  claim has_moved_on(self, old self)
  claim if result is some(written) {
    is_written(@writer.file, written.entry, square, basis_in(plan))
  }

  limits = plan.limits
  if square.width > limits.min_size
      and parent.has_more_edges(plan.atlas, quarter, square, limits.max_edges) {
    return none
  }

  @undivided_squares += 1
  is_local = parent.any_first_edge(quarter, plan.atlas.vertices, edge => {
    @neighbourhood.has(edge.from) & @neighbourhood.has(edge.to)
  })

  goal: ProofOnly<Goal> = proof_only(Goal { atlas: plan.atlas, square })
  entry = add_edge_list(edit @writer, parent, quarter, plan.edge_size, is_local, goal)
  Written { entry, is_local }
}

inline fn add_edge_list(
  edit writer: Writer,
  parent: Patch,
  quarter: Quarter,
  size: FieldSize,
  is_local: Bool,
  goal: ProofOnly<Goal>,
) -> Entry {
  proved require is_at_rest(writer) and square_lists.can_put(parent, quarter, size, goal)
  claim is_at_rest(writer) and (old writer).file.is_prefix_of(writer.file)
  claim is_entry(result, size) and result.covering == records.empty and not result.is_divided
  claim every file: List<u8> {
    if writer.file.is_prefix_of(file) { has_edge_list(file, result, goal, size) }
  }

  start = writer.output.size
  bits = put_edges(edit writer.output, parent, quarter, size, goal)
  spec list = body_from(writer, start)
  proof list_has_its_size(list, bits, size, goal)
  var entry = Entry { contents: end_record(edit writer, start, is_local) }
  if entry.contents.size <= most_inline_bits * size {
    entry.inline_bits = Int(bits)
  } else {
    entry.linked_bits =
      add_corner_bits(edit writer, parent, quarter, entry.contents.size / size, goal)
  }

  prove every file: List<u8> {
    if writer.file.is_prefix_of(file) { has_edge_list(file, entry, goal, size) }
  } by {
    records.record_is_found(writer.file, file, entry.contents, list)
  }

  entry
}

fn add_corner_bits(
  edit writer: Writer,
  parent: Patch,
  quarter: Quarter,
  edge_count: Int,
  goal: ProofOnly<Goal>,
) -> Link {
  proved require is_at_rest(writer)
    and is_sound(goal.atlas)
    and has_edges(parent, quarter, goal.atlas, goal.square)
  claim is_at_rest(writer) and (old writer).file.is_prefix_of(writer.file) and is_link(result)
  claim every file: List<u8> {
    if writer.file.is_prefix_of(file) {
      every i, bit in bits_of(goal) { bit_of(body_at(file, result), i) == bit }
    }
  }

  (start, size) = (writer.output.size, edge_count.ceil_div(8))
  writer.output.make_room(size)
  writer.output.size += size
  set_corner_bits(edit writer.output.room[start..start + size], parent, quarter, goal)
  link = writer.end_global(start)

  link
}

inline fn end_record(edit writer: Writer, start: Size, is_local: Bool) -> Link {
  proved require is_writing(writer, start)
  claim has_added(writer, old writer, result, body_from(old writer, start))

  if is_local { writer.end_local(start) } else { writer.end_global(start) }
}

// The file ends with the map's size, so that a reader can find where the map starts.
fn write_map<E>(edit writer: Writer, map: MapBody, add: fn([u8]) fails E) {
  proved require is_at_rest(writer) and is_map(map)
  claim if succeeds {
    (old writer).file.is_prefix_of(writer.file) and ends_with_map(writer.file, map)
  }

  claim if succeeds { writer.handed_over == writer.file }

  start = writer.output.size
  layout.put_map(edit writer.output, map)
  size = u8(writer.end_unique(start).size)
  writer.finish(size, add)
}
