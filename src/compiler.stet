// Divides a map into a tree of squares, and streams that tree out as a cell file.
//
// The tests compare its squares and answers with those of the plain, proved compiler in src/v1.
import ./atlas { Atlas, is_finished, is_sound }
import ./buffer { Buffer, FieldSize }
import ./cells { Limits }
import ./geometry { Quarter, Square }
import ./layout { Entry, MapBody, id_size, largest_entry, most_inline_bits, put_entry }
import ./name_table
import ./patches { Patch, edges_counted, has_edges }
import ./records { Link, Writer, flush_size }
import ./stamp
import ./vertex_table

pub data Summary { undivided_squares: Int, file_size: Size }

data Plan {
  atlas: read Atlas,
  limits: Limits,
  edge_size: FieldSize,
  shape_size: FieldSize,
  neighbourhood_width: Int,
  piece_size: Int,
}

// A *neighbourhood* is a square of a certain width, whose records are written together. A list with
// an edge that stays inside it can't belong to any square outside it, and nor can a square that
// links to such a list. So those records are local, and are forgotten after the neighbourhood.
const neighbourhoods_across = 32

type Builder {
  writer: Writer,
  neighbourhood: Square,
  undivided_squares: Int = 0,
  waiting: Buffer = Buffer {},  // The covering lists of the squares that are under way, as a stack.
}

// A square's covering lists are made before its quarters and written after them, which gives the
// writer time to get ready. They lie between these bounds in `waiting`.
data Coverings { bounds: [Size; 5], checksums: [u32; 4] }

data Written { entry: Entry = Entry {}, is_local: Bool = false }

// Where many zones share a border, no amount of dividing separates their edges, so all of that
// border is cut into squares of the minimum size. Tying that size to the map keeps their number
// down, whatever the grid's unit is.
pub fn default_min_size(atlas: Atlas) -> Int {
  proved require is_sound(atlas)

  max(atlas.map_square().width / 4096, 1)
}

// Passes the file to `add`, a piece at a time. The size of the pieces doesn't change the file.
pub fn compile<E>(
  atlas: Atlas,
  limits: Limits,
  piece_size: Int = flush_size,
  add: fn([u8]) fails E,
) -> Summary {
  proved require is_finished(atlas)

  var writer = Writer.start(layout.signature, stamp.of(atlas, limits), add)
  names = name_table.write(edit writer, atlas, add)
  vertices = vertex_table.write(edit writer, atlas, add)

  square = atlas.map_square()
  plan = Plan {
    atlas,
    limits,
    edge_size: id_size(vertices.table),
    shape_size: id_size(names),
    neighbourhood_width: max(square.width / neighbourhoods_across, 1),
    piece_size,
  }

  var builder = Builder { writer, neighbourhood: square }
  var patches = List.filled(square.width.trailing_zeros(), Patch.new())
  root = builder.add_square(plan, Patch.around_map(atlas, square), 0, square, edit patches, add)
  builder.add_map(MapBody {
    at: builder.writer.position(),
    square,
    names,
    vertices,
    root: root.entry,
  })

  builder.writer.flush(add)
  Summary { undivided_squares: builder.undivided_squares, file_size: builder.writer.position() }
}

// Writes a square, which is that quarter of `parent`. `patches` has one for each level from there.
fn Builder.add_square<E>(
  edit self,
  plan: Plan,
  parent: Patch,
  quarter: Quarter,
  square: Square,
  edit patches: [Patch],
  add: fn([u8]) fails E,
) -> Written {
  proved require is_sound(plan.atlas) and has_edges(parent, quarter, plan.atlas, square)

  if square.width >= plan.neighbourhood_width {
    if @writer.output.size >= plan.piece_size { @writer.flush(add) }
    @neighbourhood = square
  }

  if @add_if_undivided(plan, parent, quarter, square) is some(written) { return written }

  patches[0].divide(plan.atlas, parent, quarter, square)
  coverings = @make_coverings(plan, patches[0])
  var quarters = [Written {}; 4]
  for i in 0..4 {
    quarters[i] = @add_square(plan, patches[0], i, square.quarter(i), edit patches[1..], add)
  }

  @add_divided(plan, coverings, edit quarters)
}

simd fn Builder.make_coverings(edit self, plan: Plan, patch: Patch) -> Coverings {
  var bounds: [Size; 5] = [@waiting.size; 5], checksums = [u32(0); 4]
  for i in 0..4 {
    put_covering(edit @waiting, plan, patch, i)
    bounds[i + 1] = @waiting.size
  }

  for i in 0..4 {
    checksums[i] = @writer.expect_global(@waiting.room[bounds[i]..bounds[i + 1]])
  }

  Coverings { bounds, checksums }
}

simd fn Builder.add_divided(
  edit self,
  plan: Plan,
  coverings: Coverings,
  edit quarters: [Written; 4],
) -> Written {
  Coverings { bounds, checksums } = coverings
  for i in 0..4 {
    quarters[i].entry.covering =
      @writer.add_global(@waiting.room[bounds[i]..bounds[i + 1]], checksums[i])
  }

  @waiting.size = bounds[0]
  start = @writer.output.size
  @writer.output.make_room(4 * largest_entry)
  for quarter in quarters {
    put_entry(edit @writer.output, quarter.entry, plan.edge_size)
  }

  is_local = quarters.any(quarter => quarter.is_local)
  Written { entry: Entry { is_divided: true, contents: @end(start, is_local) }, is_local }
}

// Returns none, and writes nothing, if the square has to be divided.
simd fn Builder.add_if_undivided(
  edit self,
  plan: Plan,
  parent: Patch,
  quarter: Quarter,
  square: Square,
) -> Written? {
  proved require is_sound(plan.atlas) and has_edges(parent, quarter, plan.atlas, square)
  claim (result is none) == is_crowded_and_large(plan.atlas, square, plan.limits)

  limits = plan.limits
  if square.width > limits.min_size
      and parent.has_more_edges(plan.atlas, quarter, square, limits.max_edges) {
    return none
  }

  @undivided_squares += 1
  is_local = parent.any_first_edge(quarter, plan.atlas.vertices, edge => {
    @neighbourhood.has(edge.from) & @neighbourhood.has(edge.to)
  })

  start = @writer.output.size
  bits = if parent.has_single_edges {
    put_single_edges(edit @writer.output, parent, quarter, plan.edge_size)
  } else {
    put_edges(edit @writer.output, parent, quarter, plan.edge_size)
  }

  var entry = Entry { contents: @end(start, is_local) }
  if entry.contents.size <= most_inline_bits * plan.edge_size {
    entry.inline_bits = Int(bits)
  } else {
    entry.linked_bits = @add_corner_bits(parent, quarter, entry.contents.size / plan.edge_size)
  }

  Written { entry, is_local }
}

// Puts a quarter's list of edges, and returns the corner bits of the last 64, with the last lowest.
fn put_edges(edit output: Buffer, patch: Patch, quarter: Quarter, size: FieldSize) -> u64 {
  var bits = u64(0)
  for (at, is_blocking) in patch.kept(quarter) {
    run = patch.runs[at]
    output.make_room(run.count() * size)
    for edge in run.first()..run.first() + run.count() {
      output.put_field(edge, size)
      bits = (bits <<% 1) | u64(is_blocking)
    }
  }

  bits
}

// The same, for a patch whose runs are all one edge long.
inline fn put_single_edges(
  edit output: Buffer,
  patch: Patch,
  quarter: Quarter,
  size: FieldSize,
) -> u64 {
  output.make_room(patch.size * size)
  edit room = output.room[..]
  var at = output.size, bits = u64(0)
  for (run, is_blocking) in patch.kept(quarter) {
    room.store_le64(at, u64(patch.runs[run].first()))
    at += size
    bits = (bits <<% 1) | u64(is_blocking)
  }

  output.size = at
  bits
}

fn Builder.add_corner_bits(edit self, parent: Patch, quarter: Quarter, edge_count: Int) -> Link {
  (start, size) = (@writer.output.size, edge_count.ceil_div(8))
  @writer.output.make_room(size)
  @writer.output.size += size
  edit bytes = @writer.output.room[start..start + size]
  bytes.fill(0)

  var count = 0
  for (run, is_blocking) in parent.kept(quarter) {
    for _ in 0..parent.runs[run].count() {
      bytes[count / 8] |= u8(is_blocking) << (count % 8)
      count += 1
    }
  }

  @writer.end_global(start)
}

inline fn put_covering(edit output: Buffer, plan: Plan, patch: Patch, quarter: Quarter) {
  (size, ring_bits) = (plan.shape_size, plan.atlas.ring_bits)
  output.make_room(patch.size * size)
  edit room = output.room[..]
  var at = output.size
  for (run, _) in patch.covering(quarter) {
    room.store_le64(at, u64(patch.runs[run].shape(ring_bits)))
    at += size
  }

  output.size = at
}

inline fn Builder.end(edit self, start: Size, is_local: Bool) -> Link {
  if is_local { @writer.end_local(start) } else { @writer.end_global(start) }
}

// The file ends with the map's size, so that a reader can find where the map starts.
fn Builder.add_map(edit self, map: MapBody) {
  start = @writer.output.size
  layout.put_map(edit @writer.output, map)
  size = u8(@writer.end_unique(start).size)
  @writer.output.make_room(1)
  @writer.output.put_field(size, 1)
}

pub spec fn is_crowded_and_large(atlas: Atlas, square: Square, limits: Limits) -> Bool {
  edges_counted(atlas, square) > limits.max_edges and square.width > limits.min_size
}
