// Divides a map into a tree of squares, and streams that tree out as a cell file.
//
// The tests compare each square with what the plain, proved compiler in src/v1 makes of it.
import ./atlas { Atlas }
import ./buffer { FieldSize, word_size }
import ./cells { Limits }
import ./geometry { Quarter, Square }
import ./layout { Entry, MapBody, id_size, largest_entry, most_inline_bits, put_entry }
import ./name_table
import ./patches { Patch }
import ./records { Link, Writer, flush_size }
import ./vertex_table

pub data Summary { undivided_squares: Int, file_size: Size }

data Plan {
  atlas: read Atlas,
  limits: Limits,
  edge_size: FieldSize,
  shape_size: FieldSize,
  neighbourhood_width: Int,
}

// A *neighbourhood* is a square of a certain width, whose records are written together. A list with
// an edge that stays inside it can't belong to any square outside it, and nor can a square that
// links to such a list. So those records are local, and are forgotten after the neighbourhood.
const neighbourhoods_across = 32

type Builder { writer: Writer, neighbourhood: Square, undivided_squares: Int = 0 }

data Written { entry: Entry, is_local: Bool }

// Where many zones share a border, no amount of dividing separates their edges, so all of that
// border is cut into squares of the minimum size. Tying that size to the map keeps their number
// down, whatever the grid's unit is.
pub fn default_min_size(atlas: Atlas) -> Int { max(atlas.map_square().width / 4096, 1) }

// Passes the file to `add`, a piece at a time.
pub fn compile<E>(atlas: Atlas, limits: Limits, add: fn([u8]) fails E) -> Summary {
  var writer = Writer.start(layout.signature, add)
  names = name_table.write(edit writer, atlas, add)
  vertices = vertex_table.write(edit writer, atlas, add)

  square = atlas.map_square()
  plan = Plan {
    atlas,
    limits,
    edge_size: id_size(vertices.table),
    shape_size: id_size(names),
    neighbourhood_width: max(square.width / neighbourhoods_across, 1),
  }

  var builder = Builder { writer, neighbourhood: square }
  var patches = List.filled(square.width.trailing_zeros(), Patch.new())
  root = builder.add_square(plan, Patch.around_map(atlas, square), 0, square, edit patches, add)
  builder.add_map(MapBody {
    at: builder.writer.position(),
    square,
    names,
    vertices,
    root: root.entry,
  })

  builder.writer.flush(add)
  Summary { undivided_squares: builder.undivided_squares, file_size: builder.writer.position() }
}

// Writes a square, which is that quarter of `parent`. `patches` has one for each level from there.
inline fn Builder.add_square<E>(
  edit self,
  plan: Plan,
  parent: Patch,
  quarter: Quarter,
  square: Square,
  edit patches: [Patch],
  add: fn([u8]) fails E,
) -> Written {
  if square.width >= plan.neighbourhood_width {
    if @writer.output.size >= flush_size { @writer.flush(add) }
    @neighbourhood = square
  }

  var written = if square.width > plan.limits.min_size
      and parent.has_more_edges(plan.atlas, quarter, plan.limits.max_edges) {
    patches[0].divide(plan.atlas, parent, quarter, square)
    @add_divided(plan, patches[0], square, edit patches[1..], add)
  } else {
    @add_undivided(plan, parent, quarter)
  }

  written.entry.covering = @add_covering(plan, parent, quarter)
  written
}

simd fn Builder.add_divided<E>(
  edit self,
  plan: Plan,
  patch: Patch,
  square: Square,
  edit patches: [Patch],
  add: fn([u8]) fails E,
) -> Written {
  require square.width > 1

  var quarters = [Entry {}; 4], is_local = false
  for quarter in 0..4 {
    written = @add_square(plan, patch, quarter, square.quarter(quarter), edit patches, add)
    quarters[quarter] = written.entry
    is_local |= written.is_local
  }

  start = @writer.output.size
  @writer.output.make_room(4 * largest_entry)
  for entry in quarters { put_entry(edit @writer.output, entry, plan.edge_size) }
  Written { entry: Entry { is_divided: true, contents: @end(start, is_local) }, is_local }
}

inline fn Builder.add_undivided(edit self, plan: Plan, parent: Patch, quarter: Quarter) -> Written {
  @undivided_squares += 1

  start = @writer.output.size
  var count = 0, bits = u64(0), is_local = false
  parent.each_kept(quarter, (run, is_blocking) => {
    @writer.output.make_room(run.count() * plan.edge_size)
    for edge in run.first()..run.first() + run.count() {
      @writer.output.put_field(edge, plan.edge_size)
      if count < most_inline_bits { bits |= u64(is_blocking) << count }
      count += 1
    }

    if not is_local {
      edge = plan.atlas.vertices.edge(run.first())
      is_local = @neighbourhood.has(edge.from) and @neighbourhood.has(edge.to)
    }
  })

  var entry = Entry { contents: @end(start, is_local) }
  if count <= most_inline_bits {
    entry.inline_bits = Int(bits)
  } else {
    entry.linked_bits = @add_corner_bits(parent, quarter, count)
  }

  Written { entry, is_local }
}

fn Builder.add_corner_bits(edit self, parent: Patch, quarter: Quarter, edge_count: Int) -> Link {
  (start, size) = (@writer.output.size, edge_count.ceil_div(8))
  @writer.output.make_room(size)
  @writer.output.size += size
  edit bytes = @writer.output.room[start..start + size]
  bytes.fill(0)

  var count = 0
  parent.each_kept(quarter, (run, is_blocking) => {
    for _ in 0..run.count() {
      bytes[count / 8] |= u8(is_blocking) << (count % 8)
      count += 1
    }
  })

  @writer.end_global(start)
}

inline fn Builder.add_covering(edit self, plan: Plan, parent: Patch, quarter: Quarter) -> Link {
  start = @writer.output.size
  parent.each_covering(quarter, run => {
    @writer.output.make_room(word_size)
    @writer.output.put_field(run.shape(plan.atlas), plan.shape_size)
  })

  @writer.end_global(start)
}

inline fn Builder.end(edit self, start: Size, is_local: Bool) -> Link {
  if is_local { @writer.end_local(start) } else { @writer.end_global(start) }
}

// The file ends with the map's size, so that a reader can find where the map starts.
fn Builder.add_map(edit self, map: MapBody) {
  start = @writer.output.size
  layout.put_map(edit @writer.output, map)
  size = u8(@writer.end_unique(start).size)
  @writer.output.make_room(1)
  @writer.output.put_field(size, 1)
}
