// Why the records that have been written add up to the file's tree, whatever is written after them.
part of compiler

spec fn basis_in(plan: Plan) -> Basis {
  Basis {
    atlas: plan.atlas,
    limits: plan.limits,
    edge_size: plan.edge_size,
    shape_size: plan.shape_size,
  }
}

spec fn is_plan(plan: Plan) -> Bool {
  is_sound(plan.atlas)
    and plan.edge_size > 0
    and plan.shape_size > 0
    and plan.atlas.vertices.points.size <= pow256(plan.edge_size)
    and plan.atlas.shapes.size <= pow256(plan.shape_size)
}

spec fn is_ready(builder: Builder) -> Bool {
  is_at_rest(builder.writer) and builder.waiting.size <= builder.waiting.room.size
}

spec fn has_moved_on(builder: Builder, before: Builder) -> Bool {
  is_ready(builder) and before.writer.file.is_prefix_of(builder.writer.file)
}

// The quarter's covering list is on the stack, from `start` up to `end`.
spec fn is_waiting(
  stack: [u8],
  start: Int,
  end: Int,
  square: Square,
  quarter: Quarter,
  plan: Plan,
) -> Bool {
  square.width > 1
    and 0 <= start <= end <= stack.size
    and is_covering_list(
      ids_in(between(stack, start, end), plan.shape_size),
      plan.atlas,
      square.quarter(quarter),
      square,
    )
}

// The square is in any file that begins with `written`, apart from its covering list.
spec fn is_written(written: [u8], entry: Entry, square: Square, basis: Basis) -> Bool {
  opaque
  is_entry(entry, basis.edge_size) and entry.covering == records.empty and every file: List<u8> {
    if written.is_prefix_of(file) { has_contents(file, entry, square, basis) }
  }
}

// And so is that.
spec fn is_linked(
  written: [u8],
  entry: Entry,
  square: Square,
  quarter: Quarter,
  basis: Basis,
) -> Bool {
  opaque
  square.width > 1 and is_entry(entry, basis.edge_size) and every file: List<u8> {
    if written.is_prefix_of(file) {
      has_square(file, entry, square.quarter(quarter), square, basis)
    }
  }
}

proof fn square_stays_written(
  written: [u8],
  longer: [u8],
  entry: Entry,
  square: Square,
  basis: Basis,
) {
  about is_written(written, entry, square, basis), written.is_prefix_of(longer)
  claim if is_written(written, entry, square, basis) and written.is_prefix_of(longer) {
    is_written(longer, entry, square, basis)
  }
}

proof fn quarter_stays_linked(
  written: [u8],
  longer: [u8],
  entry: Entry,
  square: Square,
  quarter: Quarter,
  basis: Basis,
) {
  about is_linked(written, entry, square, quarter, basis), written.is_prefix_of(longer)
  claim if is_linked(written, entry, square, quarter, basis) and written.is_prefix_of(longer) {
    is_linked(longer, entry, square, quarter, basis)
  }
}

proof fn list_has_its_size(list: [u8], bits: u64, size: FieldSize, goal: Goal) {
  require has_put(list, bits, size, goal, edges_of(goal).size), size > 0
  claim ids_in(list, size) == edges_of(goal) and (list.size > 0 or bits == 0)
  claim (list.size <= most_inline_bits * size) == (bits_of(goal).size <= most_inline_bits)

  unfold has_put(list, bits, size, goal, edges_of(goal).size)
}

proof fn covering_is_linked(
  written: [u8],
  entry: Entry,
  covering: Link,
  list: [u8],
  square: Square,
  quarter: Quarter,
  basis: Basis,
) {
  require square.width > 1, is_written(written, entry, square.quarter(quarter), basis)
  require is_link(covering),
    covering.size == list.size,
    covering.size == 0 or is_at(written, covering.at, list)
  require is_covering_list(
    ids_in(list, basis.shape_size),
    basis.atlas,
    square.quarter(quarter),
    square,
  )
  claim is_linked(written, Entry { ..entry, covering }, square, quarter, basis)
}

proof fn quarters_make_the_square(
  written: [u8],
  contents: Link,
  quarters: [Entry; 4],
  square: Square,
  basis: Basis,
) {
  spec body = quarters_bytes(quarters, basis.edge_size)
  spec entry = Entry { is_divided: true, contents }

  require is_crowded_and_large(basis.atlas, square, basis.limits)
  require is_link(contents),
    contents.size == body.size,
    contents.size == 0 or is_at(written, contents.at, body)
  require every i in 0..4 { is_linked(written, quarters[i], square, i, basis) }

  claim is_written(written, entry, square, basis)

  prove every file: List<u8> {
    if written.is_prefix_of(file) { has_contents(file, entry, square, basis) }
  }
}

// Each outline has an edge that starts on the map, so the map's covering list is empty.
proof fn nothing_covers_the_map(atlas: Atlas, map: Square) {
  require is_sound(atlas)
  require every shape in atlas.shapes {
    atlas.vertices.points.get(atlas.rings[shape.rings.start].vertices.start) is some(first)
      and is_within(first, map)
  }

  claim is_covering_list([], atlas, map, none)

  prove every shape: Size { not sides.covers(all_sides(atlas), shape, map) } by {
    atlas_sides.outline_touches_the_map(atlas, shape, map)
  }
}

proof fn parts_make_the_file(
  written: [u8],
  file: [u8],
  map: MapBody,
  atlas: Atlas,
  limits: Limits,
) {
  require written.is_prefix_of(file),
    is_at(file, 0, layout.signature.bytes),
    ends_with_map(file, map)
  require is_sound(atlas),
    holds_every_address(map.square, atlas),
    is_covering_list([], atlas, map.square, none)
  require has_names(file, map.names, atlas), has_vertices(file, map.vertices, atlas)
  require is_written(written, map.root, map.square, basis_of(map, atlas, limits)),
    file.size <= 1 << 48
  claim is_file_of(file, atlas, limits)

  prove is_map_of(file, map, atlas, limits)
}
