// Why each way of cutting runs keeps their edges, and gives them the right codes.
part of patches

// A region, and the squares inside it that a patch has lists for.
spec data Split { outer: Square?, parts: List<Square> }

spec fn whole(map: Square) -> Split { Split { outer: none, parts: [map] } }

spec fn quarters_of(square: Square) -> Split {
  if square.width == 1 { return Split { outer: square, parts: [] } }
  Split {
    outer: square,
    parts: [square.quarter(0), square.quarter(1), square.quarter(2), square.quarter(3)],
  }
}

spec fn is_split(split: Split) -> Bool {
  split.parts.size <= 4 and every part in split.parts { is_inside(part, split.outer) }
}

spec fn has_codes(run: Run, code: u8, atlas: Atlas, split: Split) -> Bool {
  opaque
  every q, part in split.parts { has_code(run, code, q, atlas, part, split.outer) }
}

spec fn is_coded(coded: Coded, atlas: Atlas, split: Split) -> Bool {
  coded.codes.size == coded.runs.size and every n, run in coded.runs {
    is_run(run, atlas, split.outer) and has_codes(run, coded.codes[n], atlas, split)
  }
}

// Each of these edges has the code, and if it says that they cross a path, there's only one.
spec fn fits_code(atlas: Atlas, first: Int, end: Int, code: u8, split: Split) -> Bool {
  every q, part in split.parts {
    (end == first + 1 or not is_set(code, 4 + q)) and every index in first..end {
      edge = edge_at(atlas.vertices.points, index)
      touches(edge, part) == is_set(code, q)
        and crosses(edge, split.outer?.corner, part.corner) == is_set(code, 4 + q)
    }
  }
}

proof fn run_has_its_code(run: Run, code: u8, atlas: Atlas, split: Split) {
  require fits_code(atlas, span_of(run).0, span_of(run).1, code, split)
  claim has_codes(run, code, atlas, split)

  own = run_sides(atlas, run)
  prove every q, part in split.parts { has_code(run, code, q, atlas, part, split.outer) } by {
    prove every side in own {
      touches(side.edge, part) == is_set(code, q)
        and crosses(side.edge, split.outer?.corner, part.corner) == is_set(code, 4 + q)
    }
  }
}

proof fn edge_fits_its_code(atlas: Atlas, first: Int, code: u8, square: Square) {
  require is_code(code, edge_at(atlas.vertices.points, first), square)
  claim fits_code(atlas, first, first + 1, code, quarters_of(square))
}

proof fn single_run_has_its_code(run: Run, code: u8, atlas: Atlas, square: Square) {
  require span_of(run).1 == span_of(run).0 + 1, is_code(code, first_edge_of(run, atlas), square)
  claim has_codes(run, code, atlas, quarters_of(square))

  run_has_its_code(run, code, atlas, quarters_of(square))
}

proof fn well_inside_meets(edge: Edge, square: Square) {
  require square.has_well_inside(edge.from)
  claim meets(edge, square)
}

spec fn are_well_inside(atlas: Atlas, first: Int, end: Int, square: Square) -> Bool {
  0 <= first
    and end < atlas.vertices.points.size
    and every i in first..=end { square.has_well_inside(atlas.vertices.points[i]) }
}

proof fn well_inside_the_map(atlas: Atlas, first: Int, end: Int, map: Square) {
  require are_well_inside(atlas, first, end, map)
  claim fits_code(atlas, first, end, 1, whole(map))

  prove every index in first..end {
    edge = edge_at(atlas.vertices.points, index)
    touches(edge, map) and not crosses(edge, none, map.corner)
  } by {
    well_inside_meets(edge_at(atlas.vertices.points, index), map)
  }
}

proof fn edge_stays_in_its_quarter(edge: Edge, square: Square, inner: Quarter, q: Quarter) {
  require square.width > 1
  require square.quarter(inner).has_well_inside(edge.from),
    square.quarter(inner).has_well_inside(edge.to)
  claim touches(edge, square.quarter(q)) == (q == inner)
  claim not crosses(edge, square.corner, square.quarter(q).corner)

  well_inside_meets(edge, square.quarter(inner))
}

proof fn well_inside_a_quarter(atlas: Atlas, first: Int, end: Int, square: Square, inner: Quarter) {
  require square.width > 1, are_well_inside(atlas, first, end, square.quarter(inner))
  claim fits_code(atlas, first, end, u8(1) << inner, quarters_of(square))

  prove every q, part in quarters_of(square).parts {
    every index in first..end {
      edge = edge_at(atlas.vertices.points, index)
      touches(edge, part) == (q == inner) and not crosses(edge, square.corner, part.corner)
    }
  } by {
    edge_stays_in_its_quarter(edge_at(atlas.vertices.points, index), square, inner, q)
  }
}

proof fn first_tag(atlas: Atlas, shape: Int, place: Int, tag: u64) {
  require is_sound(atlas),
    0 <= shape < atlas.shapes.size,
    0 <= place < rings_in(atlas, atlas.shapes[shape]).size
  require tag == 2 * ((shape << atlas.ring_bits) + place) + Int(place == 0)

  spec (id, ring) =
    (ring_id(shape, place, atlas.ring_bits), rings_in(atlas, atlas.shapes[shape])[place])
  claim id_in(tag) == id and is_tag(tag, atlas, none) and is_packed(ring, atlas.vertices.points)
  claim sides_below(atlas, ring_id(shape, place + 1, atlas.ring_bits))
    == sides_below(atlas, id) + sides_between(atlas, id, ring.vertices.start, ring.vertices.end - 1)

  atlas_sides.id_splits(shape, place, atlas.ring_bits)
}

spec fn first_edge_of(run: Run, atlas: Atlas) -> Edge {
  edge_at(atlas.vertices.points, span_of(run).0)
}

spec fn run_meets(run: Run, atlas: Atlas, square: Square) -> Bool {
  every index in span_of(run).0..span_of(run).1 {
    meets(edge_at(atlas.vertices.points, index), square)
  }
}

proof fn listed_edges_meet(runs: [Run], atlas: Atlas, square: Square) {
  require is_list(runs, atlas, square)
  claim every run in runs { run_meets(run, atlas, square) }

  prove every run in runs {
    every index in span_of(run).0..span_of(run).1 {
      meets(edge_at(atlas.vertices.points, index), square)
    }
  } by {
    side = run_sides(atlas, run)[index - span_of(run).0]
    prove counts(all_sides(atlas), side, square)
  }
}

spec fn is_single(run: Run, ends: Ends, atlas: Atlas) -> Bool {
  span_of(run).1 == span_of(run).0 + 1
    and (ends == distant_ends
      or are_ends_of(ends, first_edge_of(run, atlas), atlas.vertices.origin))
}

spec fn are_single(runs: [Run], ends: [Ends], size: Int, atlas: Atlas) -> Bool {
  0 <= size <= min(runs.size, ends.size)
    and every n in 0..size { is_single(runs[n], ends[n], atlas) }
}

spec fn has_single_runs(patch: Patch, atlas: Atlas, square: Square) -> Bool {
  patch.has_single_edges
    and are_single(patch.runs, patch.ends, patch.size, atlas)
    and every n in 0..patch.size { is_run(patch.runs[n], atlas, square) }
}

spec fn has_single_list(patch: Patch, atlas: Atlas, square: Square) -> Bool {
  has_single_runs(patch, atlas, square) and is_list(patch.runs[..patch.size], atlas, square)
}

proof fn single_edges_make_the_run(runs: [Run], id: Int, first: Int, atlas: Atlas) {
  require every n, run in runs {
    id_in(run.tag) == id and span_of(run) == (first + n, first + n + 1)
  }

  decreases runs.size
  claim sides_along(atlas, runs) == sides_between(atlas, id, first, first + runs.size)

  if runs.size == 0 { return }
  single_edges_make_the_run(runs[..runs.size - 1], id, first, atlas)
}

proof fn patch_has_lists(patch: Patch, before: [Block], codes: [u8], atlas: Atlas, split: Split) {
  require is_sound(atlas),
    is_split(split),
    patch.size <= min(patch.runs.size, codes.size),
    patch.size <= block_size * before.size

  spec listed = patch.runs[..patch.size]

  require is_list(listed, atlas, split.outer),
    every n, run in listed { has_codes(run, codes[n], atlas, split) }
  require are_blocks_of(before, listed, atlas.ring_bits, codes), is_settled(patch.blocks, before)
  require not patch.has_single_edges or are_single(patch.runs, patch.ends, patch.size, atlas)

  claim every q, part in split.parts { has_lists(patch, q, atlas, part, split.outer) } by {
    runs.blocks_give_the_lists(patch.blocks, before, listed, codes, q, atlas, part, split.outer)

    prove kept_by(patch, q) == kept_runs(patch.blocks, listed, q)
    prove covered_by(patch, q, atlas) == covering_shapes(patch.blocks, listed, q, atlas.ring_bits)
  }
}

spec fn weight_of(run: Run, atlas: Atlas) -> Int {
  (span_of(run).1 - span_of(run).0)
    * restaurants_of(atlas, shape_of(id_in(run.tag), atlas.ring_bits)).size
}

proof fn span_weighs(atlas: Atlas, id: Int, start: Int, count: Int) {
  require count >= 0
  decreases count
  claim sides_between(atlas, id, start, start + count)
      .sum(side => restaurants_of(atlas, side.shape).size)
    == count * restaurants_of(atlas, shape_of(id, atlas.ring_bits)).size

  if count == 0 { return }
  span_weighs(atlas, id, start, count - 1)
}

proof fn weights_add_up(runs: [Run], atlas: Atlas) {
  require every run in runs { span_of(run).0 < span_of(run).1 }
  decreases runs.size
  claim sides_along(atlas, runs).sum(side => restaurants_of(atlas, side.shape).size)
    == runs.sum(run => weight_of(run, atlas))

  last = runs.last() else return
  weights_add_up(runs[..runs.size - 1], atlas)
  span_weighs(atlas, id_in(last.tag), span_of(last).0, span_of(last).1 - span_of(last).0)
}

proof fn runs_count_the_edges(patch: Patch, quarter: Quarter, atlas: Atlas, square: Square) {
  require is_sound(atlas), has_edges(patch, quarter, atlas, square)

  spec kept = kept_by(patch, quarter)
  claim edges_counted(atlas, square) == kept.sum(run => weight_of(run, atlas))
  claim edges_counted(atlas, square) >= kept.size
  claim if patch.has_single_edges and not atlas.has_shared_shapes {
    edges_counted(atlas, square) == kept.size
  }

  weights_add_up(kept, atlas)
  runs.listed_shapes_exist(kept, atlas, square)
  prove every run in kept { weight_of(run, atlas) >= 1 }
  if patch.has_single_edges and not atlas.has_shared_shapes {
    prove every run in kept { span_of(run).1 == span_of(run).0 + 1 }
    prove every run in kept { weight_of(run, atlas) == 1 }
  }
}
