// Why going through a patch's runs gives a square's edges one after another.
part of square_lists

spec fn edges_before(kept: [Run], done: Int, goal: Goal) -> Int {
  require 0 <= done <= kept.size

  sides_along(goal.atlas, kept[..done]).size
}

spec fn has_first_bits(bytes: [u8], bits: [Bool], count: Int) -> Bool {
  count <= 8 * bytes.size
    and every i in 0..8 * bytes.size { bit_of(bytes, i) == (i < count and bits.get(i) == true) }
}

proof fn run_comes_next(kept: [Run], done: Int, goal: Goal) {
  require is_sound(goal.atlas), is_list(kept, goal.atlas, goal.square), 0 <= done < kept.size

  spec (first, end) = (span_of(kept[done]).0, span_of(kept[done]).1)
  spec start = edges_before(kept, done, goal)
  claim edges_before(kept, done + 1, goal) == start + end - first <= edges_of(goal).size
  claim end <= goal.atlas.vertices.points.size
  claim every i in start..start + end - first {
    edges_of(goal)[i] == first + i - start and bits_of(goal)[i] == bit_in(kept[done].tag)
  }

  (atlas, all) = (goal.atlas, all_sides(goal.atlas))
  (own, listed) = (run_sides(atlas, kept[done]), sides_in(all, goal.square))
  prove sides_along(atlas, kept[..done + 1]) == sides_along(atlas, kept[..done]) + own
  prove listed == sides_along(atlas, kept[..done]) + own + sides_along(atlas, kept[done + 1..])
  prove listed[start + own.size - 1] == own[own.size - 1]
  atlas_sides.side_has_its_vertices(atlas, own[own.size - 1])
}

proof fn one_more_edge(
  list: [u8],
  bits: u64,
  size: FieldSize,
  goal: Goal,
  count: Int,
  edge: Int,
  is_blocking: Bool,
) {
  require has_put(list, bits, size, goal, count), size > 0, fits(edge, size)
  require edges_of(goal).get(count) == edge, bits_of(goal).get(count) == is_blocking

  spec more = (bits <<% 1) | u64(is_blocking)
  claim has_put(list + field_bytes(edge, size), more, size, goal, count + 1)

  unfold has_put(list, bits, size, goal, count)
  one_more_id(list, size, edges_of(goal)[..count], edge)
  prove edges_of(goal)[..count + 1] == edges_of(goal)[..count] + [edge]
  prove every k in 1..64 { is_set(more, k) == is_set(bits, k - 1) } by bits
}
