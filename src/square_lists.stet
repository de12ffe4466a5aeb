// Puts a square's lists into bytes, from the patch that it's a quarter of.
part proofs/square_lists

import ./atlas { Atlas, is_sound }
import ./atlas_sides { all_sides }
import ./blocks { is_set }
import ./buffer { Buffer, FieldSize, between, field_bytes, fits, held, is_extended, store_field }
import ./geometry { Quarter, Square }
import ./layout { are_ids, ids_in, one_more_id }
import ./patches { Patch, covered_by, covering_marks, has_edges, kept_by, kept_marks }
import ./runs { Run, bit_in, is_list, run_sides, sides_along, span_of }
import ./sides { corner_bits_in, sides_in }
import ./vertex_table { bit_of }

// Puts the list of a square's edges, and returns the corner bits of the last 64, with the last
// lowest.
pub inline fn put_edges(
  edit output: Buffer,
  patch: Patch,
  quarter: Quarter,
  size: FieldSize,
  goal: ProofOnly<Goal>,
) -> u64 {
  proved require can_put(patch, quarter, size, goal) and output.size <= output.room.size
  claim is_extended(output, old output, added(output, old output))
  claim has_put(added(output, old output), result, size, goal, edges_of(goal).size)

  if patch.has_single_edges {
    put_single_edges(edit output, patch, quarter, size, goal)
  } else {
    put_runs(edit output, patch, quarter, size, goal)
  }
}

fn put_runs(
  edit output: Buffer,
  patch: Patch,
  quarter: Quarter,
  size: FieldSize,
  goal: ProofOnly<Goal>,
) -> u64 {
  proved require can_put(patch, quarter, size, goal) and output.size <= output.room.size
  claim is_extended(output, old output, added(output, old output))
  claim has_put(added(output, old output), result, size, goal, edges_of(goal).size)

  spec kept = kept_by(patch, quarter)
  spec var done = 0
  spec var list = List<u8>()
  var bits = u64(0)
  for (at, is_blocking) in patch.kept(quarter) {
    invariant 0 <= done <= kept.size and _rest.remaining() == kept_marks(patch, quarter)[done..]
    invariant is_extended(output, old output, list)
      and has_put(list, bits, size, goal, edges_before(kept, done, goal))

    (first, count) = (patch.runs[at].first(), patch.runs[at].count())
    prove span_of(kept[done]) == (first, first + count) and bit_in(kept[done].tag) == is_blocking
    proof run_comes_next(kept, done, goal)
    output.make_room(count * size)
    for i in 0..count {
      proof one_more_edge(
        list,
        bits,
        size,
        goal,
        edges_before(kept, done, goal) + i,
        first + i,
        is_blocking,
      )
      output.put_field(first + i, size)
      bits = (bits <<% 1) | u64(is_blocking)
      spec list += field_bytes(first + i, size)
    }

    spec done += 1
  }

  bits
}

// The same, for a patch whose runs are all one edge long.
inline fn put_single_edges(
  edit output: Buffer,
  patch: Patch,
  quarter: Quarter,
  size: FieldSize,
  goal: ProofOnly<Goal>,
) -> u64 {
  proved require can_put(patch, quarter, size, goal)
    and output.size <= output.room.size
    and patch.has_single_edges
  claim is_extended(output, old output, added(output, old output))
  claim has_put(added(output, old output), result, size, goal, edges_of(goal).size)

  spec kept = kept_by(patch, quarter)
  spec var done = 0
  spec var list = List<u8>()
  output.make_room(patch.size * size)
  edit room = output.room[..]
  var end = output.size, bits = u64(0)
  for (at, is_blocking) in patch.kept(quarter) {
    invariant 0 <= done <= kept.size and _rest.remaining() == kept_marks(patch, quarter)[done..]
    invariant end <= room.size and room[..end] == held(old output) + list

    edge = patch.runs[at].first()
    prove span_of(kept[done]) == (edge, edge + 1) and bit_in(kept[done].tag) == is_blocking
    proof run_comes_next(kept, done, goal)
    proof one_more_edge(list, bits, size, goal, edges_before(kept, done, goal), edge, is_blocking)
    store_field(edit room, end, u64(edge), size)
    end += size
    bits = (bits <<% 1) | u64(is_blocking)
    spec list += field_bytes(edge, size)
    spec done += 1
  }

  output.size = end
  bits
}

// Sets a bit for each of a square's edges whose ring blocks its corner, and clears the others.
pub fn set_corner_bits(edit bytes: [u8], patch: Patch, quarter: Quarter, goal: ProofOnly<Goal>) {
  proved require is_sound(goal.atlas) and has_edges(patch, quarter, goal.atlas, goal.square)
  claim every i, bit in bits_of(goal) { bit_of(bytes, i) == bit }

  spec kept = kept_by(patch, quarter)
  spec var done = 0
  bytes.fill(0)
  var count: Size = 0
  for (at, is_blocking) in patch.kept(quarter) {
    invariant 0 <= done <= kept.size and _rest.remaining() == kept_marks(patch, quarter)[done..]
    invariant count == edges_before(kept, done, goal)
      and has_first_bits(bytes, bits_of(goal), count)

    prove span_of(kept[done]) == span_of(patch.runs[at]) and bit_in(kept[done].tag) == is_blocking
    proof run_comes_next(kept, done, goal)
    for i in 0..patch.runs[at].count() {
      add_bit(edit bytes, count, is_blocking)
      count += 1
    }

    spec done += 1
  }
}

inline fn add_bit(edit bytes: [u8], at: Size, is_on: Bool) {
  claim at < 8 * bytes.size and every i in 0..8 * bytes.size {
    bit_of(bytes, i) == (bit_of(old bytes, i) or (i == at and is_on))
  }

  (byte, place) = (bytes[at / 8], at % 8)
  changed = byte | (u8(is_on) << place)

  bytes[at / 8] = changed
}

// Puts the list of the shapes that cover a quarter, but not the whole square.
pub inline fn put_covering(
  edit output: Buffer,
  atlas: Atlas,
  patch: Patch,
  quarter: Quarter,
  size: FieldSize,
) {
  spec shapes = covered_by(patch, quarter, atlas)
  proved require output.size <= output.room.size
    and size > 0
    and every shape in shapes { fits(shape, size) }
  claim is_extended(output, old output, added(output, old output))
    and ids_in(added(output, old output), size) == shapes

  spec var done = 0
  spec var list = List<u8>()
  output.make_room(patch.size * size)
  edit room = output.room[..]
  var end = output.size
  for (at, _) in patch.covering(quarter) {
    invariant 0 <= done <= shapes.size
      and _rest.remaining() == covering_marks(patch, quarter)[done..]
    invariant end <= room.size
      and room[..end] == held(old output) + list
      and are_ids(list, size, shapes[..done])

    shape = patch.runs[at].shape(atlas.ring_bits)
    prove shape == shapes[done]
    proof one_more_id(list, size, shapes[..done], shape)
    store_field(edit room, end, u64(shape), size)
    end += size
    spec list += field_bytes(shape, size)
    spec done += 1
  }

  output.size = end
}

// The rest are the terms that claims are stated in.

// The square whose lists are being put, and its map.
pub spec data Goal { atlas: Atlas, square: Square }

pub spec fn edges_of(goal: Goal) -> [Int] {
  sides_in(all_sides(goal.atlas), goal.square).map(side => side.index)
}

pub spec fn bits_of(goal: Goal) -> [Bool] { corner_bits_in(all_sides(goal.atlas), goal.square) }

pub spec fn added(output: Buffer, before: Buffer) -> [u8] {
  between(output.room, before.size, output.size)
}

pub spec fn can_put(patch: Patch, quarter: Quarter, size: FieldSize, goal: Goal) -> Bool {
  is_sound(goal.atlas)
    and has_edges(patch, quarter, goal.atlas, goal.square)
    and size > 0
    and goal.atlas.vertices.points.size <= pow256(size)
}

// The list and the bits are those of the square's first `count` edges.
pub spec fn has_put(list: [u8], bits: u64, size: Int, goal: Goal, count: Int) -> Bool {
  opaque
  0 <= count <= edges_of(goal).size
    and are_ids(list, size, edges_of(goal)[..count])
    and (count > 0 or bits == 0)
    and every i in max(count - 64, 0)..count { is_set(bits, count - 1 - i) == bits_of(goal)[i] }
}
