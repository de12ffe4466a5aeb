// A hash table that finds records' places by their checksums.
//
// Most searches find nothing. They only read a group of one-byte tags, which are small enough to
// stay in the processor's cache, and they compare the whole group at once.
import masks

const group_size = 16

// A slot has a place, below the top bits of its checksum, which choose its group.
const place_bits = 40
const place_mask = (u64(1) << place_bits) - 1

pub type Index {
  // A group's slots are used in order, and a free one's tag is 0.
  tags: List<[u8; group_size]> = [],
  slots: List<[u64; group_size]> = [],
  count: Int = 0,
  pub readonly places: ProofOnly<List<Int>> = proof_only([]),  // Every place that was ever added.
}
  claim @tags.size == @slots.size and has_only(@tags, @slots, @places)

spec fn has_only(tags: [[u8; group_size]], slots: [[u64; group_size]], places: [Int]) -> Bool {
  every group in 0..min(tags.size, slots.size) {
    every i in 0..group_size { tags[group][i] == 0 or places.has(place_in(slots[group][i])) }
  }
}

spec fn place_in(slot: u64) -> Int { Int(slot & place_mask) }

pub fn Index.new() -> Index {
  claim result.places.size == 0

  Index {}
}

pub fn Index.clear(edit self) {
  @tags.fill([0; group_size])
  @count = 0
}

// Returns the place of the same record. If there's none, it adds this one's.
pub inline fn Index.find_or_add(
  edit self,
  checksum: u32,
  place: Size,
  is_same: fn(Size) -> Bool,
) -> Size? {
  require place <= place_mask
  claim if result is some(found) { (old @places).has(found) and is_same(found) }
  claim every other in @places {
    (old @places).has(other) or (result is none and other == place)
  }

  if 8 * @count >= 7 * group_size * @tags.size { @grow() }
  tag = max(u8.wrap(checksum), 1)
  slot = slot_of(checksum, place)
  var group = @home(slot)
  loop {
    invariant every other in @places { (old @places).has(other) }

    var alike = u64(masks.bitmask_x16(i => @tags[group][i] == tag))
    while alike != 0 {
      invariant every i in 0..64 {
        if has_bit(alike, i) {
          i < group_size and group < @tags.size and @tags[group][i] == tag
        }
      }

      other = @slots[group][masks.first_set_bit(alike)]
      if other ^ slot <= place_mask and is_same(Int(other & place_mask)) {
        return Int(other & place_mask)
      }

      alike = masks.clear_first_set_bit(alike)
    }

    if @add_to_group(group, tag, slot) { return none }
    group = @after(group)
  }
}

pub inline fn Index.prefetch(self, checksum: u32) {
  group = @home(slot_of(checksum, 0))
  @tags.prefetch(group)
  @slots.prefetch(group)
}

inline fn slot_of(checksum: u32, place: Size) -> u64 {
  claim if place <= place_mask { place_in(result) == place } by bits

  (u64(checksum >> 8) << place_bits) | u64(place)
}

// Returns false if the group is full.
inline fn Index.add_to_group(edit self, group: Size, tag: u8, slot: u64) -> Bool {
  claim @places == if result { old @places + [place_in(slot)] } else { old @places }

  free = masks.bitmask_x16(i => @tags[group][i] == 0)
  if free == 0 { return false }

  @tags[group][free.trailing_zeros()] = tag
  @slots[group][free.trailing_zeros()] = slot
  @count += 1
  @places = proof_only(@places + [place_in(slot)])
  true
}

inline fn Index.home(self, slot: u64) -> Size {
  Int((slot & ~place_mask).mul_high(u64(@tags.size)))
}

inline fn Index.after(self, group: Size) -> Size {
  if group + 1 < @tags.size { group + 1 } else { 0 }
}

simd fn Index.grow(edit self) {
  claim every place in @places { (old @places).has(place) }

  size = max(2 * @tags.size, 4)
  var larger = Index {
    tags: List.filled(size, [u8(0); group_size]),
    slots: List.filled(size, [u64(0); group_size]),
  }

  for i, tags in @tags {
    invariant every place in larger.places { @places.has(place) }

    for j, tag in tags {
      if tag == 0 { break }

      var group = larger.home(@slots[i][j])
      while not larger.add_to_group(group, tag, @slots[i][j]) { group = larger.after(group) }
    }
  }

  self = larger
}
