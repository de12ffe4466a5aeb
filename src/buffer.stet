// Bytes that are written a word at a time. Each word is stored whole, and the next one overwrites
// the part of it that wasn't needed. FORMAT.md describes numbers and fields.
part proofs/buffer

import ./source { Unreadable }

pub const word_size = 8

pub type Number = Int where 0 <= it < 1 << 61
pub type FieldSize = Int where 0 <= it <= word_size

// Only the first `size` bytes have been written.
pub data Buffer { room: List<u8> = [], size: Size = 0 }

pub inline fn Buffer.bytes(self) -> [u8] {
  claim result == held(self)

  @room[..@size]
}

// Every `put` needs this first.
pub inline fn Buffer.make_room(edit self, more: Int) {
  claim @size == old @size and (old @room).is_prefix_of(@room) and @size + more <= @room.size

  // The list only grows a little at a time, since the system needn't supply pages that aren't used.
  if @size + more + word_size > @room.size { @room.grow_to(@size + more + 4096, 0) }
}

pub inline fn Buffer.put_field(edit self, value: Int, size: FieldSize) {
  claim is_extended(self, old self, field_bytes(value, size))

  store_field(edit @room, @size, u64(value), size)
  @size += size
}

// A loop that keeps its position in a variable of its own uses this.
pub inline fn store_field(edit room: [u8], at: Size, value: u64, size: FieldSize) {
  claim at + size <= room.size and room[..at + size] == (old room)[..at] + field_bytes(value, size)

  room.store_le64(at, value)
}

pub inline fn Buffer.put_number(edit self, number: Number) {
  claim is_extended(self, old self, number_bytes(number))

  extra_bytes = (number.bit_width() + 2) / 8
  word = (u64(number) << 3) | u64(extra_bytes)
  store_field(edit @room, @size, word, extra_bytes + 1)
  @size += extra_bytes + 1
}

pub inline fn Buffer.put_bytes(edit self, bytes: [u8]) {
  claim is_extended(self, old self, bytes)

  @room[@size..@size + bytes.size].copy_from(bytes)
  @size += bytes.size
}

// Reads back what `put_number` wrote.
pub inline fn Buffer.number_at(self, edit at: Size) -> Number {
  claim result == number_in(@room, old at) and at == number_end(@room, old at)

  word = @room.load_le64(at)
  proof word_has_its_number(@room, at, word)
  unused_bits = 56 - 8 * Int(word & 7)
  at += Int(word & 7) + 1
  Int((word & (u64.max_value() >> unused_bits)) >> 3)
}

// Returns the size of a field that holds any value up to this one.
pub fn field_size(highest: Int) -> FieldSize {
  require highest >= 0
  claim fits(highest, result) and (highest == 0 or result > 0)

  highest.bit_width().ceil_div(8)
}

pub fn read_field(bytes: [u8], edit at: Size, size: FieldSize) -> Int {
  claim if succeeds {
    at == old at + size and at <= bytes.size and result == field_in(bytes, old at, size)
  }

  field = bytes.slice(at, at + size) else fail Unreadable.damaged
  at += size
  Int.of(field.load_le64_padded()) else fail Unreadable.damaged
}

pub fn read_number(bytes: [u8], edit at: Size) -> Number {
  claim if succeeds {
    result == number_in(bytes, old at) and at == number_end(bytes, old at) and at <= bytes.size
  }

  first = bytes.get(at) else fail Unreadable.damaged
  number = bytes.slice(at, at + (first & 7) + 1) else fail Unreadable.damaged
  at += number.size
  Int(number.load_le64_padded() >> 3)
}

// The rest are the terms that claims are stated in.

pub spec fn held(buffer: Buffer) -> [u8] { buffer.room[..min(buffer.size, buffer.room.size)] }

pub spec fn is_extended(buffer: Buffer, before: Buffer, more: [u8]) -> Bool {
  before.size <= before.room.size
    and buffer.size <= buffer.room.size
    and held(buffer) == held(before) + more
}

pub spec fn between(bytes: [u8], start: Int, end: Int) -> [u8] {
  if 0 <= start <= end <= bytes.size { bytes[start..end] } else { [] }
}

pub spec fn is_at(bytes: [u8], at: Int, part: [u8]) -> Bool {
  opaque
  0 <= at and at + part.size <= bytes.size and bytes[at..at + part.size] == part
}

pub spec fn fits(value: Int, size: Int) -> Bool { 0 <= value < pow256(size) }

pub spec fn field_bytes(value: Int, size: Int) -> [u8] {
  opaque

  claim result.size == max(size, 0)

  range_list(0, size).map(k => byte_of(value, k))
}

pub spec fn field_in(bytes: [u8], at: Int, size: Int) -> Int {
  opaque
  little_endian(between(bytes, at, at + size))
}

pub spec fn number_bytes(number: Int) -> [u8] {
  opaque

  claim 1 <= result.size <= 8

  extra_bytes = if 0 <= number < 1 << 61 { (number.bit_width() + 2) / 8 } else { 0 }
  field_bytes(8 * number + extra_bytes, extra_bytes + 1)
}

pub spec fn number_in(bytes: [u8], at: Int) -> Int {
  opaque
  field_in(bytes, at, number_end(bytes, at) - at) / 8
}

pub spec fn number_end(bytes: [u8], at: Int) -> Int {
  opaque

  claim at < result <= at + 8

  at + 1 + (bytes.get(at) else 0) % 8
}

pub proof fn field_reads_back(bytes: [u8], at: Int, value: Int, size: Int) {
  require is_at(bytes, at, field_bytes(value, size)), 0 <= size <= word_size, fits(value, size)
  claim field_in(bytes, at, size) == value

  low_bytes_add_up(value, size)
}

pub proof fn number_reads_back(bytes: [u8], at: Int, number: Int) {
  require is_at(bytes, at, number_bytes(number)), 0 <= number < 1 << 61
  claim number_in(bytes, at) == number and number_end(bytes, at) == at + number_bytes(number).size
  claim number == 0 or bytes.get(at) != 0

  extra_bytes = (number.bit_width() + 2) / 8
  word = 8 * number + extra_bytes
  prove number_bytes(number) == field_bytes(word, extra_bytes + 1)
  field_reads_back(bytes, at, word, extra_bytes + 1)
  prove bytes[at] == field_bytes(word, extra_bytes + 1)[0] and bytes[at] == word % 256
}

pub proof fn parts_are_at(bytes: [u8], at: Int, first: [u8], second: [u8]) {
  about is_at(bytes, at, first + second)
  claim is_at(bytes, at, first + second)
    == (is_at(bytes, at, first) and is_at(bytes, at + first.size, second))
}

pub proof fn part_stays(bytes: [u8], longer: [u8], at: Int, part: [u8]) {
  about is_at(bytes, at, part), bytes.is_prefix_of(longer)
  claim if is_at(bytes, at, part) and bytes.is_prefix_of(longer) { is_at(longer, at, part) }
}
