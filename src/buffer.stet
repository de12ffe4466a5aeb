// Bytes that are written a word at a time. Each word is stored whole, and the next one overwrites
// the part of it that wasn't needed. FORMAT.md describes numbers and fields.
import ./source { Unreadable }

pub const word_size = 8

pub type Number = Int where 0 <= it < 1 << 61
pub type FieldSize = Int where 0 <= it <= word_size

// Only the first `size` bytes have been written.
pub data Buffer { room: List<u8> = [], size: Size = 0 }

pub inline fn Buffer.bytes(self) -> [u8] { @room[..@size] }

// Every `put` needs this first.
pub inline fn Buffer.make_room(edit self, more: Int) {
  // The list only grows a little at a time, since the system needn't supply pages that aren't used.
  if @size + more + word_size > @room.size { @room.grow_to(@size + more + 4096, 0) }
}

pub inline fn Buffer.put_field(edit self, value: Int, size: FieldSize) {
  @room.store_le64(@size, u64(value))
  @size += size
}

pub inline fn Buffer.put_number(edit self, number: Number) {
  extra_bytes = (number.bit_width() + 2) / 8
  @room.store_le64(@size, (u64(number) << 3) | u64(extra_bytes))
  @size += extra_bytes + 1
}

pub inline fn Buffer.put_bytes(edit self, bytes: [u8]) {
  @room[@size..@size + bytes.size].copy_from(bytes)
  @size += bytes.size
}

// Reads back what `put_number` wrote.
pub inline fn Buffer.number_at(self, edit at: Size) -> Number {
  word = @room.load_le64(at)
  unused_bits = 56 - 8 * Int(word & 7)
  at += Int(word & 7) + 1
  Int((word & (u64.max_value() >> unused_bits)) >> 3)
}

// Returns the size of a field that holds any value up to this one.
pub fn field_size(highest: Int) -> FieldSize {
  require highest >= 0

  highest.bit_width().ceil_div(8)
}

pub fn read_field(bytes: [u8], edit at: Size, size: FieldSize) -> Int {
  field = bytes.slice(at, at + size) else fail Unreadable.damaged
  at += size
  Int.of(field.load_le64_padded()) else fail Unreadable.damaged
}

pub fn read_number(bytes: [u8], edit at: Size) -> Number {
  first = bytes.get(at) else fail Unreadable.damaged
  number = bytes.slice(at, at + (first & 7) + 1) else fail Unreadable.damaged
  at += number.size
  Int(number.load_le64_padded() >> 3)
}
