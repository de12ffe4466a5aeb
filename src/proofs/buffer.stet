// Why a word's low bytes are a field, and how one is read out of a word.
part of buffer

spec fn byte_of(value: Int, k: Int) -> u8 {
  if 0 <= k < 8 and 0 <= value <= u64.max_value() { u8.wrap(u64(value) >> (8 * k)) } else { 0 }
}

proof fn low_bytes_add_up(value: Int, size: Int) {
  require 0 <= size <= word_size, fits(value, size)
  claim little_endian(field_bytes(value, size)) == value by {
    unfold field_bytes(value, size)
    unfold little_endian(field_bytes(value, size)) 9
    cases size
  }
}

proof fn word_has_its_number(bytes: [u8], at: Int, word: u64) {
  require 0 <= at, at + 8 <= bytes.size, word == bytes.load_le64(at)
  claim number_end(bytes, at) == at + Int(word & 7) + 1
  claim number_in(bytes, at) == (word & (u64.max_value() >> (56 - 8 * Int(word & 7)))) >> 3

  size = Int(word & 7) + 1
  low = word & (u64.max_value() >> (64 - 8 * size))
  prove every k in 0..size { bytes[at + k] == byte_of(low, k) }
  prove bytes[at..at + size] == field_bytes(low, size)
  low_bytes_add_up(low, size)
}
