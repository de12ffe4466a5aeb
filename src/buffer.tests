test "numbers and fields read back, in as few bytes as they need" (number: Number, shift: u8) {
  value = number >> (Int(shift) % 62)
  var buffer = Buffer {}, at: Size = 0
  buffer.make_room(2 * word_size)
  buffer.put_number(value)
  expect buffer.size == (value.bit_width() + 3).ceil_div(8)

  buffer.put_field(value, field_size(value))
  expect read_number(buffer.bytes(), edit at) == value
  expect read_field(buffer.bytes(), edit at, field_size(value)) == value and at == buffer.size
}

test "a number or a field that's cut short is refused" {
  var at: Size = 0
  expect read_number([], edit at) fails Unreadable.damaged
  expect read_number([0b1010, 7], edit at) fails Unreadable.damaged
  expect read_field([1, 2], edit at, 3) fails Unreadable.damaged
  expect read_field([0xff; 8], edit at, 8) fails Unreadable.damaged
}
