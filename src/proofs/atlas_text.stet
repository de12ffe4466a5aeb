// Why eight digits at a time give the numbers that a text has.
part of atlas_text

spec fn byte_in(word: u64, k: Int) -> Int {
  if 0 <= k < 8 { Int(u8.wrap(word >> (8 * k))) } else { 0 }
}

spec fn value_in(digits: u64) -> Int {
  10_000_000 * byte_in(digits, 0)
    + 1_000_000 * byte_in(digits, 1)
    + 100_000 * byte_in(digits, 2)
    + 10_000 * byte_in(digits, 3)
    + 1000 * byte_in(digits, 4)
    + 100 * byte_in(digits, 5)
    + 10 * byte_in(digits, 6)
    + byte_in(digits, 7)
}

spec fn are_digits(text: [u8], start: Int, end: Int, number: Int) -> Bool {
  0 <= start <= end <= text.size
    and (every i in start..end { text[i].is_digit() })
    and number == value_of_digits(text[start..end], 10)
}

spec fn is_number(text: [u8], start: Int, end: Int, number: Int) -> Bool {
  0 <= start < end <= text.size
    and (every i in start..end { text[i].is_digit() or text[i] == '-' })
    and parsed_int(text[start..end]) == number
}

proof fn word_has_digits(text: [u8], at: Int, word: u64, count: Int) {
  require 0 <= at <= text.size,
    every k in 0..8 { u8.wrap(word >> (8 * k)) == (text.get(at + k) else 0) }

  spec digits = word ^ (each_byte * '0')
  spec others = (digits | (digits +% each_byte * (0x80 - 10))) & (each_byte * 0x80)
  spec shifted = digits <<% (64 - 8 * count)

  require 1 <= count <= 8, count == others.trailing_zeros() / 8

  claim every k in 0..8 { byte_in(shifted, k) <= 9 }
  claim are_digits(text, at, at + count, value_in(shifted))

  prove every k in 0..8 {
    if k < count {
      '0' <= byte_in(word, k) <= '9' and byte_in(digits, k) == byte_in(word, k) - '0'
    }
  } by bits

  prove every k in 0..8 { byte_in(shifted, k) == byte_in(digits, k + count - 8) } by {
    cases count, k
  }

  prove byte_in(word, count - 1) != 0 and at + count <= text.size
  prove every i in at..at + count {
    text[i].is_digit() and byte_in(digits, i - at) == text[i] - '0'
  } by {
    prove byte_in(word, i - at) == text[i]
  }

  prove every k in 0..8 {
    byte_in(shifted, k) == if k + count >= 8 { text[at + k + count - 8] - '0' } else { 0 }
  }

  prove value_in(shifted) == value_of_digits(text[at..at + count], 10) by {
    unfold value_of_digits(text[at..at + count], 10) 9
    cases count
  }
}

proof fn sign_and_digits(text: [u8], start: Int, first_digit: Int, end: Int) {
  require 0 <= start <= first_digit < end <= text.size,
    every i in first_digit..end { text[i].is_digit() }
  require first_digit == start + Int(text[start] == '-')

  spec number = value_of_digits(text[first_digit..end], 10)
  claim is_number(text, start, end, if first_digit > start { -number } else { number })

  prove text[start..end][first_digit - start..] == text[first_digit..end]
}

proof fn one_more_point(text: [u8], start: Int, comma: Int, end: Int, point: Point) {
  require is_number(text, start, comma, point.x),
    is_number(text, comma + 1, end, point.y),
    text[comma] == ','
  require start == 0 or text[start - 1] == ' '
  claim points_in(text[..end].word_list()) == points_in(text[..start].word_list()) + [point]

  word = text[start..end]
  text_meaning.words_split(text[..end], start)
  text_meaning.one_word(word)
  prove text[..end][..start] == text[..start] and text[..end][start..] == word
  prove word[comma - start] == ',' and word.find(',') == comma - start
  prove word[..comma - start] == text[start..comma]
    and word[comma - start + 1..] == text[comma + 1..end]
  prove point_in(word) == point
}

proof fn space_adds_no_word(text: [u8]) {
  require text.last() == ' '
  claim text.word_list() == text[..text.size - 1].word_list()

  text_meaning.words_split(text, text.size - 1)
  text_meaning.no_words(text[text.size - 1..])
}
