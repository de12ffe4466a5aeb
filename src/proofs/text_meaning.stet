// How cutting and trimming a line affects its words.
part of text_meaning

pub proof fn no_words(text: [u8]) {
  require every byte in text { byte.is_space() }
  claim text.word_list().size == 0
}

pub proof fn one_word(text: [u8]) {
  require text.size > 0, every byte in text { not byte.is_space() }
  claim text.word_list() == [text]

  prove text.word_start(0) == 0 and text.word_end(1) == text.size
}

pub proof fn words_split(text: [u8], at: Int) {
  require 0 <= at <= text.size,
    at == 0 or at == text.size or text[at - 1].is_space() or text[at].is_space()
  decreases text.size
  claim text.word_list() == text[..at].word_list() + text[at..].word_list()

  if at == 0 or at == text.size { return }
  (start, front, back) = (text.word_start(0), text[..at], text[at..])
  if start >= at {
    no_words(front)
    prove back.word_start(0) == start - at
    if start < text.size {
      end = text.word_end(start + 1)
      prove back.word_end(start - at + 1) == end - at
      prove back[end - at..] == text[end..] and back[start - at..end - at] == text[start..end]
    }
  } else {
    end = text.word_end(start + 1)
    prove end <= at
    prove front.word_start(0) == start
    prove front.word_end(start + 1) == end
    words_split(text[end..], at - end)
    prove text[end..][..at - end] == front[end..] and text[end..][at - end..] == back
    prove front[start..end] == text[start..end]
  }
}

pub proof fn trimming_keeps_words(text: [u8]) {
  claim text.trim().word_list() == text.word_list()

  start = text.word_start(0)
  end = start + text.trim().size
  prove end <= text.size and text.trim() == text[start..end]
  prove every byte in text[end..] { byte.is_space() }
  words_split(text, start)
  words_split(text[start..], end - start)
  no_words(text[..start])
  no_words(text[end..])
  prove text[start..][..end - start] == text.trim() and text[start..][end - start..] == text[end..]
}

// A line that begins with a word has that word, and then the words of the rest.
pub proof fn first_word_and_rest(line: [u8], end: Int) {
  require 0 < end <= line.size, end == line.size or line[end].is_space()
  require every byte in line[..end] { not byte.is_space() }
  claim line.word_list() == [line[..end]] + line[end..].trim().word_list()

  words_split(line, end)
  one_word(line[..end])
  trimming_keeps_words(line[end..])
}

pub proof fn mark_is_in_the_first_line(text: [u8]) {
  spec lines = text.parts('\n')
  claim without_mark(text).parts('\n') == [without_mark(lines[0])] + lines[1..]

  end = text.find_or_end('\n')
  prove lines[0] == text[..end]
  if text.starts_with("\u{feff}") {
    prove end >= 3
    prove text[3..].find_or_end('\n') == end - 3
    prove without_mark(lines[0]) == text[3..][..end - 3]
    prove if end < text.size { text[3..][end - 2..] == text[end + 1..] }
  } else {
    prove not lines[0].starts_with("\u{feff}")
  }
}
