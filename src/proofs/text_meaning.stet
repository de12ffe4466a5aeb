// How cutting and trimming a line affects its words.
part of text_meaning

pub proof fn no_words(text: [u8]) {
  require every byte in text { byte.is_space() }
  claim text.word_list().size == 0
}

pub proof fn one_word(text: [u8]) {
  require text.size > 0, every byte in text { not byte.is_space() }
  claim text.word_list() == [text]
}

pub proof fn words_split(text: [u8], at: Int) {
  require 0 <= at <= text.size,
    at == 0 or at == text.size or text[at - 1].is_space() or text[at].is_space()
  decreases text.size
  claim text.word_list() == text[..at].word_list() + text[at..].word_list()

  if at == 0 or at == text.size { return }
  start = text.word_start(0)
  if start < at {
    end = text.word_end(start + 1)
    words_split(text[end..], at - end)
  }
}

pub proof fn trimming_keeps_words(text: [u8]) {
  claim text.trim().word_list() == text.word_list()

  start = text.word_start(0)
  end = start + text.trim().size
  words_split(text[start..], end - start)
}

// A line that begins with a word has that word, and then the words of the rest.
pub proof fn first_word_and_rest(line: [u8], end: Int) {
  require 0 < end <= line.size, end == line.size or line[end].is_space()
  require every byte in line[..end] { not byte.is_space() }
  claim line.word_list() == [line[..end]] + line[end..].trim().word_list()

  trimming_keeps_words(line[end..])
}

pub proof fn mark_is_in_the_first_line(text: [u8]) {
  spec lines = text.parts('\n')
  claim without_mark(text).parts('\n') == [without_mark(lines[0])] + lines[1..]
}
