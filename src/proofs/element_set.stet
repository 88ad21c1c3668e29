part of element_set

import time

// Whether its first eight bytes are free of the letters that mark a standard set.
spec fn has_no_mark(text: [u8]) -> Bool {
  every at in 0..min(text.size, 8) { text[at] != 'U' and text[at] != 'C' and text[at] != 'S' }
}

proof fn timestamp_has_no_mark(word: [u8]) {
  require time.parsed_timestamp(word) is not none
  claim has_no_mark(word)
}

proof fn no_mark_between_words(line: [u8]) {
  require every word in line.word_list() { has_no_mark(word) }
  decreases line.size
  claim has_no_mark(line)

  start = line.word_start(0)
  if start < line.size {
    end = line.word_end(start + 1)
    no_mark_between_words(line[end..])
  }
}

proof fn last_word_ends_line(line: [u8]) {
  require line.size > 0, '0' <= line[line.size - 1] <= '9'
  decreases line.size
  claim line.word_list().last() is some(word) and word.last() == line.last()

  end = line.word_end(line.word_start(0) + 1)
  if end < line.size { last_word_ends_line(line[end..]) }
}
