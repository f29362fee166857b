// Why the scanner's lines and columns are right.

part of scanner

proof fn same_line(text: [u8], start: Int, end: Int) {
  require 0 <= start <= end, every i in start..end { not ends_a_line(text, i) }

  claim line_of(text, end) == line_of(text, start)
}

proof fn next_line(text: [u8], at: Int) {
  require 0 <= at

  claim line_of(text, at + 1) == line_of(text, at) + Int(ends_a_line(text, at))
  claim line_of(text, at + 2) == line_of(text, at + 1) + Int(ends_a_line(text, at + 1))
}

// A word's column points at that word: the line's words from there on are it and those after it.
pub proof fn offset_finds_its_word(text: [u8], index: Int) {
  require 0 <= index <= text.word_list().size

  claim text[word_offset(text, index)..].word_list() == text.word_list()[index..]

  if index > 0 { offset_finds_its_word(text, index - 1) }
}
