// Steps through BVH text, and keeps count of its lines. A line may end with LF, CR LF or CR.

import ./problems { Place }

const spaces = ascii_set(" \t\u{c}")
const word_ends = ascii_set(" \t\u{c}\r\n\{}:")
const name_ends = ascii_set("\r\n\{")

pub type Scanner { text: [u8], at: Size = 0, line: Int = 1, line_start: Size = 0 }
  where at <= text.size

pub fn Scanner.new(text: [u8]) -> Scanner {
  Scanner { text: text.strip_prefix("\u{feff}") else text }
}

pub fn Scanner.place(self) -> Place { Place { line: @line, column: @at - @line_start + 1 } }

// Moves past spaces and line ends.
pub fn Scanner.skip_blanks(edit self) {
  loop {
    @at = @text.skip(@at, spaces)
    rest = @text[@at..]
    if rest.first() is not some('\r' | '\n') { return }

    @at += if rest.starts_with("\r\n") { 2 } else { 1 }
    @line += 1
    @line_start = @at
  }
}

// Returns the header's next token without moving past it. That's a word, a brace or a colon, or
// nothing at the end of the text.
pub fn Scanner.peek(edit self) -> [u8] {
  @skip_blanks()
  rest = @text[@at..]
  rest.first_items(max(rest.find_in_or_end(word_ends), 1))
}

// Moves past the token that `peek` returns.
pub fn Scanner.advance(edit self) {
  size = @peek().size
  @at += size
}

// Moves past the next token if it's `keyword`, in either case.
pub fn Scanner.eat(edit self, keyword: Str) -> Bool {
  if not @peek().equals_no_case_ascii(keyword) { return false }
  @advance()
  true
}

// Reads a joint's name, which may have spaces in it, and ends at a line end or an opening brace.
pub fn Scanner.read_name(edit self) -> List<u8> {
  @skip_blanks()
  start = @at
  @at += @text[start..].find_in_or_end(name_ends)
  copy @text[start..@at].trim_end()
}
