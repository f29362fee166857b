// Steps through BVH text, and keeps count of its lines. A line may end with LF, CR LF or CR.

import ./problems { Place }

const spaces = ascii_set(" \t\u{c}")
const line_ends = ascii_set("\r\n")
const word_ends = ascii_set(" \t\u{c}\r\n\{}:")
const name_ends = ascii_set("\r\n\{")

pub type Scanner { text: [u8], at: Size = 0, line: Int = 1, line_start: Size = 0 }
  where at <= text.size

pub fn Scanner.new(text: [u8]) -> Scanner {
  Scanner { text: text.strip_prefix("\u{feff}") else text }
}

pub fn Scanner.place(self) -> Place { Place { line: @line, column: @at - @line_start + 1 } }

// Moves past spaces and line ends.
pub fn Scanner.skip_blanks(edit self) {
  loop {
    @at = @text.skip(@at, spaces)
    rest = @text[@at..]
    if rest.first() is not some('\r' | '\n') { return }

    @at += if rest.starts_with("\r\n") { 2 } else { 1 }
    @line += 1
    @line_start = @at
  }
}

// Returns the header's next token without moving past it. That's a word, a brace or a colon, or
// nothing at the end of the text.
pub fn Scanner.peek(edit self) -> [u8] {
  @skip_blanks()
  rest = @text[@at..]
  rest.first_items(max(rest.find_in_or_end(word_ends), 1))
}

// Moves past the token that `peek` returns.
pub fn Scanner.advance(edit self) {
  size = @peek().size
  @at += size
}

// Moves past the next token if it's `keyword`, in either case.
pub fn Scanner.eat(edit self, keyword: Str) -> Bool {
  if not @peek().equals_no_case_ascii(keyword) { return false }
  @advance()
  true
}

// Reads a joint's name, which may have spaces in it, and ends at a line end or an opening brace.
pub fn Scanner.read_name(edit self) -> List<u8> {
  @skip_blanks()
  start = @at
  @at += @text[start..].find_in_or_end(name_ends)
  copy @text[start..@at].trim_end()
}

// A line that isn't blank, without its indent or its ending.
pub data Line { start: Place, text: [u8] }

// Returns all the lines that are left, apart from blank ones.
pub fn Scanner.read_lines(edit self) -> List<Line> {
  var lines = List<Line>()
  loop {
    @skip_blanks()
    rest = @text[@at..]
    if rest.is_empty() { return lines }

    size = rest.find_in_or_end(line_ends)
    lines.push(Line { start: @place(), text: rest[..size] })
    @at += size
  }
}

// Returns where the line's word at `index` begins, or where the line ends if it has no such word.
pub fn Line.place_of_word(self, index: Int) -> Place {
  var at = 0
  for _ in 0..index {
    at += @text[at..].find_in_or_end(spaces)
    at = @text.skip(at, spaces)
  }

  Place { line: @start.line, column: @start.column + at }
}
