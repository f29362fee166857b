// Steps through BVH text, and keeps count of its lines. A line may end with LF, CR LF or CR.

part proofs/scanner

import ./problems { Place }

const spaces = ascii_set(" \t\u{c}")
const line_ends = ascii_set("\r\n")
const blanks = ascii_set(" \t\u{c}\r\n")
const word_ends = ascii_set(" \t\u{c}\r\n\{}:")
const name_ends = ascii_set("\r\n\{")

pub type Scanner {
  pub readonly text: [u8],
  pub readonly at: Size = 0,
  line: Int = 1,
  line_start: Size = 0,
  line_of_last_name: Int? = none,
} where at <= text.size
  // It only ever moves forward, through the same text.
  claim every method { @text == old @text and @at >= old @at }
  claim @line == line_of(@text, @at) and is_line_start(@text, @line_start, @at)

pub fn Scanner.new(text: [u8]) -> Scanner {
  claim result.text == without_bom(text) and result.at == 0

  Scanner { text: text.strip_prefix("\u{feff}") else text }
}

pub fn Scanner.place(self) -> Place {
  claim is_place_of(result, @text, @at)

  Place { line: @line, column: @at - @line_start + 1 }
}

// Moves past spaces and line ends.
pub fn Scanner.skip_blanks(edit self) {
  claim @at == @text.word_start(old @at)

  loop {
    invariant @text == old @text and @text.word_start(@at) == @text.word_start(old @at)

    proof same_line(@text, @at, @text.skip(@at, spaces))
    @at = @text.skip(@at, spaces)
    rest = @text[@at..]
    if rest.first() is not some('\r' | '\n') { return }

    proof next_line(@text, @at)
    @at += if rest.starts_with("\r\n") { 2 } else { 1 }
    @line += 1
    @line_start = @at
  }
}

// Whether only spaces are left on this line.
pub fn Scanner.is_at_line_end(self) -> Bool {
  claim result == is_past_last_word(@text, @at)

  @text.get(@text.skip(@at, spaces)) is none | some('\r' | '\n')
}

// Returns the header's next token without moving past it. That's a word, a brace or a colon, or
// nothing at the end of the text.
pub fn Scanner.peek(edit self) -> [u8] {
  @skip_blanks()
  rest = @text[@at..]
  rest.first_items(max(rest.find_in_or_end(word_ends), 1))
}

// Moves past the token that `peek` returns.
pub fn Scanner.advance(edit self) {
  size = @peek().size
  @at += size
}

// Moves past the next token if it's `keyword`, in either case.
pub fn Scanner.eat(edit self, keyword: Str) -> Bool {
  claim if result { @at >= old @at + keyword.size }

  if not @peek().equals_no_case_ascii(keyword) { return false }
  @advance()
  true
}

// Reads a joint's name, which may have spaces in it. It runs to the end of its line if the joint's
// brace begins the next one. Otherwise an opening brace ends it too.
pub fn Scanner.read_name(edit self) -> List<u8> {
  @skip_blanks()
  start = @at

  // Only a line's first name looks ahead. If they all did, a tree on one line would take time with
  // the square of its size.
  fills_line = @line_of_last_name != @line and name_fills_line(@text[start..])
  @line_of_last_name = @line

  @at += @text[start..].find_in_or_end(if fills_line { line_ends } else { name_ends })
  copy @text[start..@at].trim_end()
}

// Whether the name that begins `text` runs to the end of its line.
fn name_fills_line(text: [u8]) -> Bool {
  end = text.find_in_or_end(line_ends)
  text.get(text.skip(end, blanks)) is some('\{') and not holds_whole_joint(text[..end])
}

// Whether a line is like `a { OFFSET 0 0 0 } JOINT b`. Reading that as a name would lose a joint.
fn holds_whole_joint(line: [u8]) -> Bool {
  body = line.cut('\{').1 else return false
  begins_with_one_of(body, ["OFFSET"])
    and body.split('}').any(part => begins_with_one_of(part, ["JOINT", "ROOT", "End"]))
}

fn begins_with_one_of(text: [u8], keywords: [Str]) -> Bool {
  keywords.any(keyword => text.trim_start().starts_with_no_case_ascii(keyword))
}

// A line that isn't blank, without its indent or its ending.
pub type Line { pub readonly start: Place, pub readonly text: [u8] }
  claim @text.word_start(0) == 0 and every byte in @text { byte is not '\r' | '\n' }
  claim 1 <= @start.column <= 1 << 56

// Returns all the lines that are left, apart from blank ones.
pub fn Scanner.read_lines(edit self) -> List<Line> {
  claim are_lines_from(result, old @text, old @at)

  var lines = List<Line>()
  spec var starts: [Int] = []
  loop {
    invariant @text == old @text and are_lines_at(lines, @text, starts)
    invariant starts + line_starts(@text, @at) == line_starts(@text, old @at)
    decreases @text.size - @at

    @skip_blanks()
    rest = @text[@at..]
    if rest.is_empty() { return lines }

    size = rest.find_in_or_end(line_ends)
    lines.push(Line { start: @place(), text: rest[..size] })
    spec starts = starts + [@at]
    @at += size
  }
}

// Returns where the line's word at `index` begins, or where the line ends if it has no such word.
pub fn Line.place_of_word(self, index: Int) -> Place {
  claim is_place_of_word(result, self, index)

  var at = 0
  for done in 0..index {
    invariant at == word_offset(@text, done)

    at += @text[at..].find_in_or_end(spaces)
    at = @text.skip(at, spaces)
  }

  Place { line: @start.line, column: @start.column + at }
}

// The terms of the claims, which share nothing with the code above.

pub spec fn without_bom(text: [u8]) -> [u8] {
  if text.starts_with([0xef, 0xbb, 0xbf]) { text[3..] } else { text }
}

// Whether a line ending's last byte is at `at`. The CR of a CR LF isn't its last.
spec fn ends_a_line(text: [u8], at: Int) -> Bool {
  text.get(at) is some('\n') or (text.get(at) is some('\r') and text.get(at + 1) is not some('\n'))
}

spec fn line_of(text: [u8], at: Int) -> Int {
  1 + range_list(0, at).count(i => ends_a_line(text, i))
}

// Whether the line that has the byte at `at` begins at `start`.
spec fn is_line_start(text: [u8], start: Int, at: Int) -> Bool {
  0 <= start <= at
    and (start == 0 or ends_a_line(text, start - 1))
    and every i in start..at { not ends_a_line(text, i) }
}

spec fn is_place_of(place: Place, text: [u8], at: Int) -> Bool {
  place.line == line_of(text, at) and is_line_start(text, at + 1 - place.column, at)
}

// Where the first CR or LF from `at` on is, or else the text's size.
spec fn line_end(text: [u8], at: Int) -> Int {
  require 0 <= at <= text.size
  decreases text.size - at
  claim at <= result <= text.size and (result == text.size or text[result] is '\r' | '\n')
  claim every i in at..result { text[i] is not '\r' | '\n' }

  if at == text.size or text[at] is '\r' | '\n' { at } else { line_end(text, at + 1) }
}

// Whether there's no word from `at` to the end of its line.
pub spec fn is_past_last_word(text: [u8], at: Int) -> Bool {
  0 <= at <= text.size and text.word_start(at) >= line_end(text, at)
}

// Where each line from `at` on has its first word. A blank line has none, and isn't listed.
spec fn line_starts(text: [u8], at: Int) -> [Int] {
  require 0 <= at <= text.size
  decreases text.size - at

  start = text.word_start(at)
  if start == text.size { [] } else { [start] + line_starts(text, line_end(text, start)) }
}

spec fn is_line_at(line: Line, text: [u8], start: Int) -> Bool {
  0 <= start < text.size
    and line.text == text[start..line_end(text, start)]
    and is_place_of(line.start, text, start)
}

spec fn are_lines_at(lines: [Line], text: [u8], starts: [Int]) -> Bool {
  lines.size == starts.size and every i, line in lines { is_line_at(line, text, starts[i]) }
}

// Whether these are all the lines from `at` on that aren't blank, each with its true place.
pub spec fn are_lines_from(lines: [Line], text: [u8], at: Int) -> Bool {
  0 <= at <= text.size and are_lines_at(lines, text, line_starts(text, at))
}

// Where the word at `index` begins, or the text's size if it has no such word.
spec fn word_offset(text: [u8], index: Int) -> Int {
  claim 0 <= result <= text.size

  text.word_start(if index <= 0 { 0 } else { text.word_end(word_offset(text, index - 1)) })
}

pub spec fn is_place_of_word(place: Place, line: Line, index: Int) -> Bool {
  place.line == line.start.line
    and place.column == line.start.column + word_offset(line.text, index)
}
