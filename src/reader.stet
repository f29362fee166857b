// Reads BVH text, and checks its rows against its tree.

import ./animation { Animation, Node, Number }
import ./header { read_header }
import ./problems { Cause, Problem, Refusal, quoted }
import ./scanner { Line, Scanner }

// Fails with the first fault in the header, or else with every fault in the rows.
pub fn read_bvh(text: [u8]) -> Animation fails Refusal {
  var input = Scanner.new(text)
  var header = read_header(edit input) catch problem { fail Refusal { problems: [problem] } }
  rows = input.read_lines()

  var problems = List<Problem>()
  if rows.size != header.frame_count {
    problems.push(Problem {
      cause: :wrong_frame_count,
      place: header.frame_count_place,
      message: "expected {header.frame_count.with_noun("row", "rows")}, but found {rows.size}",
    })
  }

  problems.append(read_rows(rows, edit header.nodes))
  if not problems.is_empty() { fail Refusal { problems } }

  Animation { nodes: header.nodes, frame_count: rows.size, frame_time: header.frame_time }
}

// Adds each sound row to the channels, and returns one problem for each of the others.
fn read_rows(rows: [Line], edit nodes: [Node]) -> List<Problem> {
  // Every malformed row is reported, with its frame and its line, and no sound one is.
  spec expected = (old nodes).sum(node => node.channels.size)

  claim every index, row in rows {
    is_sound(row.text, expected) or result.any(it => is_at(it, index + 1, row))
  }

  claim every problem in result {
    problem.frame is some(frame)
      and 1 <= frame <= rows.size
      and not is_sound(rows[frame - 1].text, expected)
  }

  width = nodes.sum(node => node.channels.size)
  var problems = List<Problem>(), values = List<Number>()
  for index, row in rows {
    if read_row(row.text, width, edit values) is some(cause) {
      problems.push(describe(cause, row, index + 1, values.size, width))
    } else {
      add_frame(values, edit nodes)
    }
  }

  problems
}

// Returns the row's first fault, if it has one. `values` gets all the numbers before that.
fn read_row(row: [u8], width: Size, edit values: List<Number>) -> Cause? {
  claim (result is none) == is_sound(row, width)
  claim if result is none { values.size == width }

  values.clear()
  for word in row.words() {
    invariant values.size <= width and row.words().remaining()[values.size..] == _rest.remaining()
    invariant row.words().remaining()[..values.size].all(done => is_number(done))

    if values.size == width { return :extra_values }
    value = word.to_float() else return :not_a_number
    values.push(Number.of(value) else return :too_large)
  }

  if values.size < width { :missing_values } else { none }
}

fn add_frame(values: [Number], edit nodes: [Node]) {
  var column = 0
  for edit node in nodes {
    for edit channel in node.channels {
      channel.values.push(values[column])
      column += 1
    }
  }
}

// `column` is the index of the word that's at fault, or of the first one that's missing.
fn describe(cause: Cause, row: Line, frame: Int, column: Int, width: Int) -> Problem {
  claim is_at(result, frame, row)

  message = if cause is :not_a_number | :too_large {
    word = row.text.words().get(column) else panic("the word was just read")
    fault = if cause is :too_large { "is larger than a billion" } else { "isn't a number" }
    "value {column + 1}, {quoted(word)}, {fault}"
  } else {
    "expected {width.with_noun("value", "values")}, but found {row.text.words().count()}"
  }

  Problem { cause, place: row.place_of_word(column), frame, message }
}

// A sound row has one number for each channel, and nothing else.
spec fn is_sound(row: [u8], width: Int) -> Bool {
  words = row.words().remaining()
  words.size == width and words.all(word => is_number(word))
}

spec fn is_number(word: [u8]) -> Bool { word.to_float() is some(value) and value.abs() <= 1e9 }

spec fn is_at(problem: Problem, frame: Int, row: Line) -> Bool {
  problem.frame == frame and problem.place is some(place) and place.line == row.start.line
}
