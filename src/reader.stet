// Reads BVH text, and checks its rows against its tree.

import ./animation { Animation, Node, Number }
import ./header { read_header }
import ./problems { Cause, Problem, Refusal, quoted }
import ./scanner { Line, Scanner }

// Fails with the first fault in the header, or else with every fault in the rows.
pub fn read_bvh(text: [u8]) -> Animation fails Refusal {
  var input = Scanner.new(text)
  var header = read_header(edit input) catch problem { fail Refusal { problems: [problem] } }
  rows = input.read_lines()

  var problems = List<Problem>()
  if rows.size != header.frame_count {
    problems.push(Problem {
      cause: :wrong_frame_count,
      place: header.frame_count_place,
      message: "expected {header.frame_count.with_noun("row", "rows")}, but found {rows.size}",
    })
  }

  problems.append(read_rows(rows, edit header.nodes))
  if not problems.is_empty() { fail Refusal { problems } }

  Animation { nodes: header.nodes, frame_count: rows.size, frame_time: header.frame_time }
}

// Adds each sound row to the channels, and returns one problem for each of the others.
fn read_rows(rows: [Line], edit nodes: [Node]) -> List<Problem> {
  width = nodes.sum(node => node.channels.size)
  var problems = List<Problem>(), values = List<Number>()
  for index, row in rows {
    if read_row(row.text, width, edit values) is some(cause) {
      problems.push(describe(cause, row, index + 1, values.size, width))
    } else {
      add_frame(values, edit nodes)
    }
  }

  problems
}

// Returns the row's first fault, if it has one. `values` gets all the numbers before that.
fn read_row(row: [u8], width: Int, edit values: List<Number>) -> Cause? {
  values.clear()
  for word in row.words() {
    if values.size == width { return :extra_values }
    value = word.to_float() else return :not_a_number
    values.push(Number.of(value) else return :too_large)
  }

  if values.size < width { :missing_values } else { none }
}

fn add_frame(values: [Number], edit nodes: [Node]) {
  var column = 0
  for edit node in nodes {
    for edit channel in node.channels {
      channel.values.push(values[column])
      column += 1
    }
  }
}

// `column` is the index of the word that's at fault, or of the first one that's missing.
fn describe(cause: Cause, row: Line, frame: Int, column: Int, width: Int) -> Problem {
  message = if cause is :not_a_number | :too_large {
    word = row.text.words().get(column) else panic("the word was just read")
    fault = if cause is :too_large { "is larger than a billion" } else { "isn't a number" }
    "value {column + 1}, {quoted(word)}, {fault}"
  } else {
    "expected {width.with_noun("value", "values")}, but found {row.text.words().count()}"
  }

  Problem { cause, place: row.place_of_word(column), frame, message }
}
