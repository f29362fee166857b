// Reads BVH text, and checks its rows against its tree.

import ./animation { Animation, Node, Number }
import ./header { read_header }
import ./problems { Cause, Problem, Refusal, quoted }
import ./scanner { Line, Scanner, is_place_of_word }

// Fails with the first fault in the header, or else with every fault in the rows.
pub fn read_bvh(text: [u8]) -> Animation fails Refusal {
  var input = Scanner.new(text)
  var header = read_header(edit input) catch problem { fail Refusal { problems: [problem] } }
  rows = input.read_lines()

  var problems = List<Problem>()
  if rows.size != header.frame_count {
    problems.push(Problem {
      cause: :wrong_frame_count,
      place: header.frame_count_place,
      message: "expected {header.frame_count.with_noun("row", "rows")}, but found {rows.size}",
    })
  }

  problems.append(read_rows(rows, edit header.nodes))
  if not problems.is_empty() { fail Refusal { problems } }

  Animation { nodes: header.nodes, frame_count: rows.size, frame_time: header.frame_time }
}

// Adds each sound row to the channels, and returns one problem for each of the others.
fn read_rows(rows: [Line], edit nodes: [Node]) -> List<Problem> {
  // Every malformed row is reported once, at its first fault, and no sound one is.
  spec expected = (old nodes).sum(node => node.channels.size)

  claim reports_rows(result, rows, expected)

  width = nodes.sum(node => node.channels.size)
  var problems = List<Problem>(), values = List<Number>()
  for index, row in rows {
    invariant reports_rows(problems, rows[..index], width)

    if read_row(row.text, width, edit values) is some(cause) {
      problems.push(describe(cause, row, index + 1, values.size, width))
    } else {
      add_frame(values, edit nodes)
    }
  }

  problems
}

// Returns the row's first fault, if it has one. `values` gets all the numbers before that.
fn read_row(row: [u8], width: Size, edit values: List<Number>) -> Cause? {
  claim (result is none) == is_sound(row, width)
  claim if result is none { values.size == width }
  claim if result is some(cause) { is_first_fault(cause, row, values.size, width) }

  values.clear()
  for word in row.words() {
    invariant values.size <= width and row.words().remaining()[values.size..] == _rest.remaining()
    invariant row.words().remaining()[..values.size].all(done => is_number(done))

    if values.size == width { return :extra_values }
    value = word.to_float() else return :not_a_number
    values.push(Number.of(value) else return :too_large)
  }

  if values.size < width { :missing_values } else { none }
}

fn add_frame(values: [Number], edit nodes: [Node]) {
  var column = 0
  for edit node in nodes {
    for edit channel in node.channels {
      channel.values.push(values[column])
      column += 1
    }
  }
}

// `column` is the index of the word that's at fault, or of the first one that's missing.
fn describe(cause: Cause, row: Line, frame: Int, column: Int, width: Int) -> Problem {
  claim result.cause == cause and result.frame == frame
  claim result.place is some(place) and is_place_of_word(place, row, column)

  message = if cause is :not_a_number | :too_large {
    word = row.text.words().get(column) else panic("the word was just read")
    fault = if cause is :too_large { "is larger than a billion" } else { "isn't a number" }
    "value {column + 1}, {quoted(word)}, {fault}"
  } else {
    "expected {width.with_noun("value", "values")}, but found {row.text.words().count()}"
  }

  Problem { cause, place: row.place_of_word(column), frame, message }
}

// A sound row has one number for each channel, and nothing else.
spec fn is_sound(row: [u8], width: Int) -> Bool {
  words = row.words().remaining()
  words.size == width and words.all(word => is_number(word))
}

spec fn is_number(word: [u8]) -> Bool { word.to_float() is some(value) and value.abs() <= 1e9 }

// Whether a row's first fault is at the word with this index, and has this cause.
spec fn is_first_fault(cause: Cause, row: [u8], index: Int, width: Int) -> Bool {
  words = row.words().remaining()
  0 <= index <= min(words.size, width)
    and words[..index].all(word => is_number(word))
    and match cause {
      :missing_values => index == words.size < width
      :extra_values => index == width < words.size
      :not_a_number => index < min(words.size, width) and words[index].to_float() is none
      :too_large => {
        index < min(words.size, width)
          and words[index].to_float() is not none
          and not is_number(words[index])
      }
      else => false
    }
}

// Whether a problem has the frame, the place and the cause of this row's first fault.
spec fn reports_row(problem: Problem, rows: [Line], index: Int, width: Int) -> Bool {
  0 <= index < rows.size
    and problem.frame == index + 1
    and problem.place is some(place)
    and any word in 0..=width {
      is_first_fault(problem.cause, rows[index].text, word, width)
        and is_place_of_word(place, rows[index], word)
    }
}

// The indexes of the rows that aren't sound, in order.
spec fn malformed(rows: [Line], width: Int) -> [Int] {
  claim every index, row in rows { result.has(index) == not is_sound(row.text, width) }
  claim result.is_empty() == every row in rows { is_sound(row.text, width) }

  last = rows.last() else return []
  earlier = malformed(rows[..rows.size - 1], width)
  if is_sound(last.text, width) { earlier } else { earlier + [rows.size - 1] }
}

// Whether there's one problem for each malformed row, in order, and nothing else.
spec fn reports_rows(problems: [Problem], rows: [Line], width: Int) -> Bool {
  indexes = malformed(rows, width)
  problems.size == indexes.size
    and every i, problem in problems { reports_row(problem, rows, indexes[i], width) }
}
